// One colony's account of a year, in words.
import ../rules/calendar { Date }
import ../rules/ledger { Account }
import ./chart
import ./words

// The list also has the colonies that have no mark. `account_id` is that of the colony whose
// account is open.
pub view Statement(accounts: List<Account>, edit account_id: Int?) {
  live shown = accounts.first_where(account => account.id == @account_id)

  <aside class="statement" aria-label="Account">
    <select aria-label="Colony" value={@shown?.id} on.change={@account_id = value}>
      <option value="">"Choose a colony"</option>
      for account in accounts {
        <option value={account.id}>{words.name(account.species, account.id)}</option>
      }
    </select>
    <dl id="statement">
      if @shown is some(account) {
        for (title, entry) in in_full(account) key title { <dt>{title}</dt><dd>{entry}</dd> }
      }
    </dl>
  </aside>
}

fn in_full(account: Account) -> List<(Text, Text)> {
  credits = account.credits
  share = chart.percent_fertilized([account]).map(percent => " ({percent}%)") else ""
  [
    ("First egg", timing(account)),
    ("Eggs", "{credits.eggs} released, {credits.fertilized} fertilized{share}"),
    ("Fathered", credits.fathered.with_noun("egg", "eggs")),
    ("New colonies", "{credits.as_mother} as mother, {credits.as_father} as father"),
    ("Dark lost to lamp", account.dark_lost.with_noun("minute", "minutes")),
  ]
}

// For a colony's card, which has already said how many eggs it has released.
pub fn in_brief(account: Account) -> Text {
  credits = account.credits
  var said = "First egg this year: {timing(account)}."
  if credits.eggs > 0 {
    said += " {credits.fertilized} of its eggs fertilized, {credits.fathered} fathered, {credits.children().with_noun("new colony", "new colonies")}."
  }

  if account.dark_lost > 0 {
    said += " Lost {account.dark_lost.with_noun("minute", "minutes")} of dark to the lamp."
  }

  said
}

fn timing(account: Account) -> Text {
  match account.timing {
    :in_step(first) => "{moment(first)}, in step"
    :alone(first) => "{moment(first)}, alone"
    :too_young => "none, too young"
    :waiting => "none, still waiting"
    :missed => "none, missed its night"
  }
}

fn moment(date: Date) -> Text { "{words.day(date.day)}, {words.clock(date.minute)}" }
