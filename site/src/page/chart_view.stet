// The logbook's chart of one year: a panel for each night, and a mark for each colony that spawned.
import browser
import ../rules/ledger { Account }
import ../rules/species { Species }
import ./chart { Axis, Mark, Night }
import ./words

// The side of the square that each mark has to itself, as in style.css.
const mark_pixels = 20

// `account_id` is that of the colony whose account is open.
pub view Chart(accounts: List<Account>, edit account_id: Int?) {
  live nights = chart.nights(accounts)

  <div class="chart">
    if chart.axis(@nights) is some(axis) {
      <Legend/>
      for night in @nights {
        <Panel night={night} axis={axis} account_id={edit @account_id}/>
      }
    } else {
      <p class="no-eggs">{chart.without_eggs(accounts)}</p>
    }
    <dl class="summary">
      for (title, totals) in chart.summary(accounts) key title {
        <div><dt>"{title}:"</dt> " " <dd>{totals}</dd></div>
      }
    </dl>
  </div>
}

view Legend() {
  <ul class="legend" aria-label="Legend">
    <li>"0%" <span class="shades"></span> "100% fertilized"</li>
    <li><Glyph/>"In step"</li>
    <li><Glyph is_alone={true}/>"Alone"</li>
    <li><Glyph lost_dark={true}/>"Lost dark to the lamp"</li>
    <li><Glyph has_child={true}/>"Left a new colony"</li>
  </ul>
}

view Panel(night: Night, axis: Axis, edit account_id: Int?) {
  var width = 300.0

  // The minutes that one mark covers.
  live gap = (mark_pixels * (axis.to - axis.from)).ceil_div(@width.to_int_clamped(1, 100_000))

  fn measure(ruler: HTMLElement) {
    ResizeObserver(_ => @width = F64(ruler.client_width)).observe(ruler)
  }

  <section class="night" style.--steps="{(axis.to - axis.from) / axis.step}">
    <div class="heading">
      <h3>{words.day(night.evening)}</h3>
      <div class="axis" aria-hidden="true" on.mount={measure(element)}>
        for minute in axis.from..=axis.to by axis.step {
          <span style.left="{axis.percent(minute)}%">{words.clock(minute)}</span>
        }
      </div>
    </div>
    for kind in Species.all {
      <div>
        <h4>{kind.title}</h4>
        <Row marks={night.row(kind)} axis={axis} gap={@gap} account_id={edit @account_id}/>
      </div>
    }
  </section>
}

// The marks are radio buttons, so Tab stops once in the chart, and the arrow keys go through it.
view Row(marks: List<Mark>, axis: Axis, gap: Int, edit account_id: Int?) {
  live lanes = chart.lanes(marks.map(mark => mark.minute), gap)

  <div class="marks" style.height="{((@lanes.max() else 0) + 1) * mark_pixels}px">
    for i, mark in marks key mark.account.id {
      account = mark.account
      <label
        class="mark"
        style.left="{axis.percent(mark.minute)}%"
        style.top="{@lanes[i] * mark_pixels}px"
        style.--share="{chart.percent_fertilized([account]) else 0}%"
      >
        <input
          type="radio"
          name="mark"
          aria-label="{words.name(account.species, account.id)}, {words.clock(mark.minute)}"
          aria-describedby="statement"
          checked={@account_id == account.id}
          on.change={@account_id = account.id}
        />
        <Glyph
          is_alone={account.timing is :alone(_)}
          lost_dark={account.dark_lost > 0}
          has_child={account.credits.children() > 0}
        />
      </label>
    }
  </div>
}

view Glyph(is_alone: Bool = false, lost_dark: Bool = false, has_child: Bool = false) {
  <svg class="glyph" viewBox="-10 -10 20 20" aria-hidden="true">
    if is_alone {
      <path class="alone" d="M0 -6.5L8 1.5L0 9.5L-8 1.5Z"/>
    } else {
      <circle cy="1.5" r="7"/>
    }
    if lost_dark { <path class="lost-dark" d="M-8.3 -4A10 10 0 0 1 8.3 -4"/> }
    if has_child { <path class="has-child" d="M-4 1.5H4M0 -2.5V5.5"/> }
  </svg>
}
