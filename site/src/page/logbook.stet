// The reef's history, a year to a row, with a chart of one year, and the way to start again.
import icons { Icon }
import extra/data_table
import widgets/dialog
import ../sea/record { Record }
import ./chart_view { Chart }
import ./session
import ./statement { Statement }

const columns = [
  data_table.column("year", "Year", numeric: true),
  data_table.column("colonies", "Colonies", numeric: true),
  data_table.column("spawned", "Spawned", numeric: true),
  data_table.column("eggs", "Eggs", numeric: true),
  data_table.column("fertilized", "Fertilized", numeric: true),
  data_table.column("settled", "Settled", numeric: true),
]

pub view Logbook(on.close) {
  var year = session.sea.date.year
  var account_id: Int? = none
  live accounts = session.sea.accounts(@year)
  live years: List<Record> = [session.sea.this_year()] + session.sea.past_years.reversed()
  live table = data_table.table(@years, row => "{row.year}", columns, is_paged: false)

  <dialog.Dialog class="logbook" aria-label="Logbook" on.close={on.close()}>
    <header>
      <h2 tabindex="-1" autofocus>"Logbook"</h2>
      <select aria-label="Year to chart" value={edit @year}>
        for row in @years key row.year { <option value={row.year}>"Year {row.year}"</option> }
      </select>
      <button class="ghost icon" aria-label="Close" on.click={on.close()}>
        <Icon name={icons.x}/>
      </button>
    </header>
    <div class="year">
      <Chart accounts={@accounts} account_id={edit @account_id}/>
      <Statement accounts={@accounts} account_id={edit @account_id}/>
    </div>
    <data_table.Table
      table={@table}
      label="Years"
      class="years"
      cards={false}
      style.max-height="50vh"
    />
    <footer>
      <button
        on.click={
          session.found_new_reef()
          on.close()
        }
      >
        "Found a new reef"
      </button>
      <button class="primary" on.click={on.close()}>"Back to the reef"</button>
    </footer>
  </dialog.Dialog>
}
