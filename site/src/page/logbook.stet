// The reef's history, a year to a row, and the way to start again.
import extra/data_table
import widgets/dialog
import ../sea/record { Record }
import ./session

const columns = [
  data_table.column("year", "Year", width: 104, numeric: true),
  data_table.column("colonies", "Colonies", width: 104, numeric: true),
  data_table.column("spawned", "Spawned", width: 104, numeric: true),
  data_table.column("eggs", "Eggs", width: 104, numeric: true),
  data_table.column("fertilized", "Fertilized", width: 104, numeric: true),
  data_table.column("settled", "Settled", width: 104, numeric: true),
]

pub view Logbook(on.close) {
  live years: List<Record> = [session.sea.this_year()] + session.sea.past_years.reversed()
  live table = data_table.table(@years, row => "{row.year}", columns, is_paged: false)

  <dialog.Dialog class="logbook" aria-label="Logbook" on.close={on.close()}>
    <h2>"Logbook"</h2>
    <data_table.Table table={@table} label="Years" class="years" cards={false} style.max-height="50vh"/>
    <footer>
      <button
        on.click={
          session.found_new_reef()
          on.close()
        }
      >
        "Found a new reef"
      </button>
      <button class="primary" autofocus on.click={on.close()}>"Back to the reef"</button>
    </footer>
  </dialog.Dialog>
}
