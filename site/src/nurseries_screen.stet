// The garden's list of nurseries.
import fields
import extra/data_table { DataTable, column }
import ../../src/nurseries { NurserySummary }
import ../../src/shown { Totals }
import ./layout { Shell }
import ./nursery_forms { NewNurseryDialog }
import ./wording { per_mille, percent }

data NurseryRow { id: Text, name: Text, region: Text, totals: Totals, came_up: Int? }

NurseryRow is fields.Fields

fn NurseryRow.new(nursery: NurserySummary) -> NurseryRow {
  NurseryRow {
    id: nursery.id,
    name: nursery.details.name,
    region: nursery.details.region,
    totals: nursery.totals,
    came_up: per_mille(nursery.totals.seedlings, nursery.totals.counted_seeds),
  }
}

view NurseriesScreen() at "/nurseries" in Shell {
  live nurseries = await Server.nurseries.list()
  live columns = [
    column("name", "Nursery"),
    column("region", "Region", filter: true),
    column("totals.reports", "Counted"),
    column("totals.seeds", "Seeds sent"),
    column("came_up", "Came up", searchable: false),
  ]
  live table = data_table.table(@nurseries.map(it => NurseryRow(it)), row => row.id, @columns)
  var is_adding = false

  <title>"Nurseries"</title>
  <header>
    <hgroup><h1>"Nurseries"</h1><p>"The plantations that buy the garden's seed."</p></hgroup>
    <button class="primary" on.click={@is_adding = true}>"Add a nursery"</button>
  </header>
  <DataTable table={@table} label="Nurseries" empty="No nurseries yet. Add the first one.">
    view cell(row, field) {
      match field {
        "name" => <a class="row-link" href="/nurseries/{row.id}">{row.name}</a>
        "totals.reports" => "{row.totals.reports} of {row.totals.deliveries}"
        "totals.seeds" => "{row.totals.seeds.with_commas()}"
        "came_up" => "{percent(row.came_up)}"
        else => "{@table.cell_text(row, field)}"
      }
    }
  </DataTable>
  if @is_adding { <NewNurseryDialog on.close={@is_adding = false}/> }
}
