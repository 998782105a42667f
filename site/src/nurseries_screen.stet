// The garden's list of nurseries.
import fields
import extra/data_table { DataTable, column }
import ../../src/nurseries { NurserySummary }
import ./layout { Shell }
import ./nursery_forms { NewNurseryDialog }

data NurseryRow { id: Text, name: Text, region: Text }

NurseryRow is fields.Fields

fn NurseryRow.new(nursery: NurserySummary) -> NurseryRow {
  NurseryRow { id: nursery.id, name: nursery.details.name, region: nursery.details.region }
}

view NurseriesScreen() at "/nurseries" in Shell {
  live nurseries = await Server.nurseries.list()
  live columns = [column("name", "Nursery"), column("region", "Region", filter: true)]
  live table = data_table.table(@nurseries.map(it => NurseryRow(it)), row => row.id, @columns)
  var is_adding = false

  <title>"Nurseries"</title>
  <header>
    <hgroup><h1>"Nurseries"</h1><p>"The plantations that buy the garden's seed."</p></hgroup>
    <button class="primary" on.click={@is_adding = true}>"Add a nursery"</button>
  </header>
  <DataTable table={@table} label="Nurseries" empty="No nurseries yet. Add the first one.">
    view cell(row, field) {
      match field {
        "name" => <a class="row-link" href="/nurseries/{row.id}">{row.name}</a>
        else => "{@table.cell_text(row, field)}"
      }
    }
  </DataTable>
  if @is_adding { <NewNurseryDialog on.close={@is_adding = false}/> }
}
