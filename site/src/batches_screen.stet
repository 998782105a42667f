// The garden's list of batches.
import fields
import extra/data_table { DataTable, column }
import ../../src/batches { BatchSummary }
import ../../src/shown { Totals }
import ./batch_forms { NewBatchDialog }
import ./layout { Shell }
import ./wording { per_mille, percent }

data BatchRow { id: Text, code: Text, variety: Text, guarantee: Int, totals: Totals, came_up: Int? }

BatchRow is fields.Fields

fn BatchRow.new(batch: BatchSummary) -> BatchRow {
  details = batch.details
  BatchRow {
    id: batch.id,
    code: details.code,
    variety: details.variety,
    guarantee: details.guarantee,
    totals: batch.totals,
    came_up: per_mille(batch.totals.seedlings, batch.totals.counted_seeds),
  }
}

view BatchesScreen() at "/batches" in Shell {
  live batches = await Server.batches.list()
  live columns = [
    column("code", "Batch"),
    column("variety", "Variety", filter: true),
    column("guarantee", "Guarantee"),
    column("totals.reports", "Counted"),
    column("totals.seeds", "Seeds sent"),
    column("came_up", "Came up", searchable: false),
  ]
  live table = data_table.table(@batches.map(it => BatchRow(it)), row => row.id, @columns)
  var is_adding = false

  <title>"Batches"</title>
  <header>
    <hgroup><h1>"Batches"</h1><p>"Sprouted seed, and how it did in the nurseries."</p></hgroup>
    <button class="primary" on.click={@is_adding = true}>"Add a batch"</button>
  </header>
  <DataTable table={@table} label="Batches" empty="No batches yet. Add the first one.">
    view cell(row, field) {
      match field {
        "code" => <a class="row-link" href="/batches/{row.id}">{row.code}</a>
        "guarantee" => "{row.guarantee}%"
        "totals.seeds" => "{row.totals.seeds.with_commas()}"
        "totals.reports" => "{row.totals.reports} of {row.totals.deliveries}"
        "came_up" => <span class.danger={row.came_up is some(it) and it < row.guarantee * 10}>
          {percent(row.came_up)}
        </span>
        else => "{@table.cell_text(row, field)}"
      }
    }
  </DataTable>
  if @is_adding { <NewBatchDialog on.close={@is_adding = false}/> }
}
