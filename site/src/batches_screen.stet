// The garden's list of batches.
import fields
import extra/data_table { DataTable, column }
import ../../src/batches { BatchSummary }
import ./forms { Field, FormButtons, FormDialog }
import ./layout { Shell }

data BatchRow { id: Text, code: Text, variety: Text, guarantee: Int }

BatchRow is fields.Fields

fn BatchRow.new(batch: BatchSummary) -> BatchRow {
  details = batch.details
  BatchRow {
    id: batch.id,
    code: details.code,
    variety: details.variety,
    guarantee: details.guarantee,
  }
}

view BatchesScreen() at "/batches" in Shell {
  live batches = await Server.batches.list()
  live columns = [
    column("code", "Batch"),
    column("variety", "Variety", filter: true),
    column("guarantee", "Guarantee"),
  ]
  live table = data_table.table(@batches.map(it => BatchRow(it)), row => row.id, @columns)
  var is_adding = false

  <title>"Batches"</title>
  <header>
    <hgroup><h1>"Batches"</h1><p>"Sprouted seed, and how it did in the nurseries."</p></hgroup>
    <button class="primary" on.click={@is_adding = true}>"Add a batch"</button>
  </header>
  <DataTable table={@table} label="Batches" empty="No batches yet. Add the first one.">
    view cell(row, field) {
      match field {
        "guarantee" => "{row.guarantee}%"
        else => "{@table.cell_text(row, field)}"
      }
    }
  </DataTable>
  if @is_adding { <NewBatchDialog on.close={@is_adding = false}/> }
}

view NewBatchDialog(on.close) {
  <FormDialog title="Add a batch" on.close={on.close()}>
    <form
      on.submit={
        _ = await Server.batches.add(form)
        on.close()
      }
    >
      <Field label="Code" name="code" required autofocus/>
      <Field label="Variety" name="variety" required/>
      <Field label="Guarantee" name="guarantee" inputmode="numeric" required/>
      <FormButtons submit="Add batch" on.cancel={on.close()}/>
    </form>
  </FormDialog>
}
