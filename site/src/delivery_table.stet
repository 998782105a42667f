// A table of deliveries, each of which opens its own screen.
import fields
import locale
import time
import extra/data_table { Column, DataTable, FilterOption, column }
import ../../src/delivery { DeliveryId }
import ../../src/shown { ShownDelivery, Status }
import ./status { StatusBadge, status_label }
import ./wording { per_mille, percent }

// What tells one row from another: a batch's page names the nurseries, and the other way round.
pub type Naming = batch | nursery

data DeliveryRow {
  id: DeliveryId,
  batch: Text,
  nursery: Text,
  sent_on: time.Date,
  seeds: Int,
  came_up: Int?,
  status: Status,
}

DeliveryRow is fields.Fields

fn DeliveryRow.new(delivery: ShownDelivery) -> DeliveryRow {
  figures = delivery.figures
  DeliveryRow {
    id: figures.id,
    batch: delivery.batch_code,
    nursery: delivery.nursery_name,
    sent_on: delivery.sent_on,
    seeds: figures.seeds,
    came_up: per_mille(figures.seedlings, figures.seeds),
    status: delivery.status,
  }
}

pub fn address_of(id: DeliveryId) -> Href { "/deliveries/{id.batch}/{id.nursery}" }

fn columns_for(naming: Naming) -> List<Column> {
  [
    if naming is :batch { column("batch", "Batch") } else { column("nursery", "Nursery") },
    column("sent_on", "Sent"),
    column("seeds", "Seeds"),
    column("came_up", "Came up", searchable: false),
    column(
      "status",
      "Status",
      options: Status.all.map(it => FilterOption { value: it.name, label: status_label(it) }),
      cell_class: "card-top",
      searchable: false,
    ),
  ]
}

pub view DeliveryTable(deliveries: List<ShownDelivery>, naming: Naming, empty: Str) {
  live columns = columns_for(naming)
  live table = data_table.table(
    deliveries.map(it => DeliveryRow(it)),
    row => "{row.id.batch}/{row.id.nursery}",
    @columns,
  )

  if deliveries.is_empty() {
    <p class="empty">{empty}</p>
    return
  }
  <DataTable table={@table} label="Deliveries">
    view cell(row, field) {
      match field {
        "batch" | "nursery" => <a class="row-link" href={address_of(row.id)}>
          {@table.cell_text(row, field)}
        </a>
        "sent_on" => "{locale.date(row.sent_on)}"
        "seeds" => "{row.seeds.with_commas()}"
        "came_up" => "{percent(row.came_up)}"
        "status" => <StatusBadge status={row.status}/>
        else => "{@table.cell_text(row, field)}"
      }
    }
  </DataTable>
}
