// A table of deliveries, each of which opens its own screen.
import fields
import locale
import time
import extra/data_table { Column, FilterOption, column }
import ../../share/counting { date_of }
import ../../src/delivery { DeliveryId }
import ../../src/shown { ShownDelivery, Status }
import ./status { ChangedReportsBadge, StatusBadge, status_label }
import ./wording { per_mille, percent }

// What the table lists, which decides its columns.
pub type Listing = of_batch | of_nursery | own | claims | uncounted

data DeliveryRow {
  id: DeliveryId,
  batch: Text,
  nursery: Text,
  sent_on: time.Date,
  last_day: time.Date?,
  seeds: Int,
  came_up: Int?,
  shortfall: Int,
  granted: Int?,
  advance: Int?,
  status: Status,
  has_changed_reports: Bool,
}

DeliveryRow is fields.Fields

fn DeliveryRow.new(delivery: ShownDelivery) -> DeliveryRow {
  figures = delivery.figures
  DeliveryRow {
    id: figures.id,
    batch: delivery.batch_code,
    nursery: delivery.nursery_name,
    sent_on: delivery.sent_on,
    last_day: if figures.seedlings is none {
      delivery.window.map(it => date_of(it.last_day))
    } else {
      none
    },
    seeds: figures.seeds,
    came_up: per_mille(figures.seedlings, figures.seeds),
    shortfall: delivery.shortfall,
    granted: delivery.verdict?.seeds,
    advance: delivery.advance?.seeds,
    status: delivery.status,
    has_changed_reports: delivery.has_changed_reports,
  }
}

pub fn address_of(id: DeliveryId) -> Href { "/deliveries/{id.batch}/{id.nursery}" }

fn columns_for(listing: Listing, has_last_days: Bool, has_advances: Bool) -> List<Column> {
  (batch, nursery) = (column("batch", "Batch"), column("nursery", "Nursery"))
  (sent, seeds) = (column("sent_on", "Sent"), column("seeds", "Seeds"))
  came_up = column("came_up", "Came up", searchable: false)
  granted = column("granted", "Granted")
  options = Status.all.map(it => FilterOption { value: it.name, label: status_label(it) })
  status = column("status", "Status", options: options, cell_class: "card-top", searchable: false)
  dates: List<Column> = if has_last_days { [sent, column("last_day", "Last day")] } else { [sent] }
  outcome: List<Column> = if has_advances {
    [granted, column("advance", "In advance"), status]
  } else {
    [granted, status]
  }

  match listing {
    :of_batch => [nursery, sent, seeds, came_up] + outcome
    :of_nursery => [batch, sent, seeds, came_up] + outcome
    :own => [batch] + dates + [seeds, came_up] + outcome
    :claims => [nursery, batch, came_up, column("shortfall", "Shortfall")] + outcome
    :uncounted => [nursery, batch] + dates + [seeds]
  }
}

pub view DeliveryTable(deliveries: List<ShownDelivery>, listing: Listing, empty: Str) {
  live rows = deliveries.map(it => DeliveryRow(it))
  live columns = columns_for(
    listing,
    @rows.any(it => it.last_day is not none),
    @rows.any(it => it.advance is not none),
  )
  live table = data_table.table(@rows, row => "{row.id.batch}/{row.id.nursery}", @columns)

  // A few rows need no search or pages, unless a search is already hiding some.
  live has_controls = deliveries.size > 10 or @table.total != deliveries.size

  if deliveries.is_empty() {
    <p class="empty">{empty}</p>
    return
  }
  if @has_controls { <data_table.Toolbar table={@table}/> }
  <data_table.Table table={@table} label="Deliveries">
    view cell(row, field) {
      if field == @columns[0].field {
        <a class="row-link" href={address_of(row.id)}>{cell_text(row, field)}</a>
      } else if field == "status" {
        <StatusBadge status={row.status}/>
        if row.has_changed_reports { " " <ChangedReportsBadge/> }
      } else {
        {cell_text(row, field)}
      }
    }
  </data_table.Table>
  if @has_controls { <data_table.Footer table={@table}/> }
}

fn cell_text(row: DeliveryRow, field: Str) -> Text {
  match field {
    "batch" => row.batch
    "nursery" => row.nursery
    "sent_on" => locale.date(row.sent_on)
    "last_day" => row.last_day.map(day => locale.date(day)) else "–"
    "seeds" => row.seeds.with_commas()
    "came_up" => percent(row.came_up)
    "shortfall" => row.shortfall.with_commas()
    "granted" => row.granted?.with_commas() else "–"
    "advance" => row.advance?.with_commas() else "–"
    else => panic("every column is listed here")
  }
}
