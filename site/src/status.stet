// How a delivery's status is shown.
import ../../src/shown { Status }

pub table status_label(status: Status) -> Str {
  :to_count => "Not counted yet"
  :met      => "Guarantee met"
  :short    => "Below guarantee"
  :waiting  => "Waiting for reports"
  :ready    => "With the manager"
  :owed     => "Seeds owed"
  :replaced => "Replaced"
  :removed  => "Removed"
}

table tone(status: Status) -> Literal {
  :to_count => "neutral"
  :met      => "success"
  :short    => "danger"
  :waiting  => "neutral"
  :ready    => "warning"
  :owed     => "hue-1"
  :replaced => "success"
  :removed  => "danger"
}

pub view StatusBadge(status: Status) {
  <span class="badge {tone(status)}">{status_label(status)}</span>
}

pub view ChangedReportsBadge() { <span class="badge warning">"Reports changed since"</span> }
