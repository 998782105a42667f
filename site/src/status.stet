// How a delivery's status is shown.
import ../../src/shown { Status }

pub table status_label(status: Status) -> Str {
  :too_early => "Too early to count"
  :to_count  => "Not counted yet"
  :missed    => "Count missed"
  :met       => "Guarantee met"
  :short     => "Below guarantee"
  :waiting   => "Waiting for reports"
  :ready     => "With the manager"
  :owed      => "Seeds owed"
  :replaced  => "Replaced"
  :removed   => "Removed"
}

table tone(status: Status) -> Literal {
  :too_early => "neutral"
  :to_count  => "neutral"
  :missed    => "danger"
  :met       => "success"
  :short     => "danger"
  :waiting   => "neutral"
  :ready     => "warning"
  :owed      => "hue-1"
  :replaced  => "success"
  :removed   => "danger"
}

pub view StatusBadge(status: Status) {
  <span class="badge {tone(status)}">{status_label(status)}</span>
}

pub view ChangedReportsBadge() { <span class="badge warning">"Reports changed since"</span> }
