// Builds panels, for the tests that have no plan.
import ./grid { Panel, Positive, Span }

pub fn panel_at(
  page: Positive,
  rows: (Positive, Positive),
  columns: (Positive, Positive),
) -> Panel {
  Panel {
    page,
    rows: Span { first: rows.0, last: rows.1 },
    columns: Span { first: columns.0, last: columns.1 },
    label: "",
    line: 1,
  }
}
