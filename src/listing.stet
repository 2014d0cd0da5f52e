// Writes the layout as CSV, with a row for each portrait, panel and blank page.
import csv
import ./book { Book, is_left_page }
import ./page { Page, page_of }

// A panel reaches from `row` and `column` to `last_row` and `last_column`.
data Entry {
  page: Int,
  side: Text,
  kind: Text,
  row: Int? = none,
  column: Int? = none,
  class: Text? = none,
  surname: Text? = none,
  given_name: Text? = none,
  id: Text? = none,
  last_row: Int? = none,
  last_column: Int? = none,
  label: Text? = none,
}

Entry is csv.Csv

// Passes the text to `add` a page at a time.
pub fn write_listing<E>(book: Book, add: fn(Str) fails E) {
  var writer = csv.Writer.for_people(',', line_ending: :lf)
  writer.write_header<Entry>()
  for number in 1..=book.page_count {
    for entry in entries(page_of(book, number)) {
      writer.write_record(entry) catch _ { panic("every field fits in a cell") }
    }

    add(writer.take_text())
  }
}

fn entries(page: Page) -> List<Entry> {
  side = if is_left_page(page.number) { "left" } else { "right" }
  if page.is_blank() {
    kind = if page.is_padding { "padding" } else { "blank" }
    return [Entry { page: page.number, side, kind }]
  }

  panels = page.panels.map(placed => Entry {
    page: page.number,
    side,
    kind: "panel",
    row: placed.panel.rows.first,
    column: placed.panel.columns.first,
    class: placed.class_name,
    last_row: placed.panel.rows.last,
    last_column: placed.panel.columns.last,
    label: placed.label(),
  })

  portraits = page.portraits.map(portrait => Entry {
    page: page.number,
    side,
    kind: "portrait",
    row: portrait.cell.row,
    column: portrait.cell.column,
    class: page.class_name,
    surname: portrait.student.surname,
    given_name: portrait.student.given_name,
    id: portrait.student.id,
  })

  panels + portraits
}
