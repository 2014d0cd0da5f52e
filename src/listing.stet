// Writes the layout as CSV, with a row for each portrait, panel and blank page.
import csv
import ./book { Book, is_left_page }
import ./page { Page, PagePanel, page_of }
import ./section { Portrait }

// A panel reaches from `row` and `column` to `last_row` and `last_column`.
data Entry {
  page: Int,
  side: Text,
  kind: Text,
  row: Int? = none,
  column: Int? = none,
  class: Text? = none,
  surname: Text? = none,
  given_name: Text? = none,
  id: Text? = none,
  last_row: Int? = none,
  last_column: Int? = none,
  label: Text? = none,
}

Entry is csv.Csv

// Who the CSV is for. A program, such as the printer's, needs each cell just as it is.
pub type Audience = spreadsheet | program

// Passes the text to `add` a page at a time.
pub fn write_listing<E>(book: Book, audience: Audience, add: fn(Str) fails E) {
  // Each page is written once and in order, and no row is written in any other way.
  claim before write_page(_, page) {
    page.number == write_page.calls.size + 1 and page.is_from(book)
  }

  claim if succeeds { write_page.calls.size == book.page_count }
  claim never uses csv.Writer.write_record except [write_page]

  var writer = match audience {
    :spreadsheet => csv.Writer.for_people(',', line_ending: :lf)
    :program => csv.Writer.for_programs(',', line_ending: :lf)
  }

  // Without a byte-order mark, a spreadsheet may not take the file for UTF-8.
  if audience is :spreadsheet { add("\u{feff}") }
  writer.write_header<Entry>()
  for number in 1..=book.page_count {
    write_page(edit writer, page_of(book, number))
    add(writer.take_text())
  }
}

fn write_page(edit writer: csv.Writer, page: Page) {
  claim before csv.Writer.write_record<Entry>(_, entry) {
    entry.is_row_of(page, csv.Writer.write_record<Entry>.calls.size)
  }

  claim csv.Writer.write_record<Entry>.calls.size == row_count(page)

  for entry in entries(page) {
    writer.write_record(entry) catch _ { panic("every field fits in a cell") }
  }
}

spec fn row_count(page: Page) -> Int { max(page.panels.size + page.portraits.size, 1) }

// A page has a row for each panel and then each portrait, or else one that says it has neither.
spec fn Entry.is_row_of(self, page: Page, at: Int) -> Bool {
  if @page != page.number or @side != ["left", "right"][page.number % 2] { return false }
  if page.panels.get(at) is some(placed) { return @gives_panel(placed) }
  if page.portraits.get(at - page.panels.size) is some(portrait) {
    return @gives_portrait(portrait) and @class == page.class_name
  }

  at == 0 and @kind == if page.is_padding { "padding" } else { "blank" }
}

spec fn Entry.gives_panel(self, placed: PagePanel) -> Bool {
  @kind == "panel"
    and @row == placed.panel.rows.first
    and @last_row == placed.panel.rows.last
    and @column == placed.panel.columns.first
    and @last_column == placed.panel.columns.last
    and @class == placed.class_name
}

spec fn Entry.gives_portrait(self, portrait: Portrait) -> Bool {
  @kind == "portrait"
    and @row == portrait.cell.row
    and @column == portrait.cell.column
    and @surname == portrait.student.surname
    and @given_name == portrait.student.given_name
    and @id == portrait.student.id
}

fn entries(page: Page) -> List<Entry> {
  claim result.size == row_count(page) and every at, entry in result { entry.is_row_of(page, at) }

  side = if is_left_page(page.number) { "left" } else { "right" }
  if page.is_blank() {
    kind = if page.is_padding { "padding" } else { "blank" }
    return [Entry { page: page.number, side, kind }]
  }

  panels = page.panels.map(placed => Entry {
    page: page.number,
    side,
    kind: "panel",
    row: placed.panel.rows.first,
    column: placed.panel.columns.first,
    class: placed.class_name,
    last_row: placed.panel.rows.last,
    last_column: placed.panel.columns.last,
    label: placed.label(),
  })

  portraits = page.portraits.map(portrait => Entry {
    page: page.number,
    side,
    kind: "portrait",
    row: portrait.cell.row,
    column: portrait.cell.column,
    class: page.class_name,
    surname: portrait.student.surname,
    given_name: portrait.student.given_name,
    id: portrait.student.id,
  })

  panels + portraits
}
