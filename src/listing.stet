// Writes the layout as CSV, with a row for each portrait, panel and blank page.
import csv
import ./book { Book }
import ./grid { Panel, is_left_page }
import ./page { Page, label_of, page_of }
import ./section { Portrait }

// A panel reaches from `row` and `column` to `last_row` and `last_column`.
data Entry {
  page: Int,
  side: Text,
  kind: Text,
  row: Int? = none,
  column: Int? = none,
  class: Text? = none,
  surname: Text? = none,
  given_name: Text? = none,
  id: Text? = none,
  last_row: Int? = none,
  last_column: Int? = none,
  label: Text? = none,
}

Entry is csv.Csv

// Who the CSV is for. A program, such as the printer's, needs each cell just as it is.
pub type Audience = spreadsheet | program

// Passes the text to `add` a page at a time.
pub fn write_listing<E>(book: Book, audience: Audience, add: fn(Str) fails E) {
  // Each page is written once and in order, and no row is written in any other way.
  claim before write_page(_, page) {
    page.number == write_page.calls.size + 1 and page.is_from(book)
  }

  claim if succeeds { write_page.calls.size == book.page_count }
  claim never uses csv.Writer.write_record except [write_page]

  var writer = match audience {
    :spreadsheet => csv.Writer.for_people(',', line_ending: :lf)
    :program => csv.Writer.for_programs(',', line_ending: :lf)
  }

  // Without a byte-order mark, a spreadsheet may not take the file for UTF-8.
  if audience is :spreadsheet { add("\u{feff}") }
  writer.write_header<Entry>()
  for number in 1..=book.page_count {
    write_page(edit writer, page_of(book, number))
    add(writer.take_text())
  }
}

fn write_page(edit writer: csv.Writer, page: Page) {
  claim before csv.Writer.write_record<Entry>(_, entry) {
    entry.is_row_of(page, csv.Writer.write_record<Entry>.calls.size)
  }

  claim csv.Writer.write_record<Entry>.calls.size == row_count(page)

  for entry in entries(page) {
    writer.write_record(entry) catch _ { panic("every field fits in a cell") }
  }
}

spec fn row_count(page: Page) -> Int { max(page.items.size, 1) }

// A page has a row for each of its items, in order, or else one that says it has none.
spec fn Entry.is_row_of(self, page: Page, at: Int) -> Bool {
  if @page != page.number or @side != ["left", "right"][page.number % 2] { return false }
  item = page.items.get(at)
    else return at == 0 and @kind == if page.is_padding { "padding" } else { "blank" }
  @class == item.class_name and match item.content {
    :panel(panel) => @gives_panel(panel)
    :portrait(portrait) => @gives_portrait(portrait)
  }
}

spec fn Entry.gives_panel(self, panel: Panel) -> Bool {
  @kind == "panel"
    and @row == panel.rows.first
    and @last_row == panel.rows.last
    and @column == panel.columns.first
    and @last_column == panel.columns.last
}

spec fn Entry.gives_portrait(self, portrait: Portrait) -> Bool {
  @kind == "portrait"
    and @row == portrait.cell.row
    and @column == portrait.cell.column
    and @surname == portrait.student.surname
    and @given_name == portrait.student.given_name
    and @id == portrait.student.id
}

fn entries(page: Page) -> List<Entry> {
  claim result.size == row_count(page) and every at, entry in result { entry.is_row_of(page, at) }

  side = if is_left_page(page.number) { "left" } else { "right" }
  if page.is_blank() {
    kind = if page.is_padding { "padding" } else { "blank" }
    return [Entry { page: page.number, side, kind }]
  }

  page.items.map(item => match item.content {
    :panel(panel) => Entry {
      page: page.number,
      side,
      kind: "panel",
      row: panel.rows.first,
      column: panel.columns.first,
      class: item.class_name,
      last_row: panel.rows.last,
      last_column: panel.columns.last,
      label: label_of(panel, item.class_name),
    }
    :portrait(portrait) => Entry {
      page: page.number,
      side,
      kind: "portrait",
      row: portrait.cell.row,
      column: portrait.cell.column,
      class: item.class_name,
      surname: portrait.student.surname,
      given_name: portrait.student.given_name,
      id: portrait.student.id,
    }
  })
}
