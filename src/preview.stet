// Draws the book as text, a spread at a time.
import printf
import unicode
import ./book { Book }
import ./grid { Cell, Grid, Panel, Positive }
import ./page { Page, label_of, page_of }

const cell_width = 12
const lines_per_row = 3  // The surname, the given name and a gap.

// Passes the text to `add` a spread at a time.
pub fn write_preview<E>(book: Book, add: fn(Str) fails E) {
  // Each page is drawn once, and in order.
  claim before draw_page(grid, page) {
    grid == book.grid and page.number == draw_page.calls.size + 1 and page.is_from(book)
  }

  claim if succeeds { draw_page.calls.size == book.page_count }

  // The first spread has no left page, and the last may have no right one.
  for left in 0..=book.page_count by 2 {
    var pages = List<List<Text>>()
    for number in left..=min(left + 1, book.page_count) {
      invariant draw_page.calls.size == max(number - 1, 0)

      if number > 0 { pages.push(draw_page(book.grid, page_of(book, number))) }
    }

    indent = if left == 0 { " ".repeat(width_of(book.grid.columns) + 4) } else { "" }
    var spread = ""
    for at in 0..pages[0].size {
      spread.add("{indent}{pages.map(lines => lines[at]).join("")}\n")
    }

    add("{spread}\n")
  }
}

fn width_of(columns: Int) -> Int { columns * (cell_width + 1) - 1 }

// Returns the line of a page that's between this row and the next, counting lines from 0.
fn gap_below(row: Positive) -> Int { row * lines_per_row - 1 }

// Returns lines that are all equally wide.
fn draw_page(grid: Grid, page: Page) -> List<Text> {
  width = width_of(grid.columns)
  var panels = List<Panel>(), names = Map<Cell, [Text; 2]>()
  for item in page.items {
    match item.content {
      :panel(panel) => panels.push(Panel { ..panel, label: label_of(panel, item.class_name) })
      :portrait(portrait) =>
        names[portrait.cell] = [portrait.student.surname, portrait.student.given_name]
    }
  }

  // A line parts each class from the next, in the gap below its last row.
  var partings = Set<Int>()
  for at in 1..page.classes.size {
    partings.add(gap_below(page.classes[at - 1].last_row.number))
  }

  var lines: List<Text> = ["┌{unicode.pad_end(" {shorten(title(page), width)} ", width + 2, '─')}┐"]
  for line in 0..grid.rows * lines_per_row - 1 {
    (left, gap, right) = if partings.has(line) { ("├", "─", "┤") } else { ("│", " ", "│") }
    var pieces = List<Text>(), column = 1
    while column <= grid.columns {
      cell = Cell { page: page.number, row: line / lines_per_row + 1, column }
      if panels.first_where(panel => panel.covers(cell)) is some(panel) {
        pieces.push(draw_panel(panel, line, gap))
        column = panel.columns.last + 1
      } else if line == gap_below(cell.row) {
        pieces.push(gap.repeat(cell_width))
        column += 1
      } else {
        mark = if line % lines_per_row == 0 and not page.is_blank() { "·" } else { "" }
        text = if names.get(cell) is some(name) { name[line % lines_per_row] } else { mark }
        pieces.push(unicode.pad_end(shorten(text, cell_width), cell_width))
        column += 1
      }
    }

    lines.push("{left}{gap}{pieces.join(gap)}{gap}{right}")
  }

  lines.push("└{"─".repeat(width + 2)}┘")
  lines
}

fn title(page: Page) -> Text {
  if page.is_padding { return "{page.number} (padding)" }
  if page.is_blank() { return "{page.number} (blank)" }
  if page.classes.is_empty() { return "{page.number}" }
  "{page.number}: {page.classes.map(class => class.name).join(", ")}"
}

// Returns the panel's part of one line of its page. The line below it is filled with `gap`.
fn draw_panel(panel: Panel, line: Int, gap: Str) -> Text {
  width = width_of(panel.columns.last - panel.columns.first + 1)
  top = (panel.rows.first - 1) * lines_per_row
  below = gap_below(panel.rows.last)
  if line == below { return gap.repeat(width) }
  if line != (top + below - 1) / 2 or panel.label.is_empty() { return "░".repeat(width) }
  unicode.center(" {shorten(panel.label, width - 2)} ", width, '░')
}

// A name comes from a file, so it mustn't be able to send commands to the terminal.
fn shorten(text: Str, width: Int) -> Text {
  unicode.truncate(printf.replace_control_chars(text), width)
}
