// Looks for students who are lost between two stray quotes, such as ditto marks. CSV joins the
// lines between them into one row. A long note may look the same, so it can't be refused.
import csv
import ./mistake { Mistake }

// Returns a warning for each row that may be several. `text` is strict CSV.
pub fn find_joined_rows(text: Str, separator: csv.Separator) -> List<Mistake> {
  var reader = csv.reader(text, separator)
  var joined = List<Int>()
  var suspect = List<Int>()
  var row_count = 0
  while reader.next() {
    if reader.row.all(cell => cell.is_blank()) { continue }
    row_count += 1
    if not reader.row.any(cell => cell.has('\n') or cell.has('\r')) { continue }
    joined.push(reader.line)

    // The row is no wider for swallowing a line, so its cells have to hold that line's separators.
    inside = reader.row.sum(cell => cell.bytes.count(byte => byte == separator))
    if inside >= reader.row.size - 1 { suspect.push(reader.line) }
  }

  // Rows can get wider only if they all do, the headings too.
  lines = if joined.size == row_count { joined } else { suspect }
  message =
    "quotes join this line to the next, so any student who's listed inside them gets no cell"
  lines.map(line => Mistake { line, message })
}
