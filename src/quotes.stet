// Looks for students who are lost between two stray quotes, such as ditto marks. CSV joins the
// lines between them into one row. A long note may look the same, and is refused too.
import csv
import ./problems { Mistake }
import ./roster

// Fails at the first row that may be several. `text` is strict CSV.
//
// This reads the file again once its rows have been accepted. Which row is at fault depends on all
// of them, the headings too, and any other mistake in a row is reported first.
pub fn check_no_joined_rows(text: Str, separator: csv.Separator) {
  var reader = csv.reader(text, separator)
  var joined = List<Int>()
  var suspect = List<Int>()
  var row_count = 0
  while reader.next() {
    if roster.is_blank(reader.row) { continue }
    row_count += 1
    if not reader.row.any(cell => cell.has('\n') or cell.has('\r')) { continue }
    joined.push(reader.line)

    // The row is no wider for swallowing a line, so its cells have to hold that line's separators.
    inside = reader.row.sum(cell => cell.bytes.count(byte => byte == separator))
    if inside >= reader.row.size - 1 { suspect.push(reader.line) }
  }

  // Rows can get wider only if they all do, the headings too.
  lines = if joined.size == row_count { joined } else { suspect }
  line = lines.first() else return
  problem = "quotes join this line to the next, so a student could be lost between them"
  advice = "Remove any stray quote, such as a ditto mark, or put the cell's text on one line"
  fail Mistake { line, message: "{problem}. {advice}" }
}
