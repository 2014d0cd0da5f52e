// Reads the roster, a CSV file with a row for each student.
import csv
import unicode
import ./lookalikes { Ids }
import ./names { tidy, visible }
import ./problems { Mistake, Warning }
import ./quotes

// `given_name` and `id` may be empty.
pub type Student {
  pub readonly surname: Text,
  pub readonly given_name: Text,
  pub readonly id: Text,
  // Kept with the names because it's slow to make, and a sort asks for it many times.
  pub readonly sort_key: (Text, Text),
}

pub Student is Equal

pub fn Student.new(surname: Str, given_name: Str = "", id: Str = "") -> Student {
  claim result.sort_key == (names.sort_key(surname), names.sort_key(given_name))

  Student {
    surname,
    given_name,
    id,
    sort_key: (names.sort_key(surname), names.sort_key(given_name)),
  }
}

pub fn Student.full_name(self) -> Text { "{@given_name} {@surname}".trim() }

pub data Class { name: Text, students: List<Student> }

// The classes are in the order in which the file first names them.
pub data Roster { classes: List<Class>, warnings: List<Warning> }

// What one row of the file says. `class_key` is the same for all spellings of a class's name.
pub data Enrollment { line: Int, class_name: Text, class_key: Text, student: Student }

// What the first row says.
data Headings {
  line: Int,
  columns: List<Column?>,  // What each column holds, or none if it's of no use here.
  ignored: List<Text>,     // The headings of those that are of no use, unless they're empty.
}

table Column | title: Str   | is_required: Bool {
  class      | "class"      | true
  surname    | "surname"    | true
  given_name | "given name" | false
  id         | "id"         | false
}

pub fn parse(text: Str) -> Roster {
  // Commas in the names can mislead the guess, so the headings have the last word.
  guess = csv.guess_separator(text)
  for separator in [guess, ',', ';', '\t', '|'] {
    strict = repair(text, separator)
    if has_required_headings(strict, separator) { return parse_strict(strict, separator) }
  }

  parse_strict(repair(text, guess), guess)  // This says what's wrong with them.
}

fn repair(text: Str, separator: csv.Separator) -> Text {
  csv.repair(text, separator, csv.Leniency { trim_around_quotes: true, allow_lone_cr: true })
}

fn has_required_headings(text: Str, separator: csv.Separator) -> Bool {
  var reader = csv.reader(text, separator)
  _ = read_headings(edit reader) catch _ { return false }
  true
}

fn parse_strict(text: Str, separator: csv.Separator) -> Roster {
  // Each row that isn't blank becomes one student, of the class that it names.
  claim if succeeds {
    any sheet: Sheet, enrollments: List<Enrollment>, classes: Map<Text, Class> {
      sheet.is_all_of(text, separator)
        and sheet.is_read_as(enrollments)
        and are_gathered(enrollments, classes)
        and result.classes == classes.values()
    }
  }

  {
    (headings, enrollments) = read_rows(text, separator)
    quotes.check_no_joined_rows(text, separator)
    if enrollments.is_empty() {
      fail Mistake { line: none, message: "there are no students" }
    }

    var warnings = lookalikes.warnings_about(enrollments)
    if missed_headings(headings) is some(warning) { warnings.insert(0, warning) }

    Roster { classes: gather(enrollments).values(), warnings }
  } catch csv.ParseError(e) {
    fail Mistake { line: e.line, message: "{e.kind.message()}" }
  }
}

// Each class has just the students who are enrolled in it, in order, and is named as the first
// says.
spec fn are_gathered(enrollments: [Enrollment], classes: Map<Text, Class>) -> Bool {
  (every enrollment in enrollments { classes.has(enrollment.class_key) })
    and every key, class in classes {
      own = enrollments.filter(enrollment => enrollment.class_key == key)
      own.size > 0
        and class.name == own[0].class_name
        and class.students == own.map(enrollment => enrollment.student)
    }
}

fn gather(take enrollments: List<Enrollment>) -> Map<Text, Class> {
  claim are_gathered(old enrollments, result)

  // Nobody is lost.
  claim result.values().sum(class => class.students.size) == (old enrollments).size

  var classes = Map<Text, Class>()
  for done, enrollment in take enrollments {
    invariant are_gathered((old enrollments)[..done], classes)
    invariant classes.values().sum(class => class.students.size) == done

    Enrollment { class_name, class_key, student, .. } = take enrollment
    edit class = classes.get_or_insert(class_key, Class { name: class_name, students: [] })
    class.students.push(student)
  }

  classes
}

// A file's rows, for the claims alone.
data FileRow { cells: List<Text> }
spec data Sheet { header: FileRow, rows: List<FileRow> }

spec fn Sheet.cells(self) -> [List<Text>] { [@header.cells] + @rows.map(row => row.cells) }

// It has all the rows that the text has, by the CSV library's definition of the format.
spec fn Sheet.is_all_of(self, text: Str, separator: u8) -> Bool {
  csv.has_same_cells(@cells(), csv.table_of(csv.without_bom(text, true), separator))
}

// There's one enrollment for each row that isn't blank, and it says the same.
spec fn Sheet.is_read_as(self, enrollments: [Enrollment]) -> Bool {
  filled = @rows.filter(row => not is_blank(row.cells))
  enrollments.size == filled.size
    and every i in 0..filled.size { enrollments[i].is_read_from(@header, filled[i]) }
}

spec fn Enrollment.is_read_from(self, header: FileRow, row: FileRow) -> Bool {
  opaque
  is_under(header, row, :class, @class_name)
    and is_under(header, row, :surname, @student.surname)
    and is_under(header, row, :given_name, @student.given_name)
    and is_under(header, row, :id, @student.id)
    and @class_key == names.match_key(@class_name)
}

// `value` is what the row has under that column's heading, or empty if there's no such heading.
spec fn is_under(header: FileRow, row: FileRow, column: Column, value: Text) -> Bool {
  if row.cells.size != header.cells.size { return false }
  if every heading in header.cells { column_of(heading) != column } { return value == "" }
  any at in 0..header.cells.size {
    column_of(header.cells[at]) == column and value == tidy(row.cells[at])
  }
}

spec fn are_headings(header: FileRow, columns: [Column?]) -> Bool {
  columns.size == header.cells.size
    and every at in 0..columns.size { columns[at] == column_of(header.cells[at]) }
}

pub fn is_blank(row: [Text]) -> Bool {
  claim result == every cell in row { unicode.trim(cell) == "" }

  row.all(cell => unicode.trim(cell).is_empty())
}

// Fails at the first line that has a mistake. A repeated id is one, so ids are checked on the way.
fn read_rows(text: Str, separator: csv.Separator) -> (Headings, List<Enrollment>) {
  claim if succeeds {
    any sheet: Sheet {
      sheet.is_all_of(text, separator) and sheet.is_read_as(result.1)
    }
  }

  var reader = csv.reader(text, separator)
  spec whole = csv.table_of(reader.remaining(), separator)
  headings = read_headings(edit reader)
  spec var sheet = Sheet { header: FileRow { cells: reader.row }, rows: [] }

  var enrollments = List<Enrollment>(), ids = Ids()
  while reader.next() {
    // The sheet has the rows so far, and the reader has the rest.
    invariant reader.separator_byte() == separator and not reader.is_exact()
    invariant sheet.rows.size < whole.size
      and csv.has_same_cells(sheet.cells(), whole[..sheet.rows.size + 1])
    invariant whole[sheet.rows.size + 1..] == csv.table_of(reader.remaining(), separator)
    invariant are_headings(sheet.header, headings.columns) and sheet.is_read_as(enrollments)

    spec sheet = Sheet { ..sheet, rows: sheet.rows + [FileRow { cells: reader.row }] }
    if is_blank(reader.row) { continue }
    enrollment = read_enrollment(headings.columns, reader.row, reader.line)
    ids.add(enrollment)
    enrollments.push(enrollment)
  }

  (headings, enrollments)
}

fn read_headings(edit reader: csv.Reader) -> Headings {
  if not reader.next() { fail Mistake { line: none, message: "the file is empty" } }
  line = reader.line
  columns = reader.row.map(heading => column_of(heading))
  for column in Column.all {
    count = columns.count(found => found == column)
    if count > 1 {
      fail Mistake { line, message: "two columns give the {column.title}" }
    }

    if count == 0 and column.is_required {
      fail Mistake { line, message: "there's no \"{column.title}\" heading" }
    }
  }

  var ignored = List<Text>()
  for at, heading in reader.row {
    if columns[at] is none and visible(heading) != "" { ignored.push(tidy(heading)) }
  }

  Headings { line, columns, ignored }
}

// Returns a warning if a column is lacking, and may be one of those that are ignored.
fn missed_headings(headings: Headings) -> Warning? {
  Headings { line, columns, ignored } = headings
  lacking = Column.all.filter(column => not columns.has(column))
  if lacking.is_empty() or ignored.is_empty() { return none }

  listed = ignored.map(heading => "\"{heading}\"").join(", ")
  subject = if ignored.size == 1 { "the column {listed} is" } else { "the columns {listed} are" }
  advice = lacking.map(column => "A column of {column.title}s needs the heading \"{column.title}\"")
  Warning { line, message: "{subject} ignored. {advice.join(". ")}" }
}

fn column_of(heading: Str) -> Column? {
  column_for(visible(heading.replace("_", " ")).lower_ascii())
}

table column_for(heading: Str) -> Column? {
  "class"                                   => :class
  "surname" or "last name" or "family name" => :surname
  "given name" or "first name"              => :given_name
  "id" or "student id"                      => :id
  else                                      => none
}

fn read_enrollment(columns: [Column?], row: [Text], line: Int) -> Enrollment {
  claim if succeeds {
    every header: FileRow {
      if are_headings(header, columns) { result.is_read_from(header, FileRow { cells: row }) }
    }
  }

  // A second roster's columns may be in another order, so skipping its headings isn't safe.
  if has_heading(row, :class) and has_heading(row, :surname) {
    fail Mistake { line, message: "these are headings, which belong only in the first row" }
  }

  // A stray comma would otherwise shift a name into the wrong column.
  if row.size != columns.size {
    message = "expected {columns.size} cells, one for each heading, but found {row.size}"
    fail Mistake { line, message }
  }

  for column in Column.all {
    if column.is_required and cell(columns, row, column).is_empty() {
      fail Mistake { line, message: "the {column.title} is empty" }
    }
  }

  student =
    Student(cell(columns, row, :surname), cell(columns, row, :given_name), cell(columns, row, :id))
  class_name = cell(columns, row, :class)
  Enrollment { line, class_name, class_key: names.match_key(class_name), student }
}

fn has_heading(row: [Text], column: Column) -> Bool { row.any(text => column_of(text) == column) }

// It's empty if the file has no such column.
fn cell(columns: [Column?], row: [Text], column: Column) -> Text {
  if columns.find(column) is some(at) { tidy(row[at]) } else { "" }
}
