// Reads the roster, a CSV file with a row for each student.
import csv
import unicode
import ./mistake { Mistake }
import ./names

// `given_name` and `id` may be empty.
pub type Student {
  pub readonly surname: Text,
  pub readonly given_name: Text,
  pub readonly id: Text,
  // Kept with the names because it's slow to make, and a sort asks for it many times.
  pub readonly sort_key: (Text, Text),
}

pub Student is Equal

pub fn Student.new(surname: Str, given_name: Str = "", id: Str = "") -> Student {
  claim result.sort_key == (names.sort_key(surname), names.sort_key(given_name))

  Student {
    surname,
    given_name,
    id,
    sort_key: (names.sort_key(surname), names.sort_key(given_name)),
  }
}

pub fn Student.full_name(self) -> Text { "{@given_name} {@surname}".trim() }

pub data Class { name: Text, students: List<Student> }

// The classes are in the order in which the file first names them.
pub data Roster { classes: List<Class>, warnings: List<Mistake> }

// What one row of the file says. `class_key` is the same for all spellings of a class's name.
data Enrollment { class_name: Text, class_key: Text, student: Student }

table Column | title: Str   | is_required: Bool {
  class      | "class"      | true
  surname    | "surname"    | true
  given_name | "given name" | false
  id         | "id"         | false
}

pub fn parse(text: Str) -> Roster {
  (enrollments, warnings) = read_rows(text) catch csv.ParseError(e) {
    fail Mistake { line: e.line, message: "{e.kind.message()}" }
  }

  if enrollments.is_empty() {
    fail Mistake { line: none, message: "there are no students" }
  }

  Roster { classes: gather(enrollments).values(), warnings }
}

// Each class has just the students who are enrolled in it, in order, and is named as the first
// says.
spec fn are_gathered(enrollments: [Enrollment], classes: Map<Text, Class>) -> Bool {
  (every enrollment in enrollments { classes.has(enrollment.class_key) })
    and every key, class in classes {
      own = enrollments.filter(enrollment => enrollment.class_key == key)
      own.size > 0
        and class.name == own[0].class_name
        and class.students == own.map(enrollment => enrollment.student)
    }
}

fn gather(take enrollments: List<Enrollment>) -> Map<Text, Class> {
  claim are_gathered(old enrollments, result)

  var classes = Map<Text, Class>()
  for done, enrollment in take enrollments {
    invariant are_gathered((old enrollments)[..done], classes)

    Enrollment { class_name, class_key, student } = take enrollment
    edit class = classes.get_or_insert(class_key, Class { name: class_name, students: [] })
    class.students.push(student)
  }

  classes
}

// Returns the warnings too.
fn read_rows(text: Str) -> (List<Enrollment>, List<Mistake>) {
  separator = csv.guess_separator(text)
  leniency = csv.Leniency { trim_around_quotes: true, allow_lone_cr: true }
  repaired = csv.repair(text, separator, leniency)
  var reader = csv.reader(repaired, separator)
  headings = read_headings(edit reader)

  var enrollments = List<Enrollment>(), warnings = List<Mistake>()
  var id_lines = Map<Text, Int>(), namesakes = Map<(Text, Text, Text), (Int, Text)>()
  while reader.next() {
    if reader.row.all(cell => unicode.trim(cell).is_empty()) { continue }
    line = reader.line
    (class_name, student) = read_student(headings, reader.row, line)
    if not student.id.is_empty() {
      if id_lines.get(student.id) is some(earlier) {
        fail Mistake { line, message: "the id {student.id} is also on line {earlier}" }
      }

      id_lines[student.id] = line
    }

    class_key = unicode.name_key(class_name)
    name = (class_key, unicode.name_key(student.surname), unicode.name_key(student.given_name))
    if namesakes.get(name) is some((earlier, id)) and (id.is_empty() or student.id.is_empty()) {
      message = "{student.full_name()} is also on line {earlier}, and both get a cell"
      warnings.push(Mistake { line, message })
    }

    namesakes[name] = (line, student.id)
    enrollments.push(Enrollment { class_name, class_key, student })
  }

  (enrollments, warnings)
}

// Returns what each column of the file holds, or none if it's of no use here.
fn read_headings(edit reader: csv.Reader) -> List<Column?> {
  if not reader.next() { fail Mistake { line: none, message: "the file is empty" } }
  line = reader.line
  headings = reader.row.map(heading => column_for(tidy(heading.replace("_", " ")).lower_ascii()))
  for column in Column.all {
    count = headings.count(heading => heading == column)
    if count > 1 {
      fail Mistake { line, message: "two columns give the {column.title}" }
    }

    if count == 0 and column.is_required {
      fail Mistake { line, message: "there's no \"{column.title}\" heading" }
    }
  }

  headings
}

table column_for(heading: Str) -> Column? {
  "class"                                   => :class
  "surname" or "last name" or "family name" => :surname
  "given name" or "first name"              => :given_name
  "id" or "student id"                      => :id
  else                                      => none
}

// Returns the name of the student's class too.
fn read_student(headings: [Column?], row: [Text], line: Int) -> (Text, Student) {
  // A stray comma would otherwise shift a name into the wrong column.
  if row.size != headings.size {
    message = "expected {headings.size} cells, one for each heading, but found {row.size}"
    fail Mistake { line, message }
  }

  for column in Column.all {
    if column.is_required and cell(headings, row, column).is_empty() {
      fail Mistake { line, message: "the {column.title} is empty" }
    }
  }

  student = Student(
    cell(headings, row, :surname),
    cell(headings, row, :given_name),
    cell(headings, row, :id),
  )
  (cell(headings, row, :class), student)
}

// It's empty if the file has no such column.
fn cell(headings: [Column?], row: [Text], column: Column) -> Text {
  if headings.find(column) is some(at) { tidy(row[at]) } else { "" }
}

// Puts the text on one line, without stray spaces.
fn tidy(text: Str) -> Text { unicode.words(text).join(" ") }
