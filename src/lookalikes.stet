// Spots what may be in the roster twice.
import unicode
import ./names { match_key, visible }
import ./problems { Mistake, Warning }
import ./roster { Enrollment }

// The line that has each id so far.
pub type Ids { lines: Map<Text, Int> }

pub fn Ids.new() -> Ids { Ids { lines: Map() } }

// Fails if an earlier line has the same id.
pub fn Ids.add(edit self, enrollment: Enrollment) {
  id = visible(enrollment.student.id)
  if id.is_empty() { return }
  if @lines.get(id) is some(earlier) {
    fail Mistake { line: enrollment.line, message: "the id {id} is also on line {earlier}" }
  }

  @lines[id] = enrollment.line
}

// Warns of each class and student that looks like an earlier one, in the order of their lines.
pub fn warnings_about(enrollments: [Enrollment]) -> List<Warning> {
  var class_names = ClassNames(), namesakes = Namesakes(), warnings = List<Warning>()
  for enrollment in enrollments {
    if class_names.add(enrollment) is some(warning) { warnings.push(warning) }
    if namesakes.add(enrollment) is some(warning) { warnings.push(warning) }
  }

  warnings
}

// The keys of a surname, a given name and, where it has to match too, a class.
type Name = (Text, Text, Text?)

// The latest line that has each name, and the latest that has it with each id, or with none.
type Namesakes { latest: Map<Name, Int>, latest_by_id: Map<(Name, Text?), Int> }

fn Namesakes.new() -> Namesakes { Namesakes { latest: Map(), latest_by_id: Map() } }

// Returns a warning if an earlier line may be the same student. It names the nearest.
fn Namesakes.add(edit self, enrollment: Enrollment) -> Warning? {
  Enrollment { line, class_key, student, .. } = enrollment

  // A surname alone is too common to compare across classes.
  class: Text? = if student.given_name.is_empty() { class_key } else { none }
  name: Name = (match_key(student.surname), match_key(student.given_name), class)
  id = id_key(student.id)
  nearest = @nearest(name, id)
  @latest[name] = line
  @latest_by_id[(name, id)] = line

  earlier = try nearest
  Warning { line, message: "{student.full_name()} is also on line {earlier}, and both get a cell" }
}

// Only two different ids tell namesakes apart.
fn Namesakes.nearest(self, name: Name, id: Text?) -> Int? {
  latest = try @latest.get(name)
  if id is none { return latest }
  [id, none].filter_map(other => @latest_by_id.get((name, other))).max()
}

// It ignores case, and the leading zeros that a spreadsheet drops. It's none if there's no id.
fn id_key(id: Str) -> Text? {
  if id.is_empty() { return none }
  match_key(id).trim_start_chars("0")
}

// The keys of the classes so far, and the first class's name for each key that ignores spaces.
type ClassNames { keys: Set<Text>, first_by_unspaced: Map<Text, Text> }

fn ClassNames.new() -> ClassNames { ClassNames { keys: Set(), first_by_unspaced: Map() } }

// Returns a warning if the class is new, and only spaces keep it from matching an earlier one.
fn ClassNames.add(edit self, enrollment: Enrollment) -> Warning? {
  Enrollment { line, class_name: name, class_key: key, .. } = enrollment
  if not @keys.add(key) { return none }

  unspaced = match_key(unicode.words(name).join(""))
  if @first_by_unspaced.get(unspaced) is some(first) {
    problem = "class {name} differs from class {first} only in its spaces"
    return Warning { line, message: "{problem}, and is laid out as a separate class" }
  }

  @first_by_unspaced[unspaced] = name
  none
}
