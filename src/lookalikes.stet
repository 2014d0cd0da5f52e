// Spots what may be in the roster twice, as its rows are read.
import unicode
import ./mistake { Mistake }
import ./names { match_key }
import ./roster { Student }

// The keys of a surname, a given name and, where it has to match too, a class.
type Name = (Text, Text, Text?)

// The latest line that has each name, and the latest that has it with each id, or with none.
pub type Namesakes { latest: Map<Name, Int>, latest_by_id: Map<(Name, Text?), Int> }

pub fn Namesakes.new() -> Namesakes { Namesakes { latest: Map(), latest_by_id: Map() } }

// Returns a warning if an earlier line may be the same student. It names the nearest.
pub fn Namesakes.add(edit self, student: Student, class_key: Text, line: Int) -> Mistake? {
  // A surname alone is too common to compare across classes.
  class: Text? = if student.given_name.is_empty() { class_key } else { none }
  name: Name = (match_key(student.surname), match_key(student.given_name), class)
  id = id_key(student.id)
  nearest = @nearest(name, id)
  @latest[name] = line
  @latest_by_id[(name, id)] = line

  earlier = try nearest
  Mistake { line, message: "{student.full_name()} is also on line {earlier}, and both get a cell" }
}

// Only two different ids tell namesakes apart.
fn Namesakes.nearest(self, name: Name, id: Text?) -> Int? {
  latest = try @latest.get(name)
  if id is none { return latest }
  [id, none].filter_map(other => @latest_by_id.get((name, other))).max()
}

// It ignores case, and the leading zeros that a spreadsheet drops. It's none if there's no id.
fn id_key(id: Str) -> Text? {
  if id.is_empty() { return none }
  match_key(id).trim_start_chars("0")
}

// The keys of the classes so far, and the first class's name for each key that ignores spaces.
pub type ClassNames { keys: Set<Text>, first_by_unspaced: Map<Text, Text> }

pub fn ClassNames.new() -> ClassNames { ClassNames { keys: Set(), first_by_unspaced: Map() } }

// Returns a warning if the class is new, and only spaces keep it from matching an earlier one.
pub fn ClassNames.add(edit self, name: Str, key: Str, line: Int) -> Mistake? {
  if not @keys.add(key) { return none }

  unspaced = match_key(unicode.words(name).join(""))
  if @first_by_unspaced.get(unspaced) is some(first) {
    problem = "class {name} differs from class {first} only in its spaces"
    return Mistake { line, message: "{problem}, and is laid out as a separate class" }
  }

  @first_by_unspaced[unspaced] = name
  none
}
