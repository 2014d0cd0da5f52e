import random

const given_name_advice = `A column of given names needs the heading "given name"`
const id_advice = `A column of ids needs the heading "id"`

fn mistake_in(text: Str) -> (Int?, Text) {
  _ = parse(text) catch e { return (e.line, e.message) }
  panic("the roster was accepted")
}

fn joined_line_in(text: Str) -> Int? {
  (line, message) = mistake_in(text)
  expect message.starts_with("quotes join this line to the next")
  line
}

test "students are gathered by class, however its name is typed" {
  roster = parse("class,surname,given name,id\n4B,Wu,Li,7\n3A,Ng,Al,8\n 4b ,Abe,,\n")
  expect roster.classes == [
    Class { name: "4B", students: [Student("Wu", "Li", "7"), Student("Abe")] },
    Class { name: "3A", students: [Student("Ng", "Al", "8")] },
  ]
  expect roster.warnings == []
}

test "a character that can't be seen doesn't split a class" {
  roster = parse("class,surname\n3A,Wu\n3A\u{200b},Abe\n\u{200e}3A,Ng\n")
  expect roster.classes
    == [Class { name: "3A", students: [Student("Wu"), Student("Abe"), Student("Ng")] }]
}

test "a spreadsheet's export is read as it is" {
  text = each(
    "\u{feff}Last Name,Notes,First_Name,CLASS,Notes\r\n\"Lee, Jr.\",,Bo  Jo,3A,x\r\n,,,,\r\n",
    "class;family name;given name\n\n3A;Lee, Jr.;\"Bo\nJo\"",
    "class\tsurname\tfirst name\r3A\tLee, Jr.\tBo Jo\r",
    "class, surname, first name\n3A, \"Lee, Jr.\", Bo Jo\n",
  )
  expect parse(text).classes == [Class { name: "3A", students: [Student("Lee, Jr.", "Bo Jo")] }]
}

test "commas in the names aren't taken for the separator" {
  row = "Lee, Jr.\t\t3A\t\"Two\r\nlines\"\tLee, Jr."
  expect parse("First name\tID\tClass\tNotes\tSurname\n{row}\n{row}").classes
    == [Class { name: "3A", students: List.filled(2, Student("Lee, Jr.", "Lee, Jr.")) }]
}

test "namesakes are all kept, with a warning unless ids tell them apart" {
  roster = parse("class,surname,given name,id\nA,Wu,Li,1\nB,Wu,Li,\nA,Wu,Li,2\nA,WU,Li,\n")
  expect roster.classes.map(class => class.students.size) == [3, 1]
  expect roster.warnings == [
    Warning { line: 3, message: "Li Wu is also on line 2, and both get a cell" },
    Warning { line: 4, message: "Li Wu is also on line 3, and both get a cell" },
    Warning { line: 5, message: "Li WU is also on line 4, and both get a cell" },
  ]
}

test "a student who's listed twice by id is refused" {
  expect mistake_in("class,surname,id\nA,Wu,7\nB,Wu,7\n") == (some(3), "the id 7 is also on line 2")
}

test "a row is never dropped for being incomplete" {
  expect mistake_in("class,surname\nA,Wu\nA, \n") == (some(3), "the surname is empty")
  expect mistake_in("class,surname\n,Wu\n") == (some(2), "the class is empty")
  expect mistake_in(each("class,surname\nA\n", "class,surname\nA,Lee, Jr.\n")).0 == 2
  expect mistake_in("class,surname\nA,\"Wu\nA,Ng\n").0 == 2
}

test "rows that a pair of quotes swallows are refused" {
  text = each(
    "class,surname,notes\n3A,Wu,retake\n3A,Ng,\"\n3A,Abe,\"\n3A,Li,\n",
    "class\tsurname\tgiven name\n3A\tLi\tJo\n3A\tWu\t\"Bo\n3A\tNg\tAl\n3A\tAbe\tJo\"\n",
  )
  expect joined_line_in(text) == 3
}

test "quotes that start in the headings, and widen every row, are refused" {
  lines = [
    `first name,class,surname, " `,
    `,",Wu 0,`,
    `"Bo, " ,Wu 1,"`,
    `, " ,Wu 2,"`,
    `","Bo,Wu 3,Bo"`,
  ]
  expect joined_line_in(lines.join("\n")) == 1
}

test "a blank row doesn't hide that every other runs over several lines" {
  blank = each("", " , ", "\u{a0}", "\u{3000},")
  expect joined_line_in("class,surname,\"a\nb\"\n{blank}\n3A,Wu,\"c\nd\"\n") == 1
}

test "a mistake in a later row is reported before quotes that join lines" {
  expect mistake_in("class,surname,notes\n3A,Ng,\"\n3A,Abe,\"\n3A,,\n")
    == (some(4), "the surname is empty")
}

test "a note or a heading of several lines is read, with no warning about its lines" {
  text = "class,surname,\"photo\nnotes\"\n3A,Wu,\"Absent, so\nretake\"\n3A,Ng,\n"
  message = "the column \"photo notes\" is ignored. {given_name_advice}. {id_advice}"
  expect parse(text) == Roster {
    classes: [Class { name: "3A", students: [Student("Wu"), Student("Ng")] }],
    warnings: [Warning { line: 1, message }],
  }
}

test "a note of several lines that has as many commas as a row is refused" {
  text = "class,surname,notes\n3A,Ng,\n3A,Wu,\"Absent, ill, so\nretake\"\n"
  expect joined_line_in(text) == 3
  expect parse(text.replace("so\n", "so ")).classes[0].students.size == 2
}

test "the headings of a second roster aren't taken for a student" {
  joined = "class,surname,first name\n3A,Wu,Li\n\u{feff}class,first name,surname\n3A,Zoe,Abe\n"
  expect parse(joined) fails Mistake { line: some(3), .. }
}

test "a student whose surname is Class isn't taken for headings" {
  expect parse("class,surname\n3A,Class\n").classes[0].students == [Student("Class")]
}

test "the headings and at least one student are needed" {
  expect mistake_in("") == (none, "the file is empty")
  expect mistake_in("class,name\nA,Wu\n") == (some(1), "there's no \"surname\" heading")
  expect mistake_in("class,surname,last name\nA,Wu,Ng\n")
    == (some(1), "two columns give the surname")
  expect mistake_in("class,surname\n") == (none, "there are no students")
}

fn warnings_under(headings: Str) -> List<Warning> {
  parse("{headings}\n{headings.split(',').map(_ => "x").join(",")}").warnings
}

test "one warning names the ignored headings in order, and just those that are lacking" {
  (headings, advice) = each(
    ("Student_ID", "{given_name_advice}"),
    ("first name", "{id_advice}"),
    ("", "{given_name_advice}. {id_advice}"),
  )
  message = "the columns \"Notes\", \"Fore name\", \"Notes\" are ignored. {advice}"
  expect warnings_under("\nNotes,class, Fore  name,,surname,Notes,{headings}")
    == [Warning { line: 2, message }]
}

test "headings get no warning if no column is lacking, or none with a heading is ignored" {
  expect warnings_under("class,surname,given name,id,notes") == []
  expect warnings_under("class,surname{each("", ",id", ",", ", ,", ",\u{a0}\u{fe0f}")}") == []
}

// Each spelling's first letter says which class it is.
table ClassSpelling | text: Str {
  ash               | "Ash 1"
  ash_shouted       | "ASH  1"
  elm               | "Elm"
  elm_spaced        | " elm "
}

// Those with a separator, a quote or a line break have to be quoted.
table Name   | typed: Str      | tidied: Str {
  plain      | "Wu"            | "Wu"
  spaced     | " de  la Cruz " | "de la Cruz"
  comma      | "Lee, Jr."      | "Lee, Jr."
  separators | "a;b|c\td"      | "a;b|c d"
  quoted     | "\"Bo\" Ng"     | "\"Bo\" Ng"
  broken     | "Ávila\r\nRuiz" | "Ávila Ruiz"
}

data Typed { class: ClassSpelling, surname: Name, given_name: Name?, note: Name, has_id: Bool }

// A row that's none is blank.
test "each row is one student, however a spreadsheet writes it" (rows: List<Typed?>, seed: u64) {
  var rng = random.new(seed), order: List<Int> = [0, 1, 2, 3, 4]
  rng.shuffle(edit order)
  separator = [",", ";", "\t", "|"][rng.below(4)]
  line_ending = ["\n", "\r\n", "\r"][rng.below(3)]

  var sheet: List<List<Text>> = [["Class", "Surname", "First name", "Notes", "ID"]]
  var expected = Map<u8, Class>()
  for number, typed in rows {
    some(row) = typed else {
      sheet.push(["", " ", "", "", ""])
      continue
    }

    id = if row.has_id { "{number}" } else { "" }
    sheet.push([
      row.class.text,
      row.surname.typed,
      row.given_name?.typed else "",
      row.note.typed,
      id,
    ])
    name = row.class.text.words().list().join(" ")
    edit class = expected.get_or_insert(name[0].lower_ascii(), Class { name, students: [] })
    class.students.push(Student(row.surname.tidied, row.given_name?.tidied else "", id))
  }

  lines = sheet.map(cells => order.map(at => quoted(cells[at], separator)).join(separator))
  text = lines.join(line_ending)
  if expected.is_empty() {
    expect mistake_in(text) == (none, "there are no students")
  } else {
    expect parse(text).classes == expected.values()
  }
}

// As a spreadsheet does, it only quotes a cell where it has to.
fn quoted(cell: Str, separator: Str) -> Text {
  if not [separator, "\"", "\n"].any(special => cell.contains(special)) { return cell }
  "\"{cell.replace("\"", "\"\"")}\""
}

// What someone may type in a cell by hand, with no thought for CSV's rules.
table Jotting | text: Str {
  word        | "Bo"
  ditto       | "\""
  opened      | "\"Bo"
  closed      | "Bo\""
  spaced      | " \" "
}

test "each typed line is a student, or else the roster is refused" (
  rows: List<(Jotting?, Jotting?, Jotting?)>,
  last_heading: Jotting?,
) {
  separator = each(",", ";", "\t", "|")
  line_ending = each("\n", "\r\n", "\r")
  var lines: List<Text> = [
    ["first name", "class", "surname", last_heading?.text else ""].join(separator),
  ]
  for number, (given_name, class, note) in rows.first_items(4) {
    cells: List<Text> = [
      given_name?.text else "",
      class?.text else "3A",
      "Wu {number}",
      note?.text else "",
    ]
    lines.push(cells.join(separator))
  }

  text = lines.join(line_ending)
  roster = parse(text) catch e {
    if e.message.starts_with("quotes join") {
      expect csv.rows(repair(text, separator[0]), separator[0]).size < lines.size
    }

    return
  }

  expect roster.classes.sum(class => class.students.size) == lines.size - 1

  // The roster has no ids, and Bo is the only jotting that's read as a heading.
  message = "the column \"Bo\" is ignored. {id_advice}"
  expect roster.warnings == if last_heading is none { [] } else { [Warning { line: 1, message }] }
}

// A line of the roster is a row that's right in itself, or else any number of jottings.
type Line = well_formed(note: Name?) | jotted(List<Jotting?>)

test "a student with a well-formed line is read once, whatever is on the other lines" (
  typed: List<Line>,
  last_heading: Jotting?,
) {
  separator = each(",", ";", "\t", "|")
  line_ending = each("\n", "\r\n", "\r")
  var lines: List<Text> = [["class", "surname", last_heading?.text else ""].join(separator)]
  var surnames = List<Text>()
  for number, line in typed.first_items(5) {
    lines.push(match line {
      :well_formed(note) => {
        surnames.push("Wu {number}")
        ["3A", "Wu {number}", quoted(note?.tidied else "", separator)].join(separator)
      }
      :jotted(cells) => cells.first_items(4).map(cell => cell?.text else "3A").join(separator)
    })
  }

  roster = parse(lines.join(line_ending)) catch _ { return }
  students = roster.classes.flat_map(class => class.students)
  for surname in surnames {
    expect students.count(student => student.surname == surname) == 1
  }
}

fn any_headings(edit rng: random.Rng) -> Text {
  var headings: List<Text> = [
    ["class", "Class", " CLASS "][rng.below(3)],
    ["surname", "Last Name", "family_name"][rng.below(3)],
    ["given name", "Student ID", "notes"][rng.below(3)],
  ]
  rng.shuffle(edit headings)
  headings.join(",")
}

test "a line that would do as headings is never a student" (seed: u64) {
  var rng = random.new(seed)
  start = each("", "\u{feff}")
  above = each(0..4)
  first = "{any_headings(edit rng)}\n" + List.filled_by(above, n => "a{n},b{n},c{n}\n").join("")
  second = "{start}{any_headings(edit rng)}\nx,y,z\n"
  expect parse(second).classes.size == 1
  expect mistake_in(first + second).0 == above + 2
}
