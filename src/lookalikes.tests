import ./roster

fn warnings_for(rows: Str) -> List<Warning> {
  roster.parse("class,surname,given name,id\n{rows}").warnings
}

fn repeat_of(name: Str, line: Int, earlier: Int) -> Warning {
  Warning { line, message: "{name} is also on line {earlier}, and both get a cell" }
}

test "ids that differ only in case and leading zeros don't tell namesakes apart" {
  (one, other) = each(("007", "7"), ("ab1", "AB1"), ("0é", "É"), ("0", "00"), ("0\u{fe0f}07", "7"))
  expect warnings_for("3A,Wu,Li,{one}\n{each("3A", "3B")},Wu,Li,{other}")
    == [repeat_of("Li Wu", 3, 2)]
}

test "ids that differ by more than case and leading zeros tell namesakes apart" {
  (one, other) = each(("70", "7"), ("A07", "A7"), ("0", "7"))
  expect warnings_for("3A,Wu,Li,{one}\n{each("3A", "3B")},Wu,Li,{other}") == []
}

test "a surname alone is compared only within its class" {
  expect warnings_for("3A,Wu,,\n3B,Wu,\u{3164},\n3C,Wu,\u{3164},\n3a,Wu,,")
    == [repeat_of("Wu", 5, 2)]
}

// In each of these tables, spellings that mean the same have the same number.
table ClassName | text: Str | number: Int {
  ash           | "Ash"     | 1
  ash_shouted   | "ASH"     | 1
  elm           | "Elm"     | 2
}

table FullName | surname: Str | given_name: Str | number: Int {
  li_wu        | "Wu"         | "Li"            | 1
  li_wu_pasted | "WU"         | "li\u{fe0f}"    | 1
  al_wu        | "Wu"         | "Al"            | 2
  li_ng        | "Ng"         | "Li"            | 3
  wu           | "Wu"         | ""              | 4
}

table Id  | text: Str | number: Int {
  zero    | "0"       | 1
  zeros   | "000"     | 1
  seven   | "7"       | 2
  padded  | "007"     | 2
  seventy | "70"      | 3
  code    | "ab1"     | 4
  shouted | "AB1"     | 4
  both    | "0Ab1"    | 4
}

data RosterRow { class: ClassName, name: FullName, id: Id? }

fn may_be_one_student(a: RosterRow, b: RosterRow) -> Bool {
  if (a.id, b.id) is (some(one), some(other)) and one.number != other.number { return false }
  a.name.number == b.name.number and (a.class.number == b.class.number or a.name.given_name != "")
}

test "a row's warning names the nearest line above that may be the same student" (
  generated: List<RosterRow>,
) {
  if generated.is_empty() { return }
  var rows = List<RosterRow>(), text = "", expected = List<Warning>()
  for at, drawn in generated {
    // An id that's repeated exactly would be refused.
    row = RosterRow {
      ..drawn,
      id: if rows.any(above => above.id == drawn.id) { none } else { drawn.id },
    }

    if rows.find_last_where(above => may_be_one_student(above, row)) is some(nearest) {
      name = "{row.name.given_name} {row.name.surname}"
      expected.push(repeat_of(name.trim(), at + 2, nearest + 2))
    }

    text.add("{row.class.text},{row.name.surname},{row.name.given_name},{row.id?.text else ""}\n")
    rows.push(row)
  }

  expect warnings_for(text) == expected
}

fn split_from(first: Str, name: Str, line: Int) -> Warning {
  problem = "class {name} differs from class {first} only in its spaces"
  Warning { line, message: "{problem}, and is laid out as a separate class" }
}

// Spellings with the same `class` are one class, and those with the same `group` differ in spaces.
table Spacing | typed: Str      | shown: Str     | class: Int | group: Int {
  closed      | "Y3É"           | "Y3É"          | 1          | 1
  lower       | " y3e\u{301}"   | "y3e\u{301}"   | 1          | 1
  spaced      | "Y3 É"          | "Y3 É"         | 2          | 1
  no_break    | "y3\u{a0} é"    | "y3 é"         | 2          | 1
  early       | "Y\t3\u{fe0f}É" | "Y 3\u{fe0f}É" | 3          | 1
  hyphen      | "Y3-É"          | "Y3-É"         | 4          | 2
  dash        | "Y3 - É"        | "Y3 - É"       | 5          | 2
}

test "a class that a space may have split off gets one warning, which names the first like it" (
  rows: List<Spacing>,
) {
  if rows.is_empty() { return }
  var text = "", expected = List<Warning>()
  for at, row in rows {
    text.add("{row.typed},Wu,Li,{at}\n")
    if rows[..at].all(above => above.class != row.class)
        and rows[..at].first_where(above => above.group == row.group) is some(first) {
      expected.push(split_from(first.shown, row.shown, at + 2))
    }
  }

  expect warnings_for(text) == expected
}
