// Checks the spec's rules on what the command prints, for generated rosters and plans. The proofs
// stop at the book in memory, so this is what covers the readers and the listing too.
import csv
import server/scenarios { run_command, write_file }
import ./main

// These are in surname order.
table Surname | text: Str {
  avila       | "Ávila"
  avis        | "avis"
  oakes       | "Oakes"
  obrien      | "O'Brien"
  smith       | "Smith"
  smith_jones | "Smith-Jones"
  smithers    | "Smithers"
}

type ClassName = a | b | c
type Small = Int where 1 <= it <= 4
data Pupil { class: ClassName, surname: Surname }

// A column of cells, from `row` to the foot of the page. It's the book's if it has no class.
data Strip { class: ClassName?, page: Small, row: Small, column: Small }

data Listed {
  page: Int,
  kind: Text,
  row: Int?,
  column: Int?,
  class: Text?,
  surname: Text?,
  id: Int?,
  last_row: Int?,
}

Listed is csv.Csv

fn is_under(panel: Listed, page: Int, row: Int, column: Int) -> Bool {
  (some(top), some(bottom)) = (panel.row, panel.last_row) else panic("a panel has rows")
  panel.page == page and top <= row <= bottom and panel.column == column
}

fn Listed.place(self) -> (Int, Int, Int) {
  (some(row), some(column)) = (@row, @column) else panic("a portrait has a cell")
  (@page, row, column)
}

// Leaves out the strips that the tool would refuse. The book's keep to the first column, and each
// of a class's has another to itself.
fn usable(strips: [Strip], pupils: [Pupil], rows: Int, columns: Int) -> List<Strip> {
  var kept = List<Strip>(), taken = Set<(ClassName?, Int, Int)>()
  for strip in strips {
    fits =
      strip.row <= rows and strip.column <= columns and (strip.class is none) == (strip.column == 1)
    has_class = strip.class is none or pupils.any(pupil => pupil.class == strip.class)
    if fits and has_class and taken.add((strip.class, strip.page, strip.column)) {
      kept.push(strip)
    }
  }

  kept
}

fn check_class(
  class: ClassName,
  pupils: [Pupil],
  listed: [Listed],
  grid: (Int, Int),
  messages: Str,
) {
  portraits = listed.filter(entry => entry.kind == "portrait" and entry.class == class.name)
  panels = listed.filter(entry => entry.kind == "panel")
  var expected = List<(Int?, Text?)>()
  for surname in Surname.all {
    for id, pupil in pupils {
      if pupil == Pupil { class, surname } { expected.push((id, surname.text)) }
    }
  }

  expect portraits.sorted_by(entry => entry.place()).map(entry => (entry.id, entry.surname))
    == expected

  (page, last_row, _) = portraits.map(entry => entry.place()).max() else return
  is_alone = portraits.count(entry => entry.page == page and entry.row == last_row) == 1
  expect is_alone == messages.contains("class {class.name} has to end with a lone portrait")
  if not is_alone or portraits.size == 1 { return }
  for row in last_row..=grid.0 {
    var free = 0
    for column in 1..=grid.1 {
      if not panels.any(panel => is_under(panel, page, row, column)) { free += 1 }
    }

    expect free < 2
  }
}

test "the printed layout keeps every rule" (
  pupils: List<Pupil>,
  all_strips: List<Strip>,
  rows: Small,
  columns: Small,
  sheets: Small,
  starts_on_spread: Bool,
) with scenarios {
  if pupils.is_empty() { return }
  var roster = "class,surname,id\n"
  for id, pupil in pupils { roster.add("{pupil.class.name},{pupil.surname.text},{id}\n") }

  var plan = "rows {rows}\ncolumns {columns}\n"
  if starts_on_spread { plan.add("start spread\n") }
  strips = usable(all_strips, pupils, rows, columns)
  for strip in strips {
    plan.add(if strip.class is some(class) { "class {class.name}\n" } else { "book\n" })
    plan.add("panel page {strip.page} rows {strip.row}-{rows} column {strip.column}\n")
  }

  signature = 4 * sheets
  scenarios.run(main.main, autostart: false, () => {
    write_file("roster", roster)
    write_file("plan", plan)
    ran = run_command("roster plan --signature {signature}")
    expect ran.exit_code == if ran.stderr.contains("lone portrait") { 1 } else { 0 }

    listed = csv.decode<Listed>(ran.stdout, ',')
    panels = listed.filter(entry => entry.kind == "panel")
    places = listed.filter(entry => entry.kind == "portrait").map(entry => entry.place())
    expect panels.size == strips.size
    expect places.size == pupils.size and Set.of(places).size == pupils.size
    for (page, row, column) in places {
      expect 1 <= row <= rows and 1 <= column <= columns
      expect not panels.any(panel => is_under(panel, page, row, column))
    }

    for class in ClassName.all {
      check_class(class, pupils, listed, (rows, columns), ran.stderr)
    }

    last_used =
      listed.last_where(entry => entry.row is not none)?.page else panic("there's a portrait")
    var page_count = last_used
    while page_count % signature != 0 { page_count += 1 }
    var pages = listed.map(entry => entry.page)
    pages.dedup()
    expect pages == List.filled_by(page_count, at => at + 1)
    expect listed.count(entry => entry.kind == "padding") == page_count - last_used
  })
}
