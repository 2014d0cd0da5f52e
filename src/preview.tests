import ./plan
import ./roster

fn preview_of(roster_text: Str, plan_text: Str, signature: Positive) -> Text {
  var text = ""
  write_preview(
    book.lay_out(plan.parse(plan_text), roster.parse(roster_text).classes, signature),
    piece => text.add(piece),
  )
  text
}

test "facing pages are drawn side by side" {
  students = "class,surname,given name\nA,Wu,Li\nA,Featherstonehaugh,Jo\nA,Ávila,\nA,Ng,Al\nA,王,芳"
  expect preview_of(students, "rows 2\ncolumns 2\nstart spread\nclass A\npanel row 1: Title", 4)
    == """
                                   ┌ 1 (blank) ────────────────┐
                                   │                           │
                                   │                           │
                                   │                           │
                                   │                           │
                                   │                           │
                                   └───────────────────────────┘

      ┌ 2: A ─────────────────────┐┌ 3: A ─────────────────────┐
      │ ░░░░░░░░░ Title ░░░░░░░░░ ││ Ng           ·            │
      │ ░░░░░░░░░░░░░░░░░░░░░░░░░ ││ Al                        │
      │                           ││                           │
      │ Ávila        Featherston… ││ Wu           王           │
      │              Jo           ││ Li           芳           │
      └───────────────────────────┘└───────────────────────────┘

      ┌ 4 (padding) ──────────────┐
      │                           │
      │                           │
      │                           │
      │                           │
      │                           │
      └───────────────────────────┘


      """
}

test "a shared page names its classes, and a line parts them but doesn't cut the book's panel" {
  students = "class,surname\nA,Wu\nA,Ng\nB,Roy\nC,Abe\nC,Bo"
  panels = "book\npanel page 1 rows 1-2 column 3: Crest\nclass A\nclass B\npanel row 1 column 1: Hi"
  expect preview_of(students, "rows 4\ncolumns 3\nstart row\n{panels}", 1)
      .lines()
      .map(line => line.trim())
      .join("\n")
    == """
      ┌ 1: A, B, C ────────────────────────────┐
      │ Ng           Wu           ░░░░░░░░░░░░ │
      │                           ░░░░░░░░░░░░ │
      ├───────────────────────────░░ Crest ░░░─┤
      │ ░░░░ Hi ░░░░ Roy          ░░░░░░░░░░░░ │
      │ ░░░░░░░░░░░░              ░░░░░░░░░░░░ │
      ├────────────────────────────────────────┤
      │ Abe          Bo           ·            │
      │                                        │
      │                                        │
      │ ·            ·            ·            │
      │                                        │
      └────────────────────────────────────────┘

      """
}

test "an odd number of pages ends with a whole spread" {
  expect preview_of("class,surname\nA,Wu", "rows 1\ncolumns 1", 3).count("┌") == 3
}

test "a name or a label can't send commands to the terminal" {
  page_plan = "rows 2\ncolumns 2\nevery class\npanel row 1: \u{1b}[2J"
  text = preview_of("class,surname\n\u{7}A,\u{1b}[2J\u{202e}", page_plan, 1)
  expect text.char_list().all(c => c == '\n' or not c.is_unsafe_to_print())
}
