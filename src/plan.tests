import random
import ./samples { Sample }

fn span(first: Positive, last: Positive) -> Span { Span { first, last } }

// Returns the message for a mistake that's on the last of these lines.
fn mistake_in(lines: Str) -> Text {
  text = "rows 5\ncolumns 4\n{lines}"
  _ = parse(text) catch e {
    expect e.line == text.lines().size
    return e.message
  }

  panic("the plan was accepted")
}

test "a grid is enough" {
  plan = parse(each("rows 5\ncolumns 4", "\u{feff}columns\t4\r\n\r\n # Note\r\nrows 5 \r\n"))
  expect plan == Plan { grid: Grid { rows: 5, columns: 4 } }
  expect plan.start_for("3A") == :page
}

test "each panel belongs to the heading above it, and covers all that it doesn't narrow" {
  plan = parse("""
    rows 5
    columns 4
    start spread
    book
      panel page 9
    every class
      panel row 1: Welcome
    class Room #2
    class 3A
      panel columns 1-2 page 2 rows 2-3: Teacher: Ms Okafor
    """)

  expect plan.every_class.start == :spread
  expect plan.book_panels
    == [Panel { page: 9, rows: span(1, 5), columns: span(1, 4), label: "", line: 5 }]
  expect plan.every_class.panels
    == [Panel { page: 1, rows: span(1, 1), columns: span(1, 4), label: "Welcome", line: 7 }]
  teacher = Panel {
    page: 2,
    rows: span(2, 3),
    columns: span(1, 2),
    label: "Teacher: Ms Okafor",
    line: 10,
  }

  expect plan.classes.values() == [
    ClassPlan { name: "Room #2", line: 8 },
    ClassPlan { name: "3A", line: 9, settings: Settings { panels: [teacher] } },
  ]
}

test "a panel of the book may give last for its page" {
  plan = parse("rows 5\ncolumns 4\nbook\npanel column 1 page last: Autographs\npanel page 2")
  autographs = Panel {
    page: 8,
    rows: span(1, 5),
    columns: span(1, 1),
    label: "Autographs",
    line: 4,
  }

  expect plan.book_panels.map(panel => panel.line) == [5]
  expect plan.with_last_page(8)
    == Plan { grid: plan.grid, book_panels: [autographs, plan.book_panels[0]] }
}

test "a class's panel may not give page last, and no panel may give two pages" {
  expect mistake_in("{each("class A", "every class")}\npanel page last row 2")
    == "a panel with \"page last\" has to be below \"book\""
  expect mistake_in("book\npanel page last page {each("last", "2")}") == "\"page\" is given twice"
}

test "a class that's named again keeps its place and its panels" {
  plan = parse("rows 2\ncolumns 2\nclass A\npanel row 1\nclass B\nclass a\npanel row 2")
  expect plan.classes.values().map(class => (class.line, class.settings.panels.size))
    == [(3, 2), (5, 0)]
}

test "a start below a class is that class's, and any other is the plan's" {
  heading = each("", "book\n", "every class\n", "class B\nbook\n", "class B\nevery class\n")
  plan = parse("rows 2\ncolumns 2\n{heading}start spread\nclass B\nclass A\nstart page")
  expect plan.every_class.start == :spread
  expect plan.classes.values().map(class => class.settings.start) == [none, some(:page)]
}

test "a start can't be given twice for the plan, or for one class" {
  lines = each(
    "start page\nstart page",
    "start page\nbook\nstart spread",
    "book\nstart page\nclass A\nevery class\nstart spread",
    "class A\nstart page\nstart page",
    "class A\nstart row\nstart page",
    "class A\nstart page\nclass B\nstart page\nclass a\nstart spread",
  )
  expect mistake_in(lines) == "\"start\" is given twice"
}

test "keep together below a class is that class's, and any other is the plan's" {
  heading = each("", "book\n", "every class\n", "class B\nbook\n", "class B\nevery class\n")
  plan = parse("rows 2\ncolumns 2\n{heading}keep together\nclass B\nclass A\nkeep  together")
  expect plan.every_class.keep_together
  expect plan.classes.values().map(class => class.settings.keep_together) == [false, true]
  expect not parse("rows 2\ncolumns 2\nclass A\nkeep together").every_class.keep_together
}

test "keep together can't be given twice for the plan, or for one class" {
  lines = each(
    "keep together\nevery class\nkeep together",
    "class A\nkeep together\nclass B\nkeep together\nclass a\nkeep together",
  )
  expect mistake_in(lines) == "\"keep together\" is given twice"
}

test "a panel isn't lost after a line that ends in CR, or in a line separator" {
  above = each("panel row 1: Title\r", "panel row 1\n# The teacher\u{2028}")
  plan = parse("rows 3\ncolumns 2\nevery class\n{above}panel row 2: Ms Okafor")
  expect plan.every_class.panels.size == 2
}

test "the grid comes first" {
  expect parse(each("", "rows 5")) fails Mistake { line: none, .. }
  expect parse("rows 5\nbook\npanel page 1\ncolumns 4") fails Mistake { line: some(3), .. }
}

test "a panel has to be on the grid" {
  expect mistake_in("class A\npanel rows 5-6") == "the grid has no row 6, as its last is 5"
  expect mistake_in("class A\npanel column 5") == "the grid has no column 5, as its last is 4"
  expect mistake_in("class A\npanel rows 3-2") == "the range 3-2 runs backward"
}

test "a number has to be in range" {
  number = each("0", "-1", "1.5", "x", "4294967296", "99999999999999999999")
  expect mistake_in("book\npanel page {number}")
    == "expected a whole number from 1 to 4294967295, but found \"{number}\""
}

test "a line that's unclear is refused, and not guessed at" {
  expect mistake_in("rows 6") == "\"rows\" is given twice"
  expect mistake_in("class A\npanel row 1 row 2") == "\"rows\" is given twice"
  expect mistake_in(each("start column", "start below"))
    == "expected \"start page\", \"start spread\" or \"start row\""
  expect mistake_in(each("clas A", "class", "book 1", "keep", "keep apart", "keep togther"))
    == "expected rows N, columns N, start, keep together, book, every class, class NAME or panel"
  expect mistake_in("panel page 1").starts_with("a panel has to be below")
  expect mistake_in("book\npanel row 1").starts_with("a panel of the book needs a page")
  expect mistake_in("class A\npanel row 1 Title").starts_with("expected a panel such as")
}

// Everything that Unicode says has to end a line.
const line_breaks: List<Text> = [
  "\n",
  "\r\n",
  "\r",
  "\u{b}",
  "\u{c}",
  "\u{85}",
  "\u{2028}",
  "\u{2029}",
]

test "a plan means the same however each of its lines ends" (sample: Sample, seed: u64) {
  var rng = random.new(seed), text = ""
  plain = "# A comment\n{sample.plan()}"
  for line in plain.lines() { text.add(line + line_breaks[rng.below(line_breaks.size)]) }
  expect parse(text) == parse(plain)
}
