import ./grid { Cell }
import ./problems { Mistake }
import ./roster { Student }

// Lays out classes of these sizes, which the roster has in the order A, B, C and D. The plan is the
// grid's rows and columns, and then just these lines.
fn book_of(
  plan_lines: Str,
  sizes: [Size],
  signature: Positive = 4,
  grid: (Int, Int) = (2, 3),
) -> Book {
  classes = List.filled_by(sizes.size, at => Class {
    name: ["A", "B", "C", "D"][at],
    students: List.filled(sizes[at], Student("Wu")),
  })

  lay_out(plan.parse("rows {grid.0}\ncolumns {grid.1}\n{plan_lines}"), classes, signature)
}

fn Book.summary(self) -> Text {
  @sections.map(s => "{s.class_name} {s.first_row.page}-{s.last_row.page}").join(", ")
}

test "each class starts on a new page" {
  expect book_of("", [6, 8, 2]).summary() == "A 1-1, B 2-3, C 4-4"
}

test "with start spread, each class starts on the left page of a new spread" {
  expect book_of("start spread", [6, 8, 2]).summary() == "A 2-2, B 4-5, C 6-6"
}

test "a class's own start overrides the plan's, for that class alone" {
  sizes: List<Size> = [2, 2, 2, 2]
  expect book_of("class A\nclass B\nclass C\nstart spread", sizes).summary()
    == "A 1-1, B 2-2, C 4-4, D 5-5"
  expect book_of("start spread\nclass A\nclass b\nstart page", sizes).summary()
    == "A 2-2, B 3-3, C 4-4, D 6-6"
}

test "the plan's classes come first, and the rest in the roster's order" {
  book = book_of("class d\nclass B", [2, 2, 2, 2])
  expect book.summary() == "D 1-1, B 2-2, A 3-3, C 4-4"
}

fn warnings_on_naming(named: Str) -> List<Text> {
  lines = named.words().map(name => "class {name}\n").join("")
  book_of(lines, [2, 2, 2, 2]).warnings.map(warning => warning.message)
}

test "one warning names the book's first class that overtakes, and its first unnamed class" {
  (named, first, unnamed) = each(("c", "C", "A"), ("D B", "D", "A"), ("A D C", "D", "B"))
  change = "class {first} comes before class {unnamed}, which the plan doesn't name"
  expect warnings_on_naming(named) == ["{change}. Naming every class in the plan sets their order"]
}

test "no class overtakes if the plan names just the roster's first classes, in any order" {
  expect warnings_on_naming(each("", "A", "B A", "D B C A")) == []
}

test "a class's panels follow it, and the book's stay where they are" {
  lines =
    "book\npanel page 3 row 2\nevery class\npanel row 1\nclass A\nclass B\npanel page 2 column 1"
  book = book_of(lines, [5, 2])
  expect book.summary() == "A 1-2, B 3-4"
  expect book.sections.map(s => s.panels.map(panel => (panel.line, panel.page)))
    == [[(6, 1)], [(6, 3), (9, 4)]]
  expect book.sections[1].portraits.map(portrait => portrait.cell)
    == [Cell { page: 4, row: 1, column: 2 }, Cell { page: 4, row: 1, column: 3 }]
}

test "a class doesn't start on a page that the book fills, but may run past one" {
  lines = "book\npanel page 1\npanel page 2\npanel page 4\nevery class\npanel row 1\n"
  expect book_of(lines, [5]).summary() == "A 3-5"
  expect book_of("start spread\n{lines}", [5]).summary() == "A 6-7"
}

test "a class that the roster lacks is refused" {
  expect book_of("class 3B", [2]) fails Mistake {
    line: some(3),
    message: "the roster has nobody in class 3B",
  }
}

test "a class starts on the first page from which its panels miss the book's" {
  adverts = "book\npanel page 2 row 1\npanel page 4 row 2\npanel page 5 row 2\n"
  sizes: List<Size> = [2, 2]
  expect book_of("{adverts}every class\npanel row 1", sizes).summary() == "A 1-1, B 3-3"
  expect book_of("{adverts}class A\nclass B\npanel row 2", sizes).summary() == "A 1-1, B 2-3"
  expect book_of("{adverts}class A\npanel page 2 column 1", sizes).summary() == "A 2-3, B 4-4"

  both = "{adverts}every class\npanel row 1\nclass A\nclass B\npanel page 2 row 2\n"
  expect book_of(both, sizes).summary() == "A 1-1, B 5-6"
  expect book_of("{both}start spread", sizes).summary() == "A 1-1, B 6-7"
}

test "a late start's warning gives both pages, but not one that would be passed over anyway" {
  lines = "start spread\nbook\npanel page 2\npanel page 4 row 1\nevery class\npanel column 3"
  book = book_of(lines, [2, 2])
  expect book.summary() == "A 6-6, B 8-8"
  expect book.warnings.map(warning => warning.message) == [
    "class A would have started on page 4, but starts on page 6, to keep its panels clear of the book's",
  ]
}

test "two panels of the book, or of one class, that land on the same cell are refused" {
  lines = each(
    "book\npanel page 2 row 1\nbook\npanel page 2 column 3",
    "class A\npanel row 1\nclass A\npanel column 3",
    "every class\npanel row 1\nclass A\npanel column 3",
  )
  expect book_of("start spread\n{lines}", [2]) fails Mistake {
    line: some(7),
    message: "on page 2, this panel overlaps the one from line 5",
  }
}

test "the fewest pages that complete a signature are added" {
  expect book_of("", [6]).page_count == 4
  expect book_of("", [24]).page_count == 4
  expect book_of("", [25]).page_count == 8
  expect book_of("", [25], signature: 16).page_count == 16
  expect book_of("", [25], signature: 1).page_count == 5
}

test "a panel beyond the last class is still in the book" {
  book = book_of("book\npanel page 9\npanel page 1", [2])
  expect (book.body_pages, book.page_count) == (9, 12)
}

// Gives the pages of the book's panels, and how many pages are its body, its padding and all of it.
fn Book.ending(self) -> (List<Int>, Int, Int, Int) {
  (@panels.map(panel => Int(panel.page)), @body_pages, @padding_pages, @page_count)
}

test "a page last panel follows the roster and the signature" {
  lines = "book\npanel page last"
  expect book_of(lines, [6]).ending() == ([4], 1, 2, 4)
  expect book_of(lines, [18]).ending() == ([4], 3, 0, 4)
  expect book_of(lines, [25]).ending() == ([8], 5, 2, 8)
  expect book_of(lines, [25], signature: 3).ending() == ([6], 5, 0, 6)
  expect book_of(lines, [25], signature: 1).ending() == ([6], 5, 0, 6)
  expect book_of(lines, []).ending() == ([4], 0, 3, 4)
}

test "a page last panel shares the last page with a class that fits around it" {
  book = book_of("book\npanel page last row {each(1, 2)}", [21])
  expect book.ending() == ([4], 4, 0, 4)
  expect book.sections
    == book_of("book\npanel page 4 row {book.panels[0].rows.first}", [21]).sections
}

test "a page last panel that shares its page can leave a lone portrait" {
  book = book_of("book\npanel page last row 2 columns 2-3", [22])
  expect book.ending() == ([4], 4, 0, 4) and book.sections[0].lone == :no_room_for_two
}

test "a page last panel that would push anything off the end adds a signature, and nothing moves" {
  (lines, size) = each(
    ("", 4),
    ("class B\npanel row 1 column 1", 2),
    ("class B\nkeep together", 4),
    ("class B\nstart spread", 4),
    ("book\npanel page 4 row 1 column 3", 2),
  )
  sizes: List<Size> = [18, size]
  without = book_of("class A\n{lines}", sizes)
  book = book_of("class A\n{lines}\nbook\npanel page last row 1", sizes)
  expect (without.page_count, book.page_count, book.padding_pages) == (4, 8, 3)
  expect book.panels.last()?.page == 8
  expect book.sections == without.sections and book.warnings == []
}

test "a page last panel shares a page with a numbered one that it misses, in the plan's order" {
  book = book_of("book\npanel page last row 2\npanel page 4 row 1", [2])
  expect book.ending() == ([4, 4], 4, 0, 4)
  expect book.panels.map(panel => panel.line) == [4, 5]
}

test "two page last panels that overlap are refused" {
  expect book_of("book\npanel page last row 1\npanel page last column 3", [2]) fails Mistake {
    line: some(5),
    message: "on page 4, this panel overlaps the one from line 4",
  }
}

// Gives the first and last row of each class, as page.row, when pages have this grid.
fn rows_of(grid: (Int, Int), plan_lines: Str, sizes: [Size]) -> Text {
  book_of(plan_lines, sizes, grid: grid).sections
    .map(s => "{s.first_row.page}.{s.first_row.number}-{s.last_row.page}.{s.last_row.number}")
    .join(" ")
}

test "with start row, a class follows the last portrait or panel of the one before" {
  expect rows_of((4, 3), "start row", [2, 4, 6]) == "1.1-1.1 1.2-1.3 1.4-2.1"
  expect rows_of((4, 3), "start row\nclass A\npanel rows 1-3 column 3", [2, 2]) == "1.1-1.3 1.4-1.4"
  expect rows_of((4, 3), "start row\nclass A\npanel page 2 row 2", [2, 2]) == "1.1-2.2 2.3-2.3"

  // A's last two portraits have moved down to row 3.
  expect rows_of((4, 3), "start row\nbook\npanel page 1 row 2 columns 1-2", [4, 2])
    == "1.1-1.3 1.4-1.4"
}

test "a class that has to start a page or a spread doesn't join one that starts on a row" {
  lines = "start row\nclass A\nclass B\nstart page\nclass C\nclass D\nstart spread"
  expect rows_of((4, 3), lines, [2, 2, 2, 2]) == "1.1-1.1 2.1-2.1 2.2-2.2 4.1-4.1"
}

test "from a lower row, a class's panels have to stay on the grid and miss the book's" {
  expect rows_of((4, 3), "start row\nclass A\nclass B\npanel rows 1-3 column 1", [2, 2])
    == "1.1-1.1 1.2-1.4"
  expect rows_of((4, 3), "start row\nclass A\nclass B\npanel column 1", [2, 2]) == "1.1-1.1 2.1-2.4"

  advert = "start row\nbook\npanel page 1 row 2 column 1\n"
  expect rows_of((4, 3), "{advert}class A\nclass B\npanel row 1", [2, 2]) == "1.1-1.1 1.3-1.4"
  later = "start row\nbook\npanel page 2 row 4\nclass A\nclass B\npanel page 2 row 4"
  expect rows_of((4, 3), later, [2, 2]) == "1.1-1.1 2.1-3.4"
}

test "from a lower row, two of a class's portraits, or its only one, have to be on that page" {
  one_cell = "start row\nclass A\nclass B\npanel row 1 columns 1-2"
  expect rows_of((2, 3), one_cell, [2, 4]) == "1.1-1.1 2.1-2.2"
  expect rows_of((2, 3), one_cell, [2, 1]) == "1.1-1.1 1.2-1.2"
  expect rows_of((2, 3), "start row\nclass A\nclass B\npanel row 1", [2, 1]) == "1.1-1.1 2.1-2.2"

  // Row 2 has room for two, but would give one up to join the third.
  expect rows_of((2, 2), "start row", [2, 3]) == "1.1-1.1 2.1-2.2"
}

test "a class can't end with a lone portrait from a lower row, though it can from the top" {
  expect rows_of((3, 3), "start row\nbook\npanel page 1 row 3 columns 1-2", [2, 4])
    == "1.1-1.1 2.1-2.2"
  expect rows_of((4, 1), "start row", [1, 1, 2]) == "1.1-1.1 1.2-1.2 2.1-2.2"
}

test "rows that a class can't start on aren't tried, however many there are" {
  expect rows_of((4_000_000_000, 1), "start row", [2, 2]) == "1.1-1.2 2.1-2.2"
  expect rows_of((4_000_000_000, 3), "start row\nclass A\nclass B\npanel column 1", [2, 2])
    == "1.1-1.1 2.1-2.4000000000"
}

test "a class that starts on a row is warned of only if it starts after its usual page" {
  // The class's title would land on the advert from the top of page 2.
  lines = "start row\nbook\npanel page 2 row 1\nevery class\npanel row 1\n"
  expect rows_of((4, 3), lines, [2, 2]) == "1.1-1.2 1.3-1.4"
  expect rows_of((4, 3), lines, [9, 2]) == "1.1-1.4 2.2-2.3"
  expect book_of(lines, [each(2, 9), 2], grid: (4, 3)).warnings == []

  expect rows_of((2, 3), lines, [2, 2]) == "1.1-1.2 3.1-3.2"
  expect book_of(lines, [2, 2]).warnings.map(warning => warning.message) == [
    "class B would have started on page 2, but starts on page 3, to keep its panels clear of the book's",
  ]
}

// This is the exception to rule 9 in NOTES.md.
test "a class that starts higher can end lower, if its lone portrait has to move" {
  lines = """
    start row
    book
    panel page 2 row 2 column 1
    panel page 2 row 4 column 1
    class A
    class B
    class C
    panel row 3 column 2
    class B
    """
  expect rows_of((5, 2), "{lines}\nstart page", [8, 2, 3, 2]) == "1.1-1.4 2.1-2.1 2.2-2.4 2.5-2.5"
  expect rows_of((5, 2), "{lines}\nstart row", [8, 2, 3, 2]) == "1.1-1.4 1.5-1.5 2.1-2.5 3.1-3.1"
}

test "a class that's kept together takes the first start from which it's on one spread" {
  expect rows_of((2, 3), "keep together", [8, 2, 8, 2]) == "2.1-3.1 4.1-4.1 6.1-7.1 8.1-8.1"
  expect rows_of((2, 3), "keep together\nstart row", [2, 5, 5, 5])
    == "1.1-1.1 2.1-2.2 3.1-3.2 4.1-4.2"
  expect rows_of((3, 3), "keep together\nstart row", [9, 2, 15]) == "1.1-1.3 2.1-2.1 2.2-3.3"
  expect rows_of((2, 3), "class A\nclass B\nkeep together", [8, 8, 2, 8])
    == "1.1-2.1 4.1-5.1 6.1-6.1 7.1-8.1"
}

test "keeping a class together counts its panels, and the room that the book's take" {
  expect rows_of((2, 3), "keep together\nclass A\npanel page 2 row 1", [2]) == "2.1-3.1"
  expect rows_of((2, 3), "keep together\nstart spread\nbook\npanel page 3 row 1", [12]) == "4.1-5.2"
  expect book_of("keep together\nbook\npanel page 3 row 1", [12]).warnings == []
}

test "a class that's kept together may start on a page where it's left with nothing" {
  lines = "keep together\nbook\npanel page 1 columns 1-2\nclass A\npanel page 2 column 1"
  expect book_of(lines, [2], grid: (1, 3)).sections[0].portraits.map(portrait => portrait.cell.page)
    == [2, 2]
}

test "a class that fits on no spread is placed as if it weren't kept together, with a warning" {
  (panels, size) = each(("", 13), ("panel row 1", 10), ("panel page 3 row 1", 2))
  lines = "{each("start row", "start page", "start spread")}\nclass A\nclass B\n{panels}\n"
  book = book_of("{lines}keep together", [2, size, 2])
  expect book.sections == book_of(lines, [2, size, 2]).sections
  expect book.warnings.map(warning => warning.message)
    == ["class B can't be kept together, since it doesn't fit even on an empty spread"]
}
