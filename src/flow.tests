import ./grid { top_of }
import ./panels { panel_at }

// Lays out the class in a picture of a page, and draws what it gets. Rows are separated by spaces,
// # is a reserved cell and o is a portrait.
fn draw(page: Str, count: Size, first_row: Int = 1) -> (Text, LoneReason?) {
  rows = page.words().list()
  var panels = List<Panel>()
  for row, marks in rows {
    for column, mark in marks.bytes {
      if mark != '#' { continue }
      panels.push(panel_at(1, (row + 1, row + 1), (column + 1, column + 1)))
    }
  }

  flowed = flow(
    Grid { rows: rows.size, columns: rows[0].size },
    panels,
    Row { page: 1, number: first_row },
    1,
    count,
  )
  var picture = ""
  for row, marks in rows {
    for column, mark in marks.bytes {
      is_used = flowed.cells.has(Cell { page: 1, row: row + 1, column: column + 1 })
      picture.push_char(if is_used { 'o' } else { Char(mark) })
    }

    picture.push(' ')
  }

  (picture.trim(), flowed.lone)
}

test "portraits fill the rows around a panel" {
  expect draw(".##. .##. ....", 7) == ("o##o o##o ooo.", none)
  expect draw("... ...", 6) == ("ooo ooo", none)
  expect draw("... ...", 0) == ("... ...", none)
}

test "the row above gives up a portrait to join a lone one" {
  expect draw(".... .... ....", 9) == ("oooo ooo. oo..", none)
}

test "a row further up gives up a portrait, if that leaves nobody else alone" {
  expect draw(".... ##.. ##.. ....", 9) == ("ooo. ##oo ##oo oo..", none)
}

test "the last row still gets company when no row has a portrait to spare" {
  expect draw(".. .. ..", 5) == ("oo o. oo", none)
  expect draw("#.. ##. ...", 4) == ("#o. ##o oo.", none)
  expect draw("##. ##. ...", 3) == ("##o ##. oo.", none)
}

test "a portrait in a row of one cell moves down to where another can join it" {
  expect draw(".... ###. ###. ....", 5) == ("ooo. ###. ###. oo..", none)
}

test "from a lower row, nothing above it is used or gives up a portrait" {
  expect draw("... .#. ...", 5, first_row: 2) == ("... o#o ooo", none)
  expect draw("... .#. ...", 3, first_row: 2) == ("... o#. oo.", none)
}

test "a row on the page before gives up a portrait" {
  flowed = flow(Grid { rows: 1, columns: 3 }, [], top_of(4), 4, 4)
  expect flowed.cells.map(cell => (cell.page, cell.column)) == [(4, 1), (4, 2), (5, 1), (5, 2)]
}

test "when a lone portrait can't be helped, everyone is still placed and the reason is given" {
  expect draw("... ...", 1) == ("o.. ...", some(:only_student))
  expect draw(". . .", 2) == ("o o .", some(:no_room_for_two))
  expect draw("... ##. ##.", 4) == ("ooo ##o ##.", some(:no_room_for_two))
}

// Tries every way to put `count` portraits in rows with these widths.
fn can_end_with_company(widths: [Int], count: Int) -> Bool {
  width = widths.first() else return false
  for here in 0..=min(width, count) {
    if here == count and here >= 2 { return true }
    if can_end_with_company(widths[1..], count - here) { return true }
  }

  false
}

test "a lone portrait is reported only if a search of the page finds no way to avoid it" {
  var rows = List<Text>()
  for _ in 0..4 { rows.push(each("###", "#.#", ".#.", "...")) }
  widths: List<Int> = rows.map(row => row.count("."))
  for count in 1..=widths.sum() {
    (picture, lone) = draw(rows.join(" "), count)
    used = picture.words().map(row => row.count("o")).filter(portraits => portraits > 0)
    expect used.sum() == count
    expect (lone is none) == can_end_with_company(widths, count)
    expect (lone is none) == (used.last() != 1)
  }
}
