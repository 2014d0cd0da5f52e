import ./panels { panel_at }

const grid = Grid { rows: 2, columns: 3 }

fn cell(page: Positive, row: Positive, column: Positive) -> Cell { Cell { page, row, column } }

test "a panel covers its rectangle, edges included, on its own page alone" {
  teacher = panel_at(2, (2, 3), (2, 3))
  at = cell(each(1, 2, 3), each(1, 2, 3, 4), each(1, 2, 3, 4))
  expect teacher.covers(at) == [cell(2, 2, 2), cell(2, 2, 3), cell(2, 3, 2), cell(2, 3, 3)].has(at)
}

test "cells run along a row, down the page and on to the next" {
  expect grid.next_free([], cell(1, 1, 1)) == cell(1, 1, 2)
  expect grid.next_free([], cell(1, 1, 3)) == cell(1, 2, 1)
  expect grid.next_free([], cell(1, 2, 3)) == cell(2, 1, 1)
}

test "reserved cells, rows and pages are skipped" {
  expect grid.next_free([panel_at(1, (1, 2), (2, 2))], cell(1, 1, 1)) == cell(1, 1, 3)
  expect grid.first_free([panel_at(1, (1, 1), (1, 3))], cell(1, 1, 1)) == cell(1, 2, 1)
  expect grid.first_free([panel_at(2, (1, 1), (1, 1)), panel_at(1, (1, 2), (1, 3))], cell(1, 1, 1))
    == cell(2, 1, 2)
}

test "two panels overlap exactly when some cell is under both" {
  spans = [(1, 1), (1, 3), (2, 2), (2, 3)]
  a = panel_at(1, each(spans), each(spans))
  b = panel_at(each(1, 2), each(spans), each(spans))
  var shares_cell = false
  for row in 1..=3 {
    for column in 1..=3 {
      if a.covers(cell(1, row, column)) and b.covers(cell(1, row, column)) { shares_cell = true }
    }
  }

  expect a.overlaps(b) == shares_cell
}
