// The cells of the book's pages, and which of them the panels leave free.

pub type Positive = Int where it >= 1

// Every page has the same grid.
pub data Grid { rows: Positive, columns: Positive }

// Pages, rows and columns all count from 1.
pub data Cell { page: Positive, row: Positive, column: Positive }

// One row of one page. Rows compare in reading order.
pub data Row { page: Positive, number: Positive }

pub Row is Ordered

// A run of rows or columns, including both ends.
pub data Span { first: Positive, last: Positive } where first <= last

// A rectangle of reserved cells. `line` is where the plan gives it.
pub data Panel { page: Positive, rows: Span, columns: Span, label: Text, line: Int }

pub fn Span.has(self, n: Int) -> Bool { @first <= n <= @last }

fn Span.overlaps(self, other: Span) -> Bool { @first <= other.last and other.first <= @last }

pub fn Panel.overlaps(self, other: Panel) -> Bool {
  claim result == any cell: Cell { @covers(cell) and other.covers(cell) }

  spec corner = Cell {
    page: @page,
    row: max(@rows.first, other.rows.first),
    column: max(@columns.first, other.columns.first),
  }

  prove if @page == other.page and @rows.overlaps(other.rows) and @columns.overlaps(other.columns) {
    @covers(corner) and other.covers(corner)
  }

  @page == other.page and @rows.overlaps(other.rows) and @columns.overlaps(other.columns)
}

// The code and the other claims all rely on this one and the next, so each has a claim of its own.
pub fn Panel.covers(self, cell: Cell) -> Bool {
  claim result
    == (cell.page == @page
      and @rows.first <= cell.row <= @rows.last
      and @columns.first <= cell.column <= @columns.last)

  @page == cell.page and @rows.has(cell.row) and @columns.has(cell.column)
}

pub fn Cell.shares_row(self, other: Cell) -> Bool {
  claim result == (other == Cell { ..self, column: other.column })

  @page == other.page and @row == other.row
}

// Page 1 is on the right, facing the cover.
pub fn is_left_page(page: Positive) -> Bool { page % 2 == 0 }

pub fn row_of(cell: Cell) -> Row { Row { page: cell.page, number: cell.row } }
pub fn top_of(page: Positive) -> Row { Row { page, number: 1 } }

pub fn Panel.first_row(self) -> Row { Row { page: @page, number: @rows.first } }
pub fn Panel.last_row(self) -> Row { Row { page: @page, number: @rows.last } }

// Reading order: left to right, then top to bottom, then page by page.
pub spec fn comes_before(a: Cell, b: Cell) -> Bool {
  a.page < b.page
    or (a.page == b.page and (a.row < b.row or (a.row == b.row and a.column < b.column)))
}

pub spec fn is_free(grid: Grid, panels: [Panel], cell: Cell) -> Bool {
  cell.row <= grid.rows
    and cell.column <= grid.columns
    and every panel in panels { not panel.covers(cell) }
}

// Returns the first free cell at or after `start`, which may be past the end of its row or page.
// There always is one, since the panels reach only so many pages.
pub fn Grid.first_free(self, panels: [Panel], start: Cell) -> Cell {
  claim is_free(self, panels, result) and not comes_before(result, start)
  claim every cell: Cell {
    if is_free(self, panels, cell) and not comes_before(cell, start) {
      not comes_before(cell, result)
    }
  }

  var at = start
  loop {
    if at.row > @rows {
      at = Cell { page: at.page + 1, row: 1, column: 1 }
    } else if at.column > @columns {
      at = Cell { ..at, row: at.row + 1, column: 1 }
    } else if panels.first_where(panel => panel.covers(at)) is some(panel) {
      at.column = panel.columns.last + 1
    } else {
      return at
    }
  }
}

pub fn Grid.next_free(self, panels: [Panel], after: Cell) -> Cell {
  claim is_free(self, panels, result) and comes_before(after, result)
  claim every cell: Cell {
    if is_free(self, panels, cell) and comes_before(after, cell) { not comes_before(cell, result) }
  }

  @first_free(panels, Cell { ..after, column: after.column + 1 })
}
