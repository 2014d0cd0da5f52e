// Chooses the cells for one class's portraits.
import ./grid { Cell, Grid, Panel, Row, comes_before, is_free, row_of }

// Why a class has to end with a lone portrait.
pub type LoneReason = only_student | no_room_for_two

pub data Flow { cells: List<Cell>, lone: LoneReason? }

// Every cell is free, and they're in reading order, so none is used twice.
pub spec fn is_usable(grid: Grid, panels: [Panel], first_row: Row, cells: [Cell]) -> Bool {
  (every cell in cells { is_free(grid, panels, cell) and row_of(cell) >= first_row })
    and every i in 0..cells.size {
      every j in i + 1..cells.size { comes_before(cells[i], cells[j]) }
    }
}

pub spec fn ends_alone(cells: [Cell]) -> Bool {
  cells.size == 1
    or (cells.size > 1 and not cells[cells.size - 2].shares_row(cells[cells.size - 1]))
}

// No free cell was passed over, so the class couldn't have ended any sooner.
pub spec fn is_packed(grid: Grid, panels: [Panel], first_row: Row, cells: [Cell]) -> Bool {
  cells.size == 0 or every cell: Cell {
    if is_free(grid, panels, cell)
        and row_of(cell) >= first_row
        and comes_before(cell, cells[cells.size - 1]) {
      cells.has(cell)
    }
  }
}

// No row has two free cells, from `start` to the end of its page, or of `kept_page` if that's
// later.
pub spec fn has_no_pair(grid: Grid, panels: [Panel], start: Cell, kept_page: Int) -> Bool {
  every left: Cell, right: Cell {
    if left.page <= max(start.page, kept_page)
        and not comes_before(left, start)
        and comes_before(left, right) {
      not (left.shares_row(right) and is_free(grid, panels, left) and is_free(grid, panels, right))
    }
  }
}

// The last row has company, or else `lone` gives a true reason why it can't.
pub spec fn ends_well(
  grid: Grid,
  panels: [Panel],
  first_row: Row,
  kept_page: Int,
  cells: [Cell],
  lone: LoneReason?,
) -> Bool {
  match lone {
    none => not ends_alone(cells)
    some(:only_student) => cells.size == 1
    some(:no_room_for_two) => ends_alone(cells)
      and is_packed(grid, panels, first_row, cells)
      and has_no_pair(grid, panels, cells[cells.size - 1], kept_page)
  }
}

// `left` and `right` are the first two free cells that share a row, from `start` on.
pub spec fn is_first_pair(
  grid: Grid,
  panels: [Panel],
  start: Cell,
  left: Cell,
  right: Cell,
) -> Bool {
  is_free(grid, panels, left)
    and is_free(grid, panels, right)
    and left.shares_row(right)
    and not comes_before(left, start)
    and comes_before(left, right)
    and every a: Cell, b: Cell {
      if is_free(grid, panels, a)
          and is_free(grid, panels, b)
          and a.shares_row(b)
          and not comes_before(a, start)
          and comes_before(a, b) {
        not comes_before(a, left) and not comes_before(b, right)
      }
    }
}

// How many portraits come before this one in its row, counting no further than two.
pub spec fn company_before(cells: [Cell], at: Int) -> Int {
  if 2 <= at < cells.size and cells[at].shares_row(cells[at - 2]) { return 2 }
  if 1 <= at < cells.size and cells[at].shares_row(cells[at - 1]) { 1 } else { 0 }
}

// Giving up this cell leaves its row the most company, and no nearer one leaves as much.
pub spec fn is_best_to_give_up(cells: [Cell], at: Int) -> Bool {
  every other in 0..cells.size {
    company_before(cells, other) <= company_before(cells, at)
      and (other <= at or company_before(cells, other) < company_before(cells, at))
  }
}

// `packed` ends with a lone portrait, and `cells` is the same but for what mends that. One earlier
// cell is given up, and its portrait and the lone one take the first pair of cells that they can.
pub spec fn is_mended(grid: Grid, panels: [Panel], packed: [Cell], cells: [Cell]) -> Bool {
  last = packed.size - 1
  last >= 1
    and ends_alone(packed)
    and cells.size == packed.size
    and is_first_pair(grid, panels, packed[last], cells[last - 1], cells[last])
    and any at in 0..last {
      is_best_to_give_up(packed[..last], at) and cells[..last - 1] == packed[..last].without(at)
    }
}

// No free cell is skipped, except to mend a lone last portrait.
pub spec fn wastes_no_room(grid: Grid, panels: [Panel], first_row: Row, cells: [Cell]) -> Bool {
  is_packed(grid, panels, first_row, cells) or any packed: List<Cell> {
    is_usable(grid, panels, first_row, packed)
      and is_packed(grid, panels, first_row, packed)
      and is_mended(grid, panels, packed, cells)
  }
}

// The portraits go past `kept_page` only as far as any way to place them would.
pub spec fn takes_fewest_pages(
  grid: Grid,
  panels: [Panel],
  first_row: Row,
  kept_page: Int,
  cells: [Cell],
) -> Bool {
  cells.size == 0 or every other: List<Cell> {
    if other.size == cells.size and is_usable(grid, panels, first_row, other) {
      cells[cells.size - 1].page <= max(other[other.size - 1].page, kept_page)
    }
  }
}

// Each portrait has a free cell of its own, the last isn't alone without a true reason, and no cell
// or page is wasted.
pub spec fn keeps_rules(
  grid: Grid,
  panels: [Panel],
  first_row: Row,
  kept_page: Int,
  cells: [Cell],
  lone: LoneReason?,
) -> Bool {
  is_usable(grid, panels, first_row, cells)
    and ends_well(grid, panels, first_row, kept_page, cells, lone)
    and wastes_no_room(grid, panels, first_row, cells)
    and takes_fewest_pages(grid, panels, first_row, kept_page, cells)
}

// Returns a cell for each of `count` portraits. They fill the free cells from the left of
// `first_row`, except that an earlier row gives one up if the last would be alone. The class keeps
// its pages up to `kept_page` whatever its portraits need, so the last two may move as far as that.
pub fn flow(grid: Grid, panels: [Panel], first_row: Row, kept_page: Int, count: Size) -> Flow {
  claim result.cells.size == count
  claim keeps_rules(grid, panels, first_row, kept_page, result.cells, result.lone)

  var cells = fill(grid, panels, first_row, count)
  proof packed_takes_fewest_pages(grid, panels, first_row, kept_page, cells)
  if count == 1 { return Flow { cells, lone: :only_student } }
  if count == 0 or cells[count - 2].shares_row(cells[count - 1]) {
    return Flow { cells, lone: none }
  }

  (left, right) = find_pair(grid, panels, cells[count - 1], kept_page)
    else return Flow { cells, lone: :no_room_for_two }

  // Students are matched to cells afterward, so everyone after the gap moves along by one.
  cells.truncate(count - 1)
  _ = cells.remove(cell_to_give_up(cells))
  cells.push(left)
  cells.push(right)
  Flow { cells, lone: none }
}

fn fill(grid: Grid, panels: [Panel], first_row: Row, count: Size) -> List<Cell> {
  claim result.size == count
  claim is_usable(grid, panels, first_row, result)
  claim is_packed(grid, panels, first_row, result)

  var cells = List<Cell>()
  while cells.size < count {
    cells.push(match cells.last() {
      some(previous) => grid.next_free(panels, previous)
      none =>
        grid.first_free(panels, Cell { page: first_row.page, row: first_row.number, column: 1 })
    })
  }

  cells
}

// Returns the first two free cells that share a row, from `start` to the end of its page, or of
// `kept_page` if that's later. They're in `start`'s own row, unless panels leave that only one
// cell.
fn find_pair(grid: Grid, panels: [Panel], start: Cell, kept_page: Int) -> (Cell, Cell)? {
  claim match result {
    some((left, right)) =>
      is_first_pair(grid, panels, start, left, right) and left.page <= max(start.page, kept_page)
    none => has_no_pair(grid, panels, start, kept_page)
  }

  // With more columns, the search ends by the first page that has no panel.
  if grid.columns == 1 { return none }

  var left = grid.first_free(panels, start)
  while left.page <= max(start.page, kept_page) {
    // No pair has been passed over.
    invariant every a: Cell, b: Cell {
      if not comes_before(a, start) and comes_before(a, left) and comes_before(a, b) {
        not (a.shares_row(b) and is_free(grid, panels, a) and is_free(grid, panels, b))
      }
    }

    right = grid.next_free(panels, left)
    if left.shares_row(right) { return (left, right) }
    left = right
  }

  none
}

// Returns the position of the last cell in the nearest row that can spare a portrait. That's one
// that would still have two, if there is one, or else one that wouldn't be left empty.
fn cell_to_give_up(cells: [Cell]) -> Size {
  require not cells.is_empty()
  claim result < cells.size and is_best_to_give_up(cells, result)

  for remaining in [2, 1] {
    for at in reverse remaining..cells.size {
      if cells[at].shares_row(cells[at - remaining]) { return at }
    }
  }

  cells.size - 1
}

proof fn packed_takes_fewest_pages(
  grid: Grid,
  panels: [Panel],
  first_row: Row,
  kept_page: Int,
  cells: [Cell],
) {
  require is_usable(grid, panels, first_row, cells), is_packed(grid, panels, first_row, cells)
  claim takes_fewest_pages(grid, panels, first_row, kept_page, cells)

  if cells.size == 0 { return }
  prove every other: List<Cell> {
    if other.size == cells.size and is_usable(grid, panels, first_row, other) {
      not comes_before(other[other.size - 1], cells[cells.size - 1])
    }
  } by {
    packed_is_never_behind(grid, panels, first_row, cells, other, cells.size - 1)
  }
}

// However else the portraits are placed, none of them gets an earlier cell.
proof fn packed_is_never_behind(
  grid: Grid,
  panels: [Panel],
  first_row: Row,
  cells: [Cell],
  other: [Cell],
  at: Int,
) {
  require is_usable(grid, panels, first_row, cells), is_packed(grid, panels, first_row, cells)
  require is_usable(grid, panels, first_row, other), 0 <= at < cells.size == other.size
  claim not comes_before(other[at], cells[at])
  decreases at

  if at > 0 {
    packed_is_never_behind(grid, panels, first_row, cells, other, at - 1)
  }
}

// There's only one way to keep the rules, so one trial settles whether a start works.
pub proof fn rules_leave_no_choice(
  grid: Grid,
  panels: [Panel],
  first_row: Row,
  kept_page: Int,
  a: [Cell],
  a_lone: LoneReason?,
  b: [Cell],
  b_lone: LoneReason?,
) {
  require a.size == b.size
  require keeps_rules(grid, panels, first_row, kept_page, a, a_lone)
  require keeps_rules(grid, panels, first_row, kept_page, b, b_lone)
  claim a == b

  if is_packed(grid, panels, first_row, a) {
    packed_leaves_no_choice(grid, panels, first_row, kept_page, a, a_lone, b, b_lone)
  } else if is_packed(grid, panels, first_row, b) {
    packed_leaves_no_choice(grid, panels, first_row, kept_page, b, b_lone, a, a_lone)
  } else {
    prove every x: List<Cell>, y: List<Cell> {
      if is_usable(grid, panels, first_row, x)
          and is_packed(grid, panels, first_row, x)
          and is_mended(grid, panels, x, a)
          and is_usable(grid, panels, first_row, y)
          and is_packed(grid, panels, first_row, y)
          and is_mended(grid, panels, y, b) {
        a == b
      }
    } by {
      one_way_to_pack(grid, panels, first_row, x, y)
      one_way_to_mend(grid, panels, x, a, b)
    }
  }
}

// If packed cells keep the rules, there was nothing to mend.
proof fn packed_leaves_no_choice(
  grid: Grid,
  panels: [Panel],
  first_row: Row,
  kept_page: Int,
  a: [Cell],
  a_lone: LoneReason?,
  b: [Cell],
  b_lone: LoneReason?,
) {
  require a.size == b.size, is_packed(grid, panels, first_row, a)
  require keeps_rules(grid, panels, first_row, kept_page, a, a_lone)
  require keeps_rules(grid, panels, first_row, kept_page, b, b_lone)
  claim a == b

  if is_packed(grid, panels, first_row, b) {
    one_way_to_pack(grid, panels, first_row, a, b)
    return
  }

  prove every packed: List<Cell> {
    if is_usable(grid, panels, first_row, packed)
        and is_packed(grid, panels, first_row, packed)
        and packed.size == b.size {
      not is_mended(grid, panels, packed, b)
    }
  } by {
    one_way_to_pack(grid, panels, first_row, a, packed)
  }
}

proof fn one_way_to_pack(grid: Grid, panels: [Panel], first_row: Row, a: [Cell], b: [Cell]) {
  require a.size == b.size
  require is_usable(grid, panels, first_row, a), is_packed(grid, panels, first_row, a)
  require is_usable(grid, panels, first_row, b), is_packed(grid, panels, first_row, b)
  claim a == b

  prove every at in 0..a.size { a[at] == b[at] } by {
    packed_is_never_behind(grid, panels, first_row, a, b, at)  // Neither is behind the other.
    packed_is_never_behind(grid, panels, first_row, b, a, at)  // So neither is ahead.
  }
}

proof fn one_way_to_mend(grid: Grid, panels: [Panel], packed: [Cell], a: [Cell], b: [Cell]) {
  require is_mended(grid, panels, packed, a), is_mended(grid, panels, packed, b)
  claim a == b
}
