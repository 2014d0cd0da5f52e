// Chooses the row that a class starts on.
import ./flow { LoneReason, ends_alone, keeps_rules, rules_leave_no_choice }
import ./grid { Cell, Grid, Panel, Positive, Row, is_free, is_left_page, top_of }
import ./overlaps { overlap_none_of, would_clash }
import ./plan { ClassStart, Plan }
import ./roster { Class }
import ./section { Section, are_moved, flow_class, kept_page_of, lay_out_class, moved_to }

// All that bears on where a class starts. `panels` count from its first page, as in the plan.
pub data Needs { size: Size, panels: List<Panel>, start: ClassStart, one_spread: Bool }

// `section` is how a class of this size, with these panels, comes out from the section's first row.
// That needn't be a row that it may start on.
pub spec fn is_layout(
  grid: Grid,
  book_panels: [Panel],
  size: Int,
  panels: [Panel],
  section: Section,
) -> Bool {
  section.portraits.size == size
    and are_moved(panels, section.first_row, section.panels)
    and section.flows_well(grid, book_panels)
}

// The class may start where `section` does.
pub spec fn starts_well(plan: Plan, needs: Needs, section: Section) -> Bool {
  if not overlap_none_of(section.panels, plan.book_panels) { return false }
  if needs.one_spread and not on_one_spread(section.panels, section.cells()) { return false }
  if section.first_row.number == 1 {
    return any cell: Cell {
      cell.page == section.first_row.page and opens_page(plan, needs.start, cell)
    }
  }

  needs.start is :row
    and stays_on_grid(plan.grid, section)
    and shares_well(section.first_row.page, section.cells())
}

// Page 1 is a spread by itself, pages 2 and 3 are the next, and so on.
pub spec fn on_one_spread(panels: [Panel], cells: [Cell]) -> Bool {
  any spread: Int {
    (every panel in panels { panel.page / 2 == spread })
      and every cell in cells { cell.page / 2 == spread }
  }
}

// The class would be on one spread from the top of one that has no panel of the book.
pub spec fn fits_empty_spread(grid: Grid, size: Int, panels: [Panel]) -> Bool {
  any section: Section {
    section.first_row == top_of(2)
      and is_layout(grid, [], size, panels, section)
      and on_one_spread(section.panels, section.cells())
  }
}

// A class may start at the top of a page where the book's panels leave it a cell. A spread's first
// page is even.
pub spec fn opens_page(plan: Plan, start: ClassStart, cell: Cell) -> Bool {
  is_free(plan.grid, plan.book_panels, cell) and (start is not :spread or cell.page % 2 == 0)
}

// Only the first page's panels move down, so only they can leave the grid.
pub spec fn stays_on_grid(grid: Grid, section: Section) -> Bool {
  section.first_row.number <= grid.rows and every panel in section.panels {
    panel.page != section.first_row.page or panel.rows.last <= grid.rows
  }
}

// The first two portraits are on the first page and the last isn't alone, or the only one is there.
pub spec fn shares_well(first_page: Int, cells: [Cell]) -> Bool {
  if cells.size < 2 { return cells.size == 1 and cells[0].page == first_page }
  cells[0].page == first_page and cells[1].page == first_page and not ends_alone(cells)
}

// `previous` is the last row of the class before, if there is one.
pub spec fn is_after(previous: Row?, row: Row) -> Bool {
  if previous is some(last) { last < row } else { true }
}

// The class, laid out from `row`, starts well just if `is_allowed`.
pub spec fn is_verdict(plan: Plan, needs: Needs, row: Row, is_allowed: Bool) -> Bool {
  every section: Section {
    if section.first_row == row
        and is_layout(plan.grid, plan.book_panels, needs.size, needs.panels, section) {
      starts_well(plan, needs, section) == is_allowed
    }
  }
}

// The class can start on no row between `previous` and `row`.
pub spec fn has_no_start_between(plan: Plan, needs: Needs, previous: Row?, row: Row) -> Bool {
  every earlier: Row {
    if is_after(previous, earlier) and earlier < row { is_verdict(plan, needs, earlier, false) }
  }
}

pub spec fn is_first_start(plan: Plan, needs: Needs, previous: Row?, row: Row) -> Bool {
  is_after(previous, row)
    and is_verdict(plan, needs, row, true)
    and has_no_start_between(plan, needs, previous, row)
}

// Neither the class's `start` nor the grid rules out a lower row with this number.
spec fn may_move_down(grid: Grid, needs: Needs, number: Int) -> Bool {
  needs.start is :row
    and (grid.columns > 1 or needs.size <= 1)
    and number <= grid.rows
    and every panel in needs.panels { panel.page > 1 or panel.rows.last + number - 1 <= grid.rows }
}

// `row` passes the tests that don't take a trial layout.
spec fn is_worth_trying(plan: Plan, needs: Needs, row: Row) -> Bool {
  if row.number > 1 { return may_move_down(plan.grid, needs, row.number) }
  any cell: Cell {
    cell.page == row.page and opens_page(plan, needs.start, cell)
  }
}

// If the class needs one spread, it has to fit on an empty one, or the search would never end.
pub fn starting_row(plan: Plan, needs: Needs, previous: Row?) -> Row {
  claim is_first_start(plan, needs, previous, result)

  var row = next_to_try(plan, needs, previous)
  while not can_start_on(plan, needs, row) {
    // No start has been passed over.
    invariant has_no_start_between(plan, needs, previous, row)

    row = next_to_try(plan, needs, row)
  }

  row
}

fn next_to_try(plan: Plan, needs: Needs, previous: Row?) -> Row {
  claim is_after(previous, result) and is_worth_trying(plan, needs, result)
  claim has_no_start_between(plan, needs, previous, result)

  if previous is some(row) and row.number < lowest_start(plan.grid, needs) {
    return Row { ..row, number: row.number + 1 }
  }

  top_of(usual_page(plan, needs.start, previous))
}

// Returns the number of the last row of a page that's worth trying.
fn lowest_start(grid: Grid, needs: Needs) -> Int {
  claim every number in 2..=grid.rows + 1 {
    (number <= result) == may_move_down(grid, needs, number)
  }

  claim result <= grid.rows

  if needs.start is not :row { return 1 }

  // In one column every portrait is alone, so a tall grid needn't be searched.
  if grid.columns == 1 and needs.size > 1 { return 1 }

  depth = needs.panels.filter(panel => panel.page == 1).map(panel => panel.rows.last).max() else 1
  grid.rows - depth + 1
}

// Returns the first page after `previous` that `start` allows. It passes over a page that the
// book's panels cover completely, such as a title page.
pub fn usual_page(plan: Plan, start: ClassStart, previous: Row?) -> Positive {
  spec last_used = previous?.page else 0
  claim result > last_used
    and any cell: Cell { cell.page == result and opens_page(plan, start, cell) }
  claim every cell: Cell {
    not (last_used < cell.page < result and opens_page(plan, start, cell))
  }

  var page = (previous?.page else 0) + 1
  loop {
    invariant every cell: Cell {
      not (last_used < cell.page < page and opens_page(plan, start, cell))
    }

    page = plan.grid.first_free(plan.book_panels, Cell { page, row: 1, column: 1 }).page
    if start is not :spread or is_left_page(page) { return page }
    page += 1
  }
}

// Says whether the class can start on a row that `next_to_try` gave.
fn can_start_on(plan: Plan, needs: Needs, row: Row) -> Bool {
  proved require is_worth_trying(plan, needs, row)
  claim is_verdict(plan, needs, row, result)

  panels = moved_to(row, needs.panels)
  if would_clash(panels, plan.book_panels) { return false }
  if row.number == 1 and not needs.one_spread { return true }

  flowed = flow_class(needs.size, row, plan.grid, plan.book_panels, panels)
  proof one_layout(
    plan.grid, plan.book_panels, needs.panels, row, panels, flowed.cells, flowed.lone,
  )
  if needs.one_spread and not is_on_one_spread(panels, flowed.cells) { return false }
  if row.number == 1 { return true }

  // A class that starts partway down a page has to have two portraits there, or its only one, and
  // mustn't end with a lone portrait unless it has one student. That's the rule in `shares_well`.
  if needs.size == 1 { return flowed.cells[0].page == row.page }
  flowed.cells.get(1)?.page == row.page and flowed.lone is none
}

pub fn can_keep_together(class: Class, grid: Grid, panels: [Panel]) -> Bool {
  claim result == fits_empty_spread(grid, class.students.size, panels)

  section = lay_out_class(class, top_of(2), grid, [], panels)
  proof one_layout(grid, [], panels, top_of(2), section.panels, section.cells(), section.lone)
  is_on_one_spread(section.panels, section.portraits.map(portrait => portrait.cell))
}

fn is_on_one_spread(panels: [Panel], cells: [Cell]) -> Bool {
  claim result == on_one_spread(panels, cells)

  spreads = panels.map(panel => panel.page / 2) + cells.map(cell => cell.page / 2)
  spreads.min() == spreads.max()
}

proof fn one_way_to_move(planned: [Panel], row: Row, panels: [Panel]) {
  require are_moved(planned, row, panels)
  claim every section: Section {
    if are_moved(planned, row, section.panels) { section.panels == panels }
  }
}

// Any layout of a class from this row has the panels and the cells of the one that was tried.
proof fn one_layout(
  grid: Grid,
  book_panels: [Panel],
  planned: [Panel],
  row: Row,
  panels: [Panel],
  cells: [Cell],
  lone: LoneReason?,
) {
  spec kept_page = kept_page_of(row, panels)

  require are_moved(planned, row, panels)
  require keeps_rules(grid, book_panels + panels, row, kept_page, cells, lone)

  claim every section: Section {
    if section.first_row == row and is_layout(grid, book_panels, cells.size, planned, section) {
      section.panels == panels and section.cells() == cells
    }
  } by {
    one_way_to_move(planned, row, panels)
    rules_leave_no_choice(
      grid,
      book_panels + panels,
      row,
      kept_page,
      cells,
      lone,
      section.cells(),
      section.lone,
    )
  }
}
