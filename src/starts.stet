// Chooses the row that a class starts on.
import ./flow { ends_alone }
import ./grid { Cell, Grid, Panel, Positive, Row, is_free, is_left_page, top_of }
import ./plan { ClassStart, Plan }
import ./roster { Class }
import ./section { Section, are_moved, flow_class, lay_out_class, moved_to }

// All that bears on where a class starts. `panels` count from its first page, as in the plan.
pub data Needs { size: Size, panels: List<Panel>, start: ClassStart, one_spread: Bool }

// `section` is how a class of this size, with these panels, comes out from the section's first row.
// That needn't be a row that it may start on.
pub spec fn is_layout(
  grid: Grid,
  book_panels: [Panel],
  size: Int,
  panels: [Panel],
  section: Section,
) -> Bool {
  section.portraits.size == size
    and are_moved(panels, section.first_row, section.panels)
    and section.flows_well(grid, book_panels)
}

// The class may start where `section` does.
pub spec fn starts_well(plan: Plan, needs: Needs, section: Section) -> Bool {
  if not miss(section.panels, plan.book_panels) { return false }
  if needs.one_spread and not on_one_spread(section.panels, section.cells()) { return false }
  if section.first_row.number == 1 {
    return any cell: Cell {
      cell.page == section.first_row.page and opens_page(plan, needs.start, cell)
    }
  }

  needs.start is :row
    and stays_on_grid(plan.grid, section)
    and shares_well(section.first_row.page, section.cells())
}

// Page 1 is a spread by itself, pages 2 and 3 are the next, and so on.
pub spec fn on_one_spread(panels: [Panel], cells: [Cell]) -> Bool {
  any spread: Int {
    (every panel in panels { panel.page / 2 == spread })
      and every cell in cells { cell.page / 2 == spread }
  }
}

// The class would be on one spread from the top of one that has no panel of the book.
pub spec fn fits_empty_spread(grid: Grid, size: Int, panels: [Panel]) -> Bool {
  any section: Section {
    section.first_row == top_of(2)
      and is_layout(grid, [], size, panels, section)
      and on_one_spread(section.panels, section.cells())
  }
}

pub spec fn miss(panels: [Panel], others: [Panel]) -> Bool {
  every panel in panels {
    every other in others { not other.overlaps(panel) }
  }
}

// A class may start at the top of a page where the book's panels leave it a cell. A spread's first
// page is even.
pub spec fn opens_page(plan: Plan, start: ClassStart, cell: Cell) -> Bool {
  is_free(plan.grid, plan.book_panels, cell) and (start is not :spread or cell.page % 2 == 0)
}

// Only the first page's panels move down, so only they can leave the grid.
pub spec fn stays_on_grid(grid: Grid, section: Section) -> Bool {
  section.first_row.number <= grid.rows and every panel in section.panels {
    panel.page != section.first_row.page or panel.rows.last <= grid.rows
  }
}

// The first two portraits are on the first page and the last isn't alone, or the only one is there.
pub spec fn shares_well(first_page: Int, cells: [Cell]) -> Bool {
  if cells.size < 2 { return cells.size == 1 and cells[0].page == first_page }
  cells[0].page == first_page and cells[1].page == first_page and not ends_alone(cells)
}

// `previous` is the last row of the class before, if there is one.
pub spec fn is_after(previous: Row?, row: Row) -> Bool {
  if previous is some(last) { last < row } else { true }
}

// The class may start on `row`, and on none between the class before it and `row`.
pub spec fn is_first_start(plan: Plan, needs: Needs, previous: Row?, row: Row) -> Bool {
  is_after(previous, row) and every section: Section {
    if is_layout(plan.grid, plan.book_panels, needs.size, needs.panels, section)
        and is_after(previous, section.first_row)
        and section.first_row <= row {
      starts_well(plan, needs, section) == (section.first_row == row)
    }
  }
}

// If the class needs one spread, it has to fit on an empty one, or the search would never end.
pub fn starting_row(plan: Plan, needs: Needs, previous: Row?) -> Row {
  claim is_first_start(plan, needs, previous, result)

  var row = next_to_try(plan, needs, previous)
  while not works(plan, needs, row) { row = next_to_try(plan, needs, row) }
  row
}

fn next_to_try(plan: Plan, needs: Needs, previous: Row?) -> Row {
  if previous is some(row) and row.number < lowest_start(plan.grid, needs) {
    return Row { ..row, number: row.number + 1 }
  }

  top_of(usual_page(plan, needs.start, previous))
}

// Returns the number of the last row of a page that's worth trying.
fn lowest_start(grid: Grid, needs: Needs) -> Int {
  if needs.start is not :row { return 1 }

  // In one column every portrait is alone, so a tall grid needn't be searched.
  if grid.columns == 1 and needs.size > 1 { return 1 }

  depth = needs.panels.filter(panel => panel.page == 1).map(panel => panel.rows.last).max() else 1
  grid.rows - depth + 1
}

// Returns the first page after `previous` that `start` allows. It passes over a page that the
// book's panels cover completely, such as a title page.
pub fn usual_page(plan: Plan, start: ClassStart, previous: Row?) -> Positive {
  var page = (previous?.page else 0) + 1
  loop {
    page = plan.grid.first_free(plan.book_panels, Cell { page, row: 1, column: 1 }).page
    if start is not :spread or is_left_page(page) { return page }
    page += 1
  }
}

// Says whether the class can start on a row that `next_to_try` gave.
fn works(plan: Plan, needs: Needs, row: Row) -> Bool {
  panels = moved_to(row, needs.panels)
  if would_clash(panels, plan.book_panels) { return false }
  if row.number == 1 and not needs.one_spread { return true }

  flowed = flow_class(needs.size, row, plan.grid, plan.book_panels, panels)
  if needs.one_spread and not is_on_one_spread(panels, flowed.cells) { return false }
  if row.number == 1 { return true }

  on_page = flowed.cells.count(cell => cell.page == row.page)
  if needs.size == 1 { on_page == 1 } else { on_page >= 2 and flowed.lone is none }
}

pub fn can_keep_together(class: Class, grid: Grid, panels: [Panel]) -> Bool {
  claim result == fits_empty_spread(grid, class.students.size, panels)

  section = lay_out_class(class, top_of(2), grid, [], panels)
  is_on_one_spread(section.panels, section.portraits.map(portrait => portrait.cell))
}

fn is_on_one_spread(panels: [Panel], cells: [Cell]) -> Bool {
  claim result == on_one_spread(panels, cells)

  spreads = panels.map(panel => panel.page / 2) + cells.map(cell => cell.page / 2)
  spreads.min() == spreads.max()
}

pub fn would_clash(panels: [Panel], book_panels: [Panel]) -> Bool {
  claim result == not miss(panels, book_panels)

  panels.any(panel => book_panels.any(other => other.overlaps(panel)))
}
