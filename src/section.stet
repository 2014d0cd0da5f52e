// The rows of one class: who is in which cell, and where its panels are.
import ./flow { Flow, LoneReason, flow, keeps_rules }
import ./grid { Cell, Grid, Panel, Row, Span, row_of }
import ./roster { Class, Student }

pub data Portrait { student: Student, cell: Cell }

// The portraits are in reading order. All page numbers here are the book's.
pub data Section {
  class_name: Text,
  first_row: Row,
  last_row: Row,
  panels: List<Panel>,
  portraits: List<Portrait>,
  lone: LoneReason?,
}

pub spec fn Section.students(self) -> [Student] { @portraits.map(portrait => portrait.student) }
pub spec fn Section.cells(self) -> [Cell] { @portraits.map(portrait => portrait.cell) }

pub spec fn Section.holds(self, cell: Cell) -> Bool {
  (any portrait in @portraits { portrait.cell == cell })
    or any panel in @panels { panel.covers(cell) }
}

// It has each of the class's students once, and nobody else, in surname order.
pub spec fn Section.shows(self, class: Class) -> Bool {
  @class_name == class.name
    and is_permutation(@students(), class.students)
    and every i in 1..@portraits.size {
      @portraits[i - 1].student.sort_key <= @portraits[i].student.sort_key
    }
}

// The class keeps its pages up to its last panel, even if no portrait reaches them.
pub spec fn kept_page_of(first_row: Row, panels: [Panel]) -> Int {
  panels.map(panel => panel.page).max() else first_row.page
}

pub spec fn Section.flows_well(self, grid: Grid, book_panels: [Panel]) -> Bool {
  kept_page = kept_page_of(@first_row, @panels)
  keeps_rules(grid, book_panels + @panels, @first_row, kept_page, @cells(), @lone)
}

pub spec fn Section.keeps_to_its_rows(self) -> Bool {
  @first_row <= @last_row
    and (every portrait in @portraits { @first_row <= row_of(portrait.cell) <= @last_row })
    and every panel in @panels {
      @first_row <= panel.first_row() and panel.last_row() <= @last_row
    }
}

pub spec fn Section.is_in_page_order(self) -> Bool {
  every i in 0..@portraits.size {
    every j in i..@portraits.size { @portraits[i].cell.page <= @portraits[j].cell.page }
  }
}

pub spec fn Section.uses_its_last_row(self) -> Bool {
  @portraits.size == 0
    or (any portrait in @portraits { row_of(portrait.cell) == @last_row })
    or any panel in @panels { panel.last_row() == @last_row }
}

// `placed` is `planned`, with what those call row 1 of page 1 at `first_row` of the book. Panels on
// later pages keep their rows.
pub spec fn are_moved(planned: [Panel], first_row: Row, placed: [Panel]) -> Bool {
  placed.size == planned.size and every i in 0..placed.size {
    down = if planned[i].page == 1 { first_row.number - 1 } else { 0 }
    placed[i].page - first_row.page == planned[i].page - 1
      and placed[i].rows.first == planned[i].rows.first + down
      and placed[i].rows.last == planned[i].rows.last + down
      and Panel { ..placed[i], page: planned[i].page, rows: planned[i].rows } == planned[i]
  }
}

// The pages of `class_panels` count from the class's first page, as they do in the plan.
pub fn lay_out_class(
  class: Class,
  first_row: Row,
  grid: Grid,
  book_panels: [Panel],
  class_panels: [Panel],
) -> Section {
  claim result.first_row == first_row and are_moved(class_panels, first_row, result.panels)
  claim result.shows(class)
  claim result.flows_well(grid, book_panels)
  claim result.keeps_to_its_rows() and result.uses_its_last_row()
  claim result.is_in_page_order()

  panels = moved_to(first_row, class_panels)
  students = class.students.sorted_by(student => student.sort_key)
  flowed = flow_class(students.size, first_row, grid, book_panels, panels)
  portraits =
    List.filled_by(students.size, at => Portrait { student: students[at], cell: flowed.cells[at] })

  last_row = max(
    flowed.cells.last().map(cell => row_of(cell)) else first_row,
    panels.map(panel => panel.last_row()).max() else first_row,
  )
  Section { class_name: class.name, first_row, last_row, panels, portraits, lone: flowed.lone }
}

// `panels` are the class's, once they've been moved to `first_row`.
pub fn flow_class(
  size: Size,
  first_row: Row,
  grid: Grid,
  book_panels: [Panel],
  panels: [Panel],
) -> Flow {
  spec kept = kept_page_of(first_row, panels)
  claim result.cells.size == size
  claim keeps_rules(grid, book_panels + panels, first_row, kept, result.cells, result.lone)

  kept_page = panels.map(panel => panel.page).max() else first_row.page
  flow(grid, book_panels + panels, first_row, kept_page, size)
}

pub fn moved_to(first_row: Row, panels: [Panel]) -> List<Panel> {
  claim are_moved(panels, first_row, result)

  panels.map(panel => {
    down = if panel.page == 1 { first_row.number - 1 } else { 0 }
    rows = Span { first: panel.rows.first + down, last: panel.rows.last + down }
    Panel { ..panel, page: first_row.page - 1 + panel.page, rows }
  })
}
