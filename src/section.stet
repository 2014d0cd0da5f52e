// The pages of one class: who is in which cell, and where its panels are.
import ./flow { LoneReason, ends_well, flow, is_usable, takes_fewest_pages, wastes_no_room }
import ./grid { Cell, Grid, Panel, Positive }
import ./roster { Class, Student }

pub data Portrait { student: Student, cell: Cell }

// The portraits are in reading order. All page numbers here are the book's.
pub data Section {
  class_name: Text,
  first_page: Positive,
  last_page: Positive,
  panels: List<Panel>,
  portraits: List<Portrait>,
  lone: LoneReason?,
}

pub spec fn Section.students(self) -> [Student] { @portraits.map(portrait => portrait.student) }
pub spec fn Section.cells(self) -> [Cell] { @portraits.map(portrait => portrait.cell) }

// It has each of the class's students once, and nobody else, in surname order.
pub spec fn Section.shows(self, class: Class) -> Bool {
  @class_name == class.name
    and is_permutation(@students(), class.students)
    and every i in 1..@portraits.size {
      @portraits[i - 1].student.sort_key <= @portraits[i].student.sort_key
    }
}

// The class keeps its pages up to its last panel, even if no portrait reaches them.
pub spec fn Section.kept_page(self) -> Int {
  @panels.map(panel => panel.page).max() else @first_page
}

// Each portrait has a free cell of its own, the last isn't alone without a true reason, and no cell
// or page is wasted.
pub spec fn Section.flows_well(self, grid: Grid, book_panels: [Panel]) -> Bool {
  is_usable(grid, book_panels + @panels, @first_page, @cells())
    and ends_well(grid, book_panels + @panels, @first_page, @kept_page(), @cells(), @lone)
    and wastes_no_room(grid, book_panels + @panels, @first_page, @cells())
    and takes_fewest_pages(grid, book_panels + @panels, @first_page, @kept_page(), @cells())
}

pub spec fn Section.keeps_to_its_pages(self) -> Bool {
  @first_page <= @last_page
    and (every portrait in @portraits { @first_page <= portrait.cell.page <= @last_page })
    and every panel in @panels { @first_page <= panel.page <= @last_page }
}

pub spec fn Section.is_in_page_order(self) -> Bool {
  every i in 0..@portraits.size {
    every j in i..@portraits.size { @portraits[i].cell.page <= @portraits[j].cell.page }
  }
}

pub spec fn Section.uses_its_last_page(self) -> Bool {
  @portraits.size == 0
    or (any portrait in @portraits { portrait.cell.page == @last_page })
    or any panel in @panels { panel.page == @last_page }
}

// `placed` is `planned`, with the page that those call 1 at `first_page` of the book.
pub spec fn are_moved(planned: [Panel], first_page: Int, placed: [Panel]) -> Bool {
  placed.size == planned.size and every i in 0..placed.size {
    placed[i].page - first_page == planned[i].page - 1
      and Panel { ..placed[i], page: planned[i].page } == planned[i]
  }
}

// The pages of `class_panels` count from the class's first page, as they do in the plan.
pub fn lay_out_class(
  class: Class,
  first_page: Positive,
  grid: Grid,
  book_panels: [Panel],
  class_panels: [Panel],
) -> Section {
  claim result.first_page == first_page and are_moved(class_panels, first_page, result.panels)
  claim result.shows(class)
  claim result.flows_well(grid, book_panels)
  claim result.keeps_to_its_pages() and result.uses_its_last_page()
  claim result.is_in_page_order()

  panels = moved_to(first_page, class_panels)
  students = class.students.sorted_by(student => student.sort_key)
  kept_page = panels.map(panel => panel.page).max() else first_page
  flowed = flow(grid, book_panels + panels, first_page, kept_page, students.size)
  portraits =
    List.filled_by(students.size, at => Portrait { student: students[at], cell: flowed.cells[at] })

  last_page = max(flowed.cells.last()?.page else first_page, kept_page)
  Section { class_name: class.name, first_page, last_page, panels, portraits, lone: flowed.lone }
}

pub fn moved_to(first_page: Positive, panels: [Panel]) -> List<Panel> {
  panels.map(panel => Panel { ..panel, page: first_page - 1 + panel.page })
}
