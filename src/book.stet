// Puts the classes one after another in a book, and pads it for the printer.
import ./grid { Cell, Grid, Panel, Positive, is_free, top_of }
import ./mistake { Mistake }
import ./names
import ./plan { ClassStart, Plan }
import ./roster { Class }
import ./section { Section, are_moved, lay_out_class, moved_to }

// `panels` are the book's own, and each section has its class's.
pub type Book {
  pub readonly grid: Grid,
  pub readonly panels: List<Panel>,
  pub readonly sections: List<Section>,
  pub readonly last_used_page: Int,
  pub readonly page_count: Int,  // This includes the padding.
  pub readonly warnings: List<Mistake>,
}
  // Everything is on one of its pages, and in order, so that a page's part can be looked up.
  claim are_apart(@sections)
  claim every section in @sections { section.keeps_to_its_rows() and section.is_in_page_order() }
  claim ends_on(@last_used_page, @panels, @sections) and 0 <= @last_used_page <= @page_count

// Fails if the plan doesn't fit the roster, or if two panels of the book, or of one class, overlap.
pub fn lay_out(plan: Plan, classes: [Class], signature: Positive) -> Book {
  claim if succeeds {
    result.grid == plan.grid and result.panels == plan.book_panels
  }

  claim if succeeds {
    follows_plan(plan, in_book_order(plan, classes), result.sections)
  }

  claim if succeeds {
    start_promptly(plan, in_book_order(plan, classes), result.sections)
  }

  claim if succeeds {
    is_least_padded(result.page_count, result.last_used_page, signature)
  }

  // No cell is under two panels. Those of different classes are on different pages.
  claim if succeeds {
    are_clear(result.panels, [])
      and every section in result.sections { are_clear(section.panels, result.panels) }
  }

  // Nobody is under any panel in the book, whoever's it is.
  claim if succeeds {
    every section in result.sections {
      every portrait in section.portraits {
        (every panel in result.panels { not panel.covers(portrait.cell) })
          and every other in result.sections {
            every panel in other.panels { not panel.covers(portrait.cell) }
          }
      }
    }
  }

  check_classes_exist(plan, classes)
  check_no_overlap(plan.book_panels)

  ordered = in_book_order(plan, classes)
  var sections = List<Section>(), warnings = List<Mistake>()
  for at, class in ordered {
    invariant follows_plan(plan, ordered[..at], sections) and are_apart(sections)

    last_used = sections.last()?.last_row.page else 0
    start = start_for(plan, class)
    panels = panels_for(plan, class)
    usual_page = starting_page(plan, start, [], last_used)
    first_page = starting_page(plan, start, panels, last_used)
    if first_page != usual_page { warnings.push(late_start(class, usual_page, first_page)) }

    section = lay_out_class(class, top_of(first_page), plan.grid, plan.book_panels, panels)
    check_no_overlap(section.panels)
    sections.push(section)
  }

  last_used_page = max(
    plan.book_panels.map(panel => panel.page).max() else 0,
    sections.last()?.last_row.page else 0,
  )
  page_count = last_used_page.round_up(signature)
  Book { grid: plan.grid, panels: plan.book_panels, sections, last_used_page, page_count, warnings }
}

fn late_start(class: Class, usual_page: Int, first_page: Int) -> Mistake {
  change =
    "class {class.name} would have started on page {usual_page}, but starts on page {first_page}"
  Mistake { line: none, message: "{change}, to keep its panels clear of the book's" }
}

// There's one section for each class, which keeps every rule about a class.
pub spec fn follows_plan(plan: Plan, classes: [Class], sections: [Section]) -> Bool {
  sections.size == classes.size and every i in 0..sections.size {
    sections[i].shows(classes[i])
      and sections[i].flows_well(plan.grid, plan.book_panels)
      and sections[i].keeps_to_its_rows()
      and sections[i].is_in_page_order()
      and sections[i].uses_its_last_row()
      and are_moved(panels_for(plan, classes[i]), sections[i].first_row, sections[i].panels)
  }
}

// No two classes share a page.
pub spec fn are_apart(sections: [Section]) -> Bool {
  every i in 0..sections.size {
    every j in i + 1..sections.size { sections[i].last_row.page < sections[j].first_row.page }
  }
}

// Each class starts on the first page that it may, after the class before it.
pub spec fn start_promptly(plan: Plan, classes: [Class], sections: [Section]) -> Bool {
  sections.size == classes.size and every i in 0..sections.size {
    last_used = if i == 0 { 0 } else { sections[i - 1].last_row.page }
    is_first_start(
      plan,
      start_for(plan, classes[i]),
      panels_for(plan, classes[i]),
      last_used,
      sections[i].first_row.page,
    )
  }
}

pub spec fn is_first_start(
  plan: Plan,
  start: ClassStart,
  panels: [Panel],
  last_used: Int,
  page: Int,
) -> Bool {
  page > last_used
    and (any cell: Cell {
      cell.page == page and may_start_at(plan, start, panels, cell)
    })
    and every cell: Cell {
      not (last_used < cell.page < page and may_start_at(plan, start, panels, cell))
    }
}

// A class may start on a page where the book's panels leave it a cell, and from which its own
// `panels` miss them. A spread's first page is even.
pub spec fn may_start_at(plan: Plan, start: ClassStart, panels: [Panel], cell: Cell) -> Bool {
  is_free(plan.grid, plan.book_panels, cell)
    and (start is :page or cell.page % 2 == 0)
    and miss_from(cell.page, panels, plan.book_panels)
}

// With their page 1 at `first_page` of the book, none of `panels` overlaps any of `others`.
pub spec fn miss_from(first_page: Int, panels: [Panel], others: [Panel]) -> Bool {
  every panel in panels {
    every other in others {
      other.page - first_page != panel.page - 1
        or not other.overlaps(Panel { ..panel, page: other.page })
    }
  }
}

// None of `panels` overlaps another of them, or any of `others`.
pub spec fn are_clear(panels: [Panel], others: [Panel]) -> Bool {
  every i in 0..panels.size {
    (every j in 0..i { not panels[j].overlaps(panels[i]) })
      and every other in others { not other.overlaps(panels[i]) }
  }
}

// Nothing is after this page, and something is on it, unless the book is empty.
pub spec fn ends_on(page: Int, panels: [Panel], sections: [Section]) -> Bool {
  (every panel in panels { panel.page <= page })
    and (every section in sections { section.last_row.page <= page })
    and (page == 0
      or (any panel in panels { panel.page == page })
      or any section in sections { section.last_row.page == page })
}

// The book is whole signatures, and one fewer wouldn't hold its pages.
pub spec fn is_least_padded(page_count: Int, used: Int, signature: Positive) -> Bool {
  page_count % signature == 0 and page_count - signature < used <= page_count
}

// The classes that the plan names come first, in its order, and the rest keep the roster's.
pub fn in_book_order(plan: Plan, classes: [Class]) -> List<Class> {
  claim is_permutation(result, classes)
  claim every i in 0..result.size {
    every j in i + 1..result.size {
      if plan.classes.get(names.match_key(result[j].name)) is some(later)
          and later.line < Int.max_value() {
        plan.classes.get(names.match_key(result[i].name)) is some(earlier)
          and earlier.line <= later.line
      }
    }
  }

  classes.sorted_by(class => {
    plan.classes.get(names.match_key(class.name))?.line else Int.max_value()
  })
}

pub fn panels_for(plan: Plan, class: Class) -> List<Panel> {
  claim match plan.classes.get(names.match_key(class.name)) {
    some(own) => result == plan.every_class_panels + own.panels
    none => result == plan.every_class_panels
  }

  own = plan.classes.get(names.match_key(class.name)) else return plan.every_class_panels
  plan.every_class_panels + own.panels
}

pub fn start_for(plan: Plan, class: Class) -> ClassStart {
  claim match plan.classes.get(names.match_key(class.name))?.start {
    some(own) => result == own
    none => result == plan.start
  }

  plan.classes.get(names.match_key(class.name))?.start else plan.start
}

// Returns the first page after `last_used` that a class with these `panels` may start on. It passes
// over a page that the book's panels cover completely, such as a title page.
fn starting_page(plan: Plan, start: ClassStart, panels: [Panel], last_used: Int) -> Positive {
  require last_used >= 0
  claim is_first_start(plan, start, panels, last_used, result)

  var page = last_used + 1
  loop {
    invariant every cell: Cell {
      not (last_used < cell.page < page and may_start_at(plan, start, panels, cell))
    }

    page = plan.grid.first_free(plan.book_panels, Cell { page, row: 1, column: 1 }).page
    if (start is :page or is_left_page(page)) and not would_clash(page, panels, plan.book_panels) {
      return page
    }

    page += 1
  }
}

fn would_clash(first_page: Positive, class_panels: [Panel], book_panels: [Panel]) -> Bool {
  claim result == not miss_from(first_page, class_panels, book_panels)

  moved_to(top_of(first_page), class_panels)
    .any(panel => book_panels.any(other => other.overlaps(panel)))
}

// Page 1 is on the right, facing the cover.
pub fn is_left_page(page: Positive) -> Bool { page % 2 == 0 }

// A misspelled class would otherwise lose its panels without a word.
fn check_classes_exist(plan: Plan, classes: [Class]) {
  keys = Set.of(classes.map(class => names.match_key(class.name)))
  for key, class in plan.classes {
    if not keys.has(key) {
      fail Mistake { line: class.line, message: "the roster has nobody in class {class.name}" }
    }
  }
}

fn check_no_overlap(panels: [Panel]) {
  claim succeeds == are_clear(panels, [])

  for at, panel in panels {
    if panels[..at].first_where(other => other.overlaps(panel)) is some(other) {
      message = "on page {panel.page}, this panel overlaps the one from line {other.line}"
      fail Mistake { line: panel.line, message }
    }
  }
}
