// Puts the classes one after another, and warns of any that isn't where the plan would suggest.
import ./grid { Grid, Panel, Row, top_of }
import ./overlaps { are_clear, check_no_overlap, would_clash }
import ./plan { Plan }
import ./problems { Warning }
import ./roster { Class }
import ./section { Section, are_moved, lay_out_class, moved_to }
import ./starts {
  Needs, can_keep_together, fits_empty_spread, is_first_start, starting_row, usual_page,
}

// Where the classes went.
pub data Placement { sections: List<Section>, warnings: List<Warning> }

// The sections keep every rule, around the plan's `book_panels`.
pub spec fn is_placed(plan: Plan, classes: [Class], sections: [Section]) -> Bool {
  follows_plan(plan, classes, sections)
    and start_promptly(plan, classes, sections)
    and are_apart(sections)
    and are_clear(plan.book_panels, [])
    and every section in sections { are_clear(section.panels, plan.book_panels) }
}

// There's one section for each class, which keeps every rule about a class.
pub spec fn follows_plan(plan: Plan, classes: [Class], sections: [Section]) -> Bool {
  sections.size == classes.size and every i in 0..sections.size {
    sections[i].shows(classes[i])
      and sections[i].flows_well(plan.grid, plan.book_panels)
      and sections[i].keeps_to_its_rows()
      and sections[i].is_in_page_order()
      and sections[i].uses_its_last_row()
      and are_moved(plan.panels_for(classes[i].name), sections[i].first_row, sections[i].panels)
  }
}

// No two classes share a row, and each lies wholly after the one before it.
pub spec fn are_apart(sections: [Section]) -> Bool {
  every i in 0..sections.size {
    every j in i + 1..sections.size { sections[i].last_row < sections[j].first_row }
  }
}

// Each class starts on the first row that it may, after the class before it.
pub spec fn start_promptly(plan: Plan, classes: [Class], sections: [Section]) -> Bool {
  sections.size == classes.size and every i in 0..sections.size {
    needs = Needs {
      size: classes[i].students.size,
      panels: plan.panels_for(classes[i].name),
      start: plan.start_for(classes[i].name),
      one_spread: needs_one_spread(plan, classes[i]),
    }

    is_first_start(plan, needs, sections.get(i - 1)?.last_row, sections[i].first_row)
  }
}

pub spec fn needs_one_spread(plan: Plan, class: Class) -> Bool {
  plan.keep_together_for(class.name)
    and fits_empty_spread(plan.grid, class.students.size, plan.panels_for(class.name))
}

// Nothing is after this page, and something is on it, unless the book is empty.
pub spec fn ends_on(page: Int, panels: [Panel], sections: [Section]) -> Bool {
  (every panel in panels { panel.page <= page })
    and (every section in sections { section.last_row.page <= page })
    and (page == 0
      or (any panel in panels { panel.page == page })
      or any section in sections { section.last_row.page == page })
}

// Puts the classes one after another, around the plan's `book_panels`.
pub fn place_classes(plan: Plan, ordered: [Class]) -> Placement {
  claim if succeeds { is_placed(plan, ordered, result.sections) }

  check_no_overlap(plan.book_panels)

  var sections = List<Section>(), warnings = List<Warning>()
  for at, class in ordered {
    invariant follows_plan(plan, ordered[..at], sections) and are_apart(sections)
    invariant start_promptly(plan, ordered[..at], sections)
    invariant every section in sections { are_clear(section.panels, plan.book_panels) }

    panels = plan.panels_for(class.name)
    keep_together = plan.keep_together_for(class.name)
    one_spread = keep_together and can_keep_together(class, plan.grid, panels)
    if keep_together and not one_spread { warnings.push(not_together(class)) }

    needs = Needs {
      size: class.students.size,
      panels,
      start: plan.start_for(class.name),
      one_spread,
    }

    previous = sections.last()?.last_row
    first_row = starting_row(plan, needs, previous)
    if late_start(plan, class, needs, previous, first_row.page) is some(warning) {
      warnings.push(warning)
    }

    section = lay_out_class(class, first_row, plan.grid, plan.book_panels, needs.panels)
    check_no_overlap(section.panels)
    sections.push(section)
  }

  Placement { sections, warnings }
}

fn not_together(class: Class) -> Warning {
  message =
    "class {class.name} can't be kept together, since it doesn't fit even on an empty spread"
  Warning { line: none, message }
}

// Returns a warning if the class starts after its usual page, where its panels would have clashed.
fn late_start(plan: Plan, class: Class, needs: Needs, previous: Row?, first_page: Int) -> Warning? {
  usual = usual_page(plan, needs.start, previous)
  if first_page <= usual
      or not would_clash(moved_to(top_of(usual), needs.panels), plan.book_panels) {
    return none
  }

  change = "class {class.name} would have started on page {usual}, but starts on page {first_page}"
  Warning { line: none, message: "{change}, to keep its panels clear of the book's" }
}

pub fn last_page_of(panels: [Panel], sections: [Section]) -> Int {
  claim if are_apart(sections) and every section in sections { section.keeps_to_its_rows() } {
    ends_on(result, panels, sections)
  }

  max(panels.map(panel => panel.page).max() else 0, sections.last()?.last_row.page else 0)
}

// A class flows around its own panels and the book's, and any others are outside its rows.
pub proof fn nobody_is_under_a_panel(grid: Grid, book_panels: [Panel], sections: [Section]) {
  require are_apart(sections)
  require every section in sections {
    section.keeps_to_its_rows() and section.flows_well(grid, book_panels)
  }

  claim every section in sections {
    every portrait in section.portraits {
      (every panel in book_panels { not panel.covers(portrait.cell) }) and every other in sections {
        every panel in other.panels { not panel.covers(portrait.cell) }
      }
    }
  }

  // This is what the flow gives.
  prove every section in sections {
    every portrait in section.portraits {
      every panel in book_panels + section.panels { not panel.covers(portrait.cell) }
    }
  }
}
