// Puts the classes one after another in a book, and pads it for the printer.
import ./class_order { check_classes_exist, in_book_order, overtaking }
import ./grid { Cell, Grid, Panel, Positive, Row, top_of }
import ./mistake { Mistake }
import ./plan { ClassStart, Plan }
import ./roster { Class }
import ./section { Section, are_moved, lay_out_class, moved_to }
import ./starts {
  Needs, can_keep_together, fits_empty_spread, is_first_start, miss, on_one_spread, starting_row,
  usual_page, would_clash,
}

// `panels` are the book's own, and each section has its class's. The body is the pages up to the
// last that has anything but `page last` panels. The padding follows it, and then any page that
// those have to themselves.
pub type Book {
  pub readonly grid: Grid,
  pub readonly panels: List<Panel>,
  pub readonly sections: List<Section>,
  pub readonly body_pages: Int,
  pub readonly padding_pages: Int,
  pub readonly page_count: Int,  // This includes the padding.
  pub readonly warnings: List<Mistake>,
}
  // Everything is on one of its pages, and in order, so that a page's part can be looked up.
  claim are_apart(@sections)
  claim every section in @sections { section.keeps_to_its_rows() and section.is_in_page_order() }
  claim 0 <= @body_pages <= @body_pages + @padding_pages <= @page_count

  // Nothing is on a page of padding, or after the last page.
  claim every section in @sections { section.last_row.page <= @body_pages }
  claim every panel in @panels {
    panel.page <= @body_pages or @body_pages + @padding_pages < panel.page <= @page_count
  }

// Where the classes went.
data Placement { sections: List<Section>, warnings: List<Mistake> }

// Fails if the plan doesn't fit the roster, or if two panels of the book, or of one class, overlap.
pub fn lay_out(plan: Plan, classes: [Class], signature: Positive) -> Book {
  claim if succeeds {
    result.grid == plan.grid and result.panels == plan.with_last_page(result.page_count).book_panels
  }

  claim if succeeds {
    numbered = plan.with_last_page(result.page_count)
    follows_plan(numbered, in_book_order(plan, classes), result.sections)
      and start_promptly(numbered, in_book_order(plan, classes), result.sections)
  }

  claim if succeeds {
    ends_on(result.body_pages, plan.book_panels, result.sections)
  }

  claim if succeeds and plan.last_page_panels.is_empty() {
    is_least_padded(result.page_count, result.body_pages, signature)
  }

  // Each `page last` panel is on the last page of the last signature.
  claim if succeeds {
    result.page_count % signature == 0 and every panel in plan.last_page_panels {
      any placed in result.panels {
        placed.page == result.page_count and Panel { ..placed, page: panel.page } == panel
      }
    }
  }

  // They add a signature only if they have to.
  claim if succeeds and plan.with_last_page(result.page_count - signature) returns _ {
    is_too_short(plan, in_book_order(plan, classes), result.page_count - signature)
  }

  // Every page after the body is padding, unless it has a panel.
  claim if succeeds {
    every page in result.body_pages + 1..=result.page_count {
      page <= result.body_pages + result.padding_pages
        or any panel in result.panels { panel.page == page }
    }
  }

  // No cell is under two panels. Those of different classes are in different rows.
  claim if succeeds {
    are_clear(result.panels, [])
      and every section in result.sections { are_clear(section.panels, result.panels) }
  }

  // Nobody is under any panel in the book, whoever's it is.
  claim if succeeds {
    every section in result.sections {
      every portrait in section.portraits {
        (every panel in result.panels { not panel.covers(portrait.cell) })
          and every other in result.sections {
            every panel in other.panels { not panel.covers(portrait.cell) }
          }
      }
    }
  }

  // Whatever a class has is in a later row than anything of a class before it.
  claim if succeeds {
    every i in 0..result.sections.size {
      every j in i + 1..result.sections.size {
        every a: Cell, b: Cell {
          if result.sections[i].holds(a) and result.sections[j].holds(b) {
            (a.page, a.row) < (b.page, b.row)
          }
        }
      }
    }
  }

  // A class that's kept together is on one spread, unless it can't fit on an empty one.
  claim if succeeds {
    every i, class in in_book_order(plan, classes) {
      if needs_one_spread(plan, class) {
        on_one_spread(result.sections[i].panels, result.sections[i].cells())
      }
    }
  }

  check_classes_exist(plan, classes)

  ordered = in_book_order(plan, classes)
  (placement, page_count) = fit_signatures(plan, ordered, signature)
  Placement { sections, warnings: start_warnings } = take placement
  var warnings = start_warnings
  if overtaking(plan, classes, ordered) is some(warning) { warnings.push(warning) }

  panels = plan.with_last_page(page_count).book_panels
  proof nobody_is_under_a_panel(plan.grid, panels, sections)

  prove if plan.last_page_panels.first() is some(panel) {
    panels.has(Panel { ..panel, page: page_count })
  }

  body_pages = last_page_of(plan.book_panels, sections)
  has_own_last_page = body_pages < page_count and not plan.last_page_panels.is_empty()
  padding_pages = page_count - body_pages - if has_own_last_page { 1 } else { 0 }
  Book { grid: plan.grid, panels, sections, body_pages, padding_pages, page_count, warnings }
}

// Places the classes, and returns the book's length too. That's what it would be without its
// `page last` panels, if everything fits around them. Otherwise it grows a signature at a time.
fn fit_signatures(plan: Plan, ordered: [Class], signature: Positive) -> (Placement, Int) {
  claim if succeeds {
    (placement, pages) = result
    used = last_page_of(plan.book_panels, placement.sections)
    pages % signature == 0
      and used <= pages
      and if plan.last_page_panels.is_empty() {
        pages - signature < used and is_placed(plan, ordered, placement.sections)
      } else {
        pages >= 1 and is_placed(plan.with_last_page(pages), ordered, placement.sections)
      }
  }

  claim if succeeds { is_too_short(plan, ordered, result.1 - signature) }

  without = place_classes(plan, ordered)
  var page_count = last_page_of(plan.book_panels, without.sections).round_up(signature)
  if plan.last_page_panels.is_empty() { return (without, page_count) }

  // Even a book with nothing else needs a page for them.
  page_count = max(page_count, signature)
  loop {
    invariant page_count % signature == 0 and is_too_short(plan, ordered, page_count - signature)

    if not would_clash(plan.last_panels_on(page_count), plan.book_panels) {
      numbered = plan.with_last_page(page_count)
      placement = place_classes(numbered, ordered)
      if last_page_of(plan.book_panels, placement.sections) <= page_count {
        return (placement, page_count)
      }

      proof shows_overrun(numbered, ordered, placement, page_count)
    }

    page_count += signature
  }
}

// Puts the classes one after another, around the plan's `book_panels`.
fn place_classes(plan: Plan, ordered: [Class]) -> Placement {
  claim if succeeds { is_placed(plan, ordered, result.sections) }

  check_no_overlap(plan.book_panels)

  var sections = List<Section>(), warnings = List<Mistake>()
  for at, class in ordered {
    invariant follows_plan(plan, ordered[..at], sections) and are_apart(sections)
    invariant start_promptly(plan, ordered[..at], sections)
    invariant every section in sections { are_clear(section.panels, plan.book_panels) }

    panels = plan.panels_for(class.name)
    keep_together = plan.keep_together_for(class.name)
    one_spread = keep_together and can_keep_together(class, plan.grid, panels)
    if keep_together and not one_spread { warnings.push(not_together(class)) }

    needs = Needs {
      size: class.students.size,
      panels,
      start: plan.start_for(class.name),
      one_spread,
    }

    previous = sections.last()?.last_row
    first_row = starting_row(plan, needs, previous)
    if late_start(plan, class, needs, previous, first_row.page) is some(warning) {
      warnings.push(warning)
    }

    section = lay_out_class(class, first_row, plan.grid, plan.book_panels, needs.panels)
    check_no_overlap(section.panels)
    sections.push(section)
  }

  Placement { sections, warnings }
}

fn last_page_of(panels: [Panel], sections: [Section]) -> Int {
  claim if are_apart(sections) and every section in sections { section.keeps_to_its_rows() } {
    ends_on(result, panels, sections)
  }

  max(panels.map(panel => panel.page).max() else 0, sections.last()?.last_row.page else 0)
}

fn not_together(class: Class) -> Mistake {
  message =
    "class {class.name} can't be kept together, since it doesn't fit even on an empty spread"
  Mistake { line: none, message }
}

// Returns a warning if the class starts after its usual page, where its panels would have clashed.
fn late_start(plan: Plan, class: Class, needs: Needs, previous: Row?, first_page: Int) -> Mistake? {
  usual = usual_page(plan, needs.start, previous)
  if first_page <= usual
      or not would_clash(moved_to(top_of(usual), needs.panels), plan.book_panels) {
    return none
  }

  change = "class {class.name} would have started on page {usual}, but starts on page {first_page}"
  Mistake { line: none, message: "{change}, to keep its panels clear of the book's" }
}

// The sections keep every rule, around the plan's `book_panels`.
pub spec fn is_placed(plan: Plan, classes: [Class], sections: [Section]) -> Bool {
  follows_plan(plan, classes, sections)
    and start_promptly(plan, classes, sections)
    and are_apart(sections)
    and are_clear(plan.book_panels, [])
    and every section in sections { are_clear(section.panels, plan.book_panels) }
}

// There's one section for each class, which keeps every rule about a class.
pub spec fn follows_plan(plan: Plan, classes: [Class], sections: [Section]) -> Bool {
  sections.size == classes.size and every i in 0..sections.size {
    sections[i].shows(classes[i])
      and sections[i].flows_well(plan.grid, plan.book_panels)
      and sections[i].keeps_to_its_rows()
      and sections[i].is_in_page_order()
      and sections[i].uses_its_last_row()
      and are_moved(plan.panels_for(classes[i].name), sections[i].first_row, sections[i].panels)
  }
}

// No two classes share a row, and each lies wholly after the one before it.
pub spec fn are_apart(sections: [Section]) -> Bool {
  every i in 0..sections.size {
    every j in i + 1..sections.size { sections[i].last_row < sections[j].first_row }
  }
}

// Each class starts on the first row that it may, after the class before it.
pub spec fn start_promptly(plan: Plan, classes: [Class], sections: [Section]) -> Bool {
  sections.size == classes.size and every i in 0..sections.size {
    needs = Needs {
      size: classes[i].students.size,
      panels: plan.panels_for(classes[i].name),
      start: plan.start_for(classes[i].name),
      one_spread: needs_one_spread(plan, classes[i]),
    }

    is_first_start(plan, needs, sections.get(i - 1)?.last_row, sections[i].first_row)
  }
}

pub spec fn needs_one_spread(plan: Plan, class: Class) -> Bool {
  plan.keep_together_for(class.name)
    and fits_empty_spread(plan.grid, class.students.size, plan.panels_for(class.name))
}

// None of `panels` overlaps another of them, or any of `others`.
pub spec fn are_clear(panels: [Panel], others: [Panel]) -> Bool {
  every i in 0..panels.size {
    (every j in 0..i { not panels[j].overlaps(panels[i]) })
      and every other in others { not other.overlaps(panels[i]) }
  }
}

// Nothing is after this page, and something is on it, unless the book is empty.
pub spec fn ends_on(page: Int, panels: [Panel], sections: [Section]) -> Bool {
  (every panel in panels { panel.page <= page })
    and (every section in sections { section.last_row.page <= page })
    and (page == 0
      or (any panel in panels { panel.page == page })
      or any section in sections { section.last_row.page == page })
}

// The book is whole signatures, and one fewer wouldn't hold its pages.
pub spec fn is_least_padded(page_count: Int, used: Int, signature: Positive) -> Bool {
  page_count % signature == 0 and page_count - signature < used <= page_count
}

// This many pages can't hold the book, or can't once its `page last` panels are on the last.
pub spec fn is_too_short(plan: Plan, classes: [Class], pages: Int) -> Bool {
  pages < 1
    or runs_past(plan, classes, pages)
    or not miss(plan.last_panels_on(pages), plan.book_panels)
    or runs_past(plan.with_last_page(pages), classes, pages)
}

// Laid out by the rules, something is after this page.
pub spec fn runs_past(plan: Plan, classes: [Class], page: Int) -> Bool {
  any placement: Placement {
    is_placed(plan, classes, placement.sections)
      and last_page_of(plan.book_panels, placement.sections) > page
  }
}

fn check_no_overlap(panels: [Panel]) {
  claim succeeds == are_clear(panels, [])

  for at, panel in panels {
    if panels[..at].first_where(other => other.overlaps(panel)) is some(other) {
      message = "on page {panel.page}, this panel overlaps the one from line {other.line}"
      fail Mistake { line: panel.line, message }
    }
  }
}

// This placement is the one that `runs_past` asks for.
proof fn shows_overrun(plan: Plan, classes: [Class], placement: Placement, page: Int) {
  require is_placed(plan, classes, placement.sections)
  require last_page_of(plan.book_panels, placement.sections) > page
  claim runs_past(plan, classes, page)
}

// A class flows around its own panels and the book's, and any others are outside its rows.
proof fn nobody_is_under_a_panel(grid: Grid, book_panels: [Panel], sections: [Section]) {
  require are_apart(sections)
  require every section in sections {
    section.keeps_to_its_rows() and section.flows_well(grid, book_panels)
  }

  claim every section in sections {
    every portrait in section.portraits {
      (every panel in book_panels { not panel.covers(portrait.cell) }) and every other in sections {
        every panel in other.panels { not panel.covers(portrait.cell) }
      }
    }
  }

  // This is what the flow gives.
  prove every section in sections {
    every portrait in section.portraits {
      every panel in book_panels + section.panels { not panel.covers(portrait.cell) }
    }
  }
}
