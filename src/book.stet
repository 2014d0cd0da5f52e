// Lays out the whole book, and claims the rules that it keeps.
import ./class_order { check_classes_exist, in_book_order, overtaking }
import ./grid { Cell, Grid, Panel, Positive }
import ./overlaps { are_clear }
import ./placement {
  Placement, are_apart, ends_on, follows_plan, last_page_of, needs_one_spread,
  nobody_is_under_a_panel, start_promptly,
}
import ./plan { Plan }
import ./problems { Warning }
import ./roster { Class }
import ./section { Section }
import ./signatures { fit_signatures, is_least_padded, is_too_short }
import ./starts { on_one_spread }

// `panels` are the book's own, and each section has its class's. The body is the pages up to the
// last that has anything but `page last` panels. The padding follows it, and then any page that
// those have to themselves.
pub type Book {
  pub readonly grid: Grid,
  pub readonly panels: List<Panel>,
  pub readonly sections: List<Section>,
  pub readonly body_pages: Int,
  pub readonly padding_pages: Int,
  pub readonly page_count: Int,  // This includes the padding.
  pub readonly warnings: List<Warning>,
}
  // Everything is on one of its pages, and in order, so that a page's part can be looked up.
  claim are_apart(@sections)
  claim every section in @sections { section.keeps_to_its_rows() and section.is_in_page_order() }
  claim 0 <= @body_pages <= @body_pages + @padding_pages <= @page_count

  // Nothing is on a page of padding, or after the last page.
  claim every section in @sections { section.last_row.page <= @body_pages }
  claim every panel in @panels {
    panel.page <= @body_pages or @body_pages + @padding_pages < panel.page <= @page_count
  }

// Fails if the plan doesn't fit the roster, or if two panels of the book, or of one class, overlap.
pub fn lay_out(plan: Plan, classes: [Class], signature: Positive) -> Book {
  claim if succeeds {
    result.grid == plan.grid and result.panels == plan.with_last_page(result.page_count).book_panels
  }

  claim if succeeds {
    numbered = plan.with_last_page(result.page_count)
    follows_plan(numbered, in_book_order(plan, classes), result.sections)
      and start_promptly(numbered, in_book_order(plan, classes), result.sections)
  }

  claim if succeeds {
    ends_on(result.body_pages, plan.book_panels, result.sections)
  }

  claim if succeeds and plan.last_page_panels.is_empty() {
    is_least_padded(result.page_count, result.body_pages, signature)
  }

  // Each `page last` panel is on the last page of the last signature.
  claim if succeeds {
    result.page_count % signature == 0 and every panel in plan.last_page_panels {
      any placed in result.panels {
        placed.page == result.page_count
          and (placed.rows, placed.columns) == (panel.rows, panel.columns)
          and (placed.label, placed.line) == (panel.label, panel.line)
      }
    }
  }

  // They add a signature only if they have to. The prover can't tell that `with_last_page` returns
  // for the shorter book, which this code may never try, so `returns _` supposes that it does. That
  // leaves out a book of one signature, which has no shorter form, and a list too long to build.
  claim if succeeds and plan.with_last_page(result.page_count - signature) returns _ {
    is_too_short(plan, in_book_order(plan, classes), result.page_count - signature)
  }

  // Every page after the body is padding, unless it has a panel.
  claim if succeeds {
    every page in result.body_pages + 1..=result.page_count {
      page <= result.body_pages + result.padding_pages
        or any panel in result.panels { panel.page == page }
    }
  }

  // No cell is under two panels. Those of different classes are in different rows.
  claim if succeeds {
    are_clear(result.panels, [])
      and every section in result.sections { are_clear(section.panels, result.panels) }
  }

  // Nobody is under any panel in the book, whoever's it is.
  claim if succeeds {
    every section in result.sections {
      every portrait in section.portraits {
        (every panel in result.panels { not panel.covers(portrait.cell) })
          and every other in result.sections {
            every panel in other.panels { not panel.covers(portrait.cell) }
          }
      }
    }
  }

  // Whatever a class has is in a later row than anything of a class before it.
  claim if succeeds {
    every i in 0..result.sections.size {
      every j in i + 1..result.sections.size {
        every a: Cell, b: Cell {
          if result.sections[i].holds(a) and result.sections[j].holds(b) {
            (a.page, a.row) < (b.page, b.row)
          }
        }
      }
    }
  }

  // A class that's kept together is on one spread, unless it can't fit on an empty one.
  claim if succeeds {
    every i, class in in_book_order(plan, classes) {
      if needs_one_spread(plan, class) {
        on_one_spread(result.sections[i].panels, result.sections[i].cells())
      }
    }
  }

  check_classes_exist(plan, classes)

  ordered = in_book_order(plan, classes)
  (placement, page_count) = fit_signatures(plan, ordered, signature)
  Placement { sections, warnings: start_warnings } = take placement
  var warnings = start_warnings
  if overtaking(plan, classes, ordered) is some(warning) { warnings.push(warning) }

  panels = plan.with_last_page(page_count).book_panels
  proof nobody_is_under_a_panel(plan.grid, panels, sections)

  // A last page that's neither body nor padding has to have a panel. Any one `page last` panel
  // shows that it does, so the prover is given the first.
  prove if plan.last_page_panels.first() is some(panel) { panels.has(panel.on_page(page_count)) }

  body_pages = last_page_of(plan.book_panels, sections)
  has_own_last_page = body_pages < page_count and not plan.last_page_panels.is_empty()
  padding_pages = page_count - body_pages - if has_own_last_page { 1 } else { 0 }
  Book { grid: plan.grid, panels, sections, body_pages, padding_pages, page_count, warnings }
}
