// Finds the fewest whole signatures that hold the classes and the book's panels.
import ./grid { Positive }
import ./overlaps { overlap_none_of, would_clash }
import ./placement { Placement, is_placed, last_page_of, place_classes }
import ./plan { Plan }
import ./roster { Class }

// The book is whole signatures, and one fewer wouldn't hold its pages.
pub spec fn is_least_padded(page_count: Int, used: Int, signature: Positive) -> Bool {
  page_count % signature == 0 and page_count - signature < used <= page_count
}

// This many pages can't hold the book, or can't once its `page last` panels are on the last.
pub spec fn is_too_short(plan: Plan, classes: [Class], pages: Int) -> Bool {
  pages < 1
    or runs_past(plan, classes, pages)
    or not overlap_none_of(plan.last_panels_on(pages), plan.book_panels)
    or runs_past(plan.with_last_page(pages), classes, pages)
}

// Laid out by the rules, something is after this page.
pub spec fn runs_past(plan: Plan, classes: [Class], page: Int) -> Bool {
  any placement: Placement {
    is_placed(plan, classes, placement.sections)
      and last_page_of(plan.book_panels, placement.sections) > page
  }
}

// Places the classes, and returns the book's length too. That's what it would be without its
// `page last` panels, if everything fits around them. Otherwise it grows a signature at a time.
pub fn fit_signatures(plan: Plan, ordered: [Class], signature: Positive) -> (Placement, Int) {
  claim if succeeds {
    (placement, pages) = result
    used = last_page_of(plan.book_panels, placement.sections)
    pages % signature == 0
      and used <= pages
      and if plan.last_page_panels.is_empty() {
        pages - signature < used and is_placed(plan, ordered, placement.sections)
      } else {
        pages >= 1 and is_placed(plan.with_last_page(pages), ordered, placement.sections)
      }
  }

  claim if succeeds { is_too_short(plan, ordered, result.1 - signature) }

  without = place_classes(plan, ordered)
  var page_count = last_page_of(plan.book_panels, without.sections).round_up(signature)
  if plan.last_page_panels.is_empty() { return (without, page_count) }

  // Even a book with nothing else needs a page for them.
  page_count = max(page_count, signature)
  loop {
    invariant page_count % signature == 0 and is_too_short(plan, ordered, page_count - signature)

    if not would_clash(plan.last_panels_on(page_count), plan.book_panels) {
      numbered = plan.with_last_page(page_count)
      placement = place_classes(numbered, ordered)
      if last_page_of(plan.book_panels, placement.sections) <= page_count {
        return (placement, page_count)
      }

      proof shows_overrun(numbered, ordered, placement, page_count)
    }

    page_count += signature
  }
}

// This placement is the one that `runs_past` asks for.
proof fn shows_overrun(plan: Plan, classes: [Class], placement: Placement, page: Int) {
  require is_placed(plan, classes, placement.sections)
  require last_page_of(plan.book_panels, placement.sections) > page
  claim runs_past(plan, classes, page)
}
