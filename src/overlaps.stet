// Finds panels that would land on the same cell.
import ./grid { Panel }
import ./problems { Mistake }

// None of `panels` overlaps any of `others`.
pub spec fn overlap_none_of(panels: [Panel], others: [Panel]) -> Bool {
  every panel in panels {
    every other in others { not other.overlaps(panel) }
  }
}

// None of `panels` overlaps another of them, or any of `others`.
pub spec fn are_clear(panels: [Panel], others: [Panel]) -> Bool {
  every i in 0..panels.size {
    (every j in 0..i { not panels[j].overlaps(panels[i]) })
      and every other in others { not other.overlaps(panels[i]) }
  }
}

pub fn would_clash(panels: [Panel], book_panels: [Panel]) -> Bool {
  claim result == not overlap_none_of(panels, book_panels)

  panels.any(panel => book_panels.any(other => other.overlaps(panel)))
}

pub fn check_no_overlap(panels: [Panel]) {
  claim succeeds == are_clear(panels, [])

  for at, panel in panels {
    if panels[..at].first_where(other => other.overlaps(panel)) is some(other) {
      message = "on page {panel.page}, this panel overlaps the one from line {other.line}"
      fail Mistake { line: panel.line, message }
    }
  }
}
