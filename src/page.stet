// One page of a finished book, as the outputs show it.
import ./book { Book }
import ./grid { Panel, Positive }
import ./section { Portrait }

// `class_name` is none for a panel of the book.
pub data PagePanel { panel: Panel, class_name: Text? }

pub data Page {
  number: Positive,
  is_padding: Bool,
  class_name: Text? = none,
  panels: List<PagePanel> = [],
  portraits: List<Portrait> = [],  // In reading order.
}

pub fn Page.is_blank(self) -> Bool { @panels.is_empty() and @portraits.is_empty() }

pub fn page_of(book: Book, number: Positive) -> Page {
  var page = Page { number, is_padding: number > book.last_used_page }
  for panel in book.panels {
    if panel.page == number { page.panels.push(PagePanel { panel, class_name: none }) }
  }

  at = book.sections.partition_point(section => section.last_page < number)
  if book.sections.get(at) is some(section) and section.first_page <= number {
    page.class_name = section.class_name
    for panel in section.panels {
      if panel.page != number { continue }
      label = panel.label.replace(`{class}`, section.class_name)
      page.panels.push(PagePanel {
        panel: Panel { ..panel, label },
        class_name: section.class_name,
      })
    }

    from = section.portraits.partition_point(portrait => portrait.cell.page < number)
    to = section.portraits.partition_point(portrait => portrait.cell.page <= number)
    page.portraits = copy section.portraits[from..to]
  }

  page
}
