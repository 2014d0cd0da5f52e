// One page of a finished book, as the outputs show it.
import ./book { Book }
import ./grid { Panel, Positive, Row }
import ./lemmas
import ./section { Portrait, Section }

pub type Content = panel(Panel) | portrait(Portrait)

// Something on a page. `class_name` is none for a panel of the book.
pub data Item { content: Content, class_name: Text? }

// A panel's label as it's printed.
pub fn label_of(panel: Panel, class_name: Text?) -> Text {
  name = class_name else return panel.label
  panel.label.replace(`{class}`, name)
}

// A class that's on a page, or runs past it.
pub data PageClass { name: Text, last_row: Row }

pub data Page {
  number: Positive,
  is_padding: Bool,
  classes: List<PageClass>,
  items: List<Item>,  // The book's panels, and then each class's panels and portraits in turn.
}

pub fn Page.is_blank(self) -> Bool { @items.is_empty() }

pub spec fn Item.page(self) -> Int {
  match @content {
    :panel(panel) => panel.page
    :portrait(portrait) => portrait.cell.page
  }
}

pub spec fn panel_items(panels: [Panel], class_name: Text?) -> [Item] {
  panels.map(panel => Item { content: :panel(panel), class_name })
}

pub spec fn portrait_items(section: Section) -> [Item] {
  section.portraits.map(portrait => Item {
    content: :portrait(portrait),
    class_name: section.class_name,
  })
}

pub spec fn section_items(section: Section) -> [Item] {
  panel_items(section.panels, section.class_name) + portrait_items(section)
}

pub spec fn all_items(book_panels: [Panel], sections: [Section]) -> [Item] {
  panel_items(book_panels, none) + sections.flat_map(section => section_items(section))
}

pub spec fn on_page(items: [Item], number: Int) -> [Item] {
  items.filter(item => item.page() == number)
}

// It has all that the book puts on the page with its number, and nothing else.
pub spec fn Page.is_from(self, book: Book) -> Bool {
  @is_padding == (book.body_pages < @number <= book.body_pages + book.padding_pages)
    and @items == on_page(all_items(book.panels, book.sections), @number)
}

// Between them, the book's pages have each of its portraits and panels exactly once.
pub proof fn pages_have_everything_once(book: Book) {
  spec items = all_items(book.panels, book.sections)
  claim is_permutation(
    range_list(1, book.page_count + 1).flat_map(number => on_page(items, number)),
    items,
  )

  lemmas.groups_are_permutation(
    items,
    item => item.page(),
    number => on_page(items, number),
    book.page_count,
  )
}

pub fn page_of(book: Book, number: Positive) -> Page {
  claim result.number == number and result.is_from(book)

  from = book.sections.partition_point(section => section.last_row.page < number)
  to = book.sections.partition_point(section => section.first_row.page <= number)
  sections = book.sections[from..to]
  proof others_miss_the_page(book, number, from, to)

  var items = panels_on(book.panels, none, number)
  for at, section in sections {
    invariant items == on_page(all_items(book.panels, sections[..at]), number)

    items.append(panels_on(section.panels, section.class_name, number))
    items.append(portraits_on(section, number))
  }

  classes =
    sections.map(section => PageClass { name: section.class_name, last_row: section.last_row })
  is_padding = book.body_pages < number <= book.body_pages + book.padding_pages
  Page { number, is_padding, classes, items }
}

fn panels_on(panels: [Panel], class_name: Text?, number: Int) -> List<Item> {
  claim result == on_page(panel_items(panels, class_name), number)

  panels
    .filter(panel => panel.page == number)
    .map(panel => Item { content: :panel(panel), class_name })
}

fn portraits_on(section: Section, number: Int) -> List<Item> {
  proved require section.is_in_page_order()
  claim result == on_page(portrait_items(section), number)

  from = section.portraits.partition_point(portrait => portrait.cell.page < number)
  to = section.portraits.partition_point(portrait => portrait.cell.page <= number)
  section.portraits[from..to].map(portrait => Item {
    content: :portrait(portrait),
    class_name: section.class_name,
  })
}

// A page has nothing of a section that ends before it or starts after it.
proof fn others_miss_the_page(book: Book, number: Int, from: Int, to: Int) {
  require 0 <= from <= to <= book.sections.size
  require every i in 0..from { book.sections[i].last_row.page < number }
  require every i in to..book.sections.size { book.sections[i].first_row.page > number }
  claim on_page(all_items(book.panels, book.sections), number)
    == on_page(all_items(book.panels, book.sections[from..to]), number)

  lemmas.filter_some_pieces(
    book.sections,
    section => section_items(section),
    item => item.page() == number,
    from,
    to,
  )
}
