// One page of a finished book, as the outputs show it.
import ./book { Book }
import ./grid { Panel, Positive }
import ./lemmas
import ./section { Portrait, Section }

// `class_name` is none for a panel of the book.
pub data PagePanel { panel: Panel, class_name: Text? }

// The label as it's printed.
pub fn PagePanel.label(self) -> Text {
  name = @class_name else return @panel.label
  @panel.label.replace(`{class}`, name)
}

pub data Page {
  number: Positive,
  is_padding: Bool,
  class_name: Text? = none,
  panels: List<PagePanel> = [],
  portraits: List<Portrait> = [],  // In reading order.
}

pub fn Page.is_blank(self) -> Bool { @panels.is_empty() and @portraits.is_empty() }

pub spec data PagePortrait { portrait: Portrait, class_name: Text? }

pub spec fn section_portraits(section: Section) -> [PagePortrait] {
  section.portraits.map(portrait => PagePortrait { portrait, class_name: section.class_name })
}

pub spec fn section_panels(section: Section) -> [PagePanel] {
  section.panels.map(panel => PagePanel { panel, class_name: section.class_name })
}

pub spec fn book_panels(book: Book) -> [PagePanel] {
  book.panels.map(panel => PagePanel { panel, class_name: none })
}

pub spec fn all_portraits(book: Book) -> [PagePortrait] {
  book.sections.flat_map(section => section_portraits(section))
}

pub spec fn all_panels(book: Book) -> [PagePanel] {
  book_panels(book) + book.sections.flat_map(section => section_panels(section))
}

pub spec fn portraits_on(book: Book, number: Int) -> [PagePortrait] {
  all_portraits(book).filter(placed => placed.portrait.cell.page == number)
}

pub spec fn panels_on(book: Book, number: Int) -> [PagePanel] {
  all_panels(book).filter(placed => placed.panel.page == number)
}

// It has all that the book puts on the page with its number, and nothing else.
pub spec fn Page.is_from(self, book: Book) -> Bool {
  @is_padding == (@number > book.last_used_page)
    and @panels == panels_on(book, @number)
    and @portraits.map(portrait => PagePortrait { portrait, class_name: @class_name })
      == portraits_on(book, @number)
}

// Between them, the book's pages have each of its portraits and panels exactly once.
pub proof fn pages_have_everything_once(book: Book) {
  spec numbers = range_list(1, book.page_count + 1)
  claim is_permutation(numbers.flat_map(number => portraits_on(book, number)), all_portraits(book))
  claim is_permutation(numbers.flat_map(number => panels_on(book, number)), all_panels(book))

  lemmas.groups_are_permutation(
    all_portraits(book),
    placed => placed.portrait.cell.page,
    number => portraits_on(book, number),
    book.page_count,
  )
  lemmas.groups_are_permutation(
    all_panels(book),
    placed => placed.panel.page,
    number => panels_on(book, number),
    book.page_count,
  )
}

pub fn page_of(book: Book, number: Positive) -> Page {
  claim result.number == number and result.is_from(book)

  var page = Page { number, is_padding: number > book.last_used_page }
  page.panels = panels_of(book.panels, none, number)

  at = book.sections.partition_point(section => section.last_row.page < number)
  proof only_one_section_reaches(book, number, at)
  if book.sections.get(at) is some(section) and section.first_row.page <= number {
    page.class_name = section.class_name
    page.panels.append(panels_of(section.panels, section.class_name, number))
    page.portraits = portraits_of(section, number)
  }

  page
}

fn panels_of(panels: [Panel], class_name: Text?, number: Int) -> List<PagePanel> {
  claim result == panels
    .map(panel => PagePanel { panel, class_name })
    .filter(placed => placed.panel.page == number)

  panels.filter(panel => panel.page == number).map(panel => PagePanel { panel, class_name })
}

fn portraits_of(section: Section, number: Int) -> List<Portrait> {
  proved require section.is_in_page_order()
  claim result.map(portrait => PagePortrait { portrait, class_name: section.class_name })
    == section_portraits(section).filter(placed => placed.portrait.cell.page == number)

  from = section.portraits.partition_point(portrait => portrait.cell.page < number)
  to = section.portraits.partition_point(portrait => portrait.cell.page <= number)
  copy section.portraits[from..to]
}

// A page has nothing of any section but the first one that doesn't end before it.
proof fn only_one_section_reaches(book: Book, number: Int, at: Int) {
  require 0 <= at <= book.sections.size
  require every i in 0..book.sections.size { (book.sections[i].last_row.page < number) == (i < at) }

  spec own_panels = book_panels(book).filter(placed => placed.panel.page == number)
  claim if book.sections.get(at) is some(section) and section.first_row.page <= number {
    portraits_on(book, number)
        == section_portraits(section).filter(placed => placed.portrait.cell.page == number)
      and panels_on(book, number)
        == own_panels + section_panels(section).filter(placed => placed.panel.page == number)
  } else {
    portraits_on(book, number).size == 0 and panels_on(book, number) == own_panels
  }

  owner = if book.sections.get(at) is some(section) and section.first_row.page <= number {
    at
  } else {
    -1
  }

  lemmas.filter_one_piece(
    book.sections,
    section => section_portraits(section),
    placed => placed.portrait.cell.page == number,
    owner,
  )
  lemmas.filter_one_piece(
    book.sections,
    section => section_panels(section),
    placed => placed.panel.page == number,
    owner,
  )
}
