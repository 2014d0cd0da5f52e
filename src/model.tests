// A slow, plain layout, written from README.md and NOTES.md. It shares no code with the program.
import ./samples { ClassName, Pupil, Sample, within }

pub data Block { page: Int, rows: (Int, Int), columns: (Int, Int), class: Text, label: Text }
pub data Seat { page: Int, row: Int, column: Int, id: Int, pupil: Pupil }

pub data Layout {
  blocks: List<Block> = [],
  seats: List<Seat> = [],
  class_pages: Map<Int, ClassName> = Map(),
  lone: List<ClassName> = [],
  late: List<(ClassName, Int, Int)> = [],  // Where each would have started, and where it does.
}

// One row of one page, and how many portraits it gets.
data Row { page: Int, number: Int, free_columns: List<Int>, portraits: Int }

// Returns none if the plan has to be refused.
pub fn layout_of(sample: Sample) -> Layout? {
  var layout = Layout {}
  layout.add_blocks(sample, :book, "", 1)
  book_blocks = copy layout.blocks

  var next_page = 1
  for class in class_order(sample) {
    if not sample.pupils.any(pupil => pupil.class == class) { return none }
    var first_page = next_page
    while not may_start_on(sample, class, book_blocks, first_page) { first_page += 1 }
    usual_page = first_page
    while not may_start_on(sample, class, book_blocks, first_page)
        or lands_on_book(sample, class, book_blocks, first_page) {
      first_page += 1
    }

    if first_page > usual_page { layout.late.push((class, usual_page, first_page)) }
    layout.add_class_blocks(sample, class, first_page)
    layout.seat_class(sample, class, first_page)

    pages = layout.seats.map(seat => seat.page)
      + layout.blocks[book_blocks.size..].map(block => block.page)
    next_page = (pages.max() else panic("the class has a pupil")) + 1
    for page in first_page..next_page { layout.class_pages[page] = class }
  }

  for block in layout.blocks {
    for row in 1..=sample.rows {
      for column in 1..=sample.columns {
        if layout.blocks.count(other => other.hides(block.page, row, column)) > 1 { return none }
      }
    }
  }

  layout
}

// Takes the sample's panels one at a time, and leaves out each that would have the plan refused.
pub fn accepted_part(sample: Sample) -> Sample {
  var part = Sample { ..sample, rectangles: [] }
  for rectangle in sample.rectangles {
    part.rectangles.push(rectangle)
    if layout_of(part) is none { _ = part.rectangles.pop() }
  }

  part
}

pub fn Layout.last_used_page(self) -> Int {
  (@seats.map(seat => seat.page) + @blocks.map(block => block.page)).max() else 0
}

pub fn Layout.page_count(self, signature: Int) -> Int {
  var count = 0
  while count < @last_used_page() { count += signature }
  count
}

fn Block.hides(self, page: Int, row: Int, column: Int) -> Bool {
  @page == page and @rows.0 <= row <= @rows.1 and @columns.0 <= column <= @columns.1
}

fn class_order(sample: Sample) -> List<ClassName> {
  var order = List<ClassName>()
  for rectangle in sample.rectangles {
    if rectangle.owner is :class(class) { _ = order.push_unique(class) }
  }

  for (class, _) in sample.own_starts() { _ = order.push_unique(class) }
  for pupil in sample.pupils { _ = order.push_unique(pupil.class) }
  order
}

fn rows_of(sample: Sample, blocks: [Block], page: Int) -> List<Row> {
  columns = List.filled_by(sample.columns, at => at + 1)
  List.filled_by(sample.rows, at => Row {
    page,
    number: at + 1,
    free_columns: columns.filter(column => not blocks.any(b => b.hides(page, at + 1, column))),
    portraits: 0,
  })
}

fn may_start_on(sample: Sample, class: ClassName, book_blocks: [Block], page: Int) -> Bool {
  on_spread = sample.class_starts_on_spread.get(class) else sample.starts_on_spread
  if on_spread and page % 2 == 1 { return false }
  rows_of(sample, book_blocks, page).any(row => not row.free_columns.is_empty())
}

fn lands_on_book(sample: Sample, class: ClassName, book_blocks: [Block], first_page: Int) -> Bool {
  var trial = Layout {}
  trial.add_class_blocks(sample, class, first_page)
  for block in trial.blocks {
    for row in block.rows.0..=block.rows.1 {
      for column in block.columns.0..=block.columns.1 {
        if book_blocks.any(other => other.hides(block.page, row, column)) { return true }
      }
    }
  }

  false
}

fn Layout.add_class_blocks(edit self, sample: Sample, class: ClassName, first_page: Int) {
  @add_blocks(sample, :every_class, class.name, first_page)
  @add_blocks(sample, :class(class), class.name, first_page)
}

fn Layout.add_blocks(edit self, sample: Sample, owner: samples.Owner, class: Str, first_page: Int) {
  for at, rectangle in sample.rectangles {
    if rectangle.owner != owner { continue }
    @blocks.push(Block {
      page: first_page + rectangle.page - 1,
      rows: within(rectangle.rows, sample.rows),
      columns: within(rectangle.columns, sample.columns),
      class,
      label: "No. {at} {class}".trim(),
    })
  }
}

fn Layout.seat_class(edit self, sample: Sample, class: ClassName, first_page: Int) {
  var ids = List
    .filled_by(sample.pupils.size, id => id)
    .filter(id => sample.pupils[id].class == class)
    .sorted_by(id => (Int(sample.pupils[id].surname), Int(sample.pupils[id].given_name), id))

  var rows = List<Row>(), waiting = ids.size, page = first_page
  while waiting > 0 or @blocks.any(block => block.class == class.name and block.page >= page) {
    for row in rows_of(sample, @blocks, page) {
      portraits = min(waiting, row.free_columns.size)
      rows.push(Row { ..row, portraits })
      waiting -= portraits
    }

    page += 1
  }

  if not give_company(edit rows) { @lone.push(class) }
  for row in rows {
    for column in row.free_columns[..row.portraits] {
      id = ids.remove(0)
      @seats.push(Seat { page: row.page, row: row.number, column, id, pupil: sample.pupils[id] })
    }
  }
}

// Returns false if the last portrait has to stay alone. `rows` has all the pages that the class
// keeps.
fn give_company(edit rows: List<Row>) -> Bool {
  last = rows.find_last_where(row => row.portraits > 0) else panic("the class has a pupil")
  if rows[last].portraits > 1 { return true }

  giver = rows[..last].find_last_where(row => row.portraits >= 3)
    else rows[..last].find_last_where(row => row.portraits == 2)
    else rows[..last].find_last_where(row => row.portraits == 1)
    else return false
  rows_down = rows[last..].find_where(row => row.free_columns.size >= 2) else return false
  rows[giver].portraits -= 1
  rows[last].portraits = 0
  rows[last + rows_down].portraits = 2
  true
}
