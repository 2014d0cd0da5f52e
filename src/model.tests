// A slow, plain layout, written from README.md and NOTES.md. It shares no code with the program.
import ./samples { ClassName, Pupil, Sample, within }

pub data Block {
  page: Int,
  rows: (Int, Int),
  columns: (Int, Int),
  class: Text,
  label: Text,
  position: Int,  // Among the plan's panels.
  is_page_last: Bool,
}

pub data Seat { page: Int, row: Int, column: Int, id: Int, pupil: Pupil }

pub data Layout {
  blocks: List<Block> = [],
  seats: List<Seat> = [],
  class_pages: List<(Int, ClassName)> = [],
  // The page and row where each class ends, if the next is below it.
  partings: List<(Int, Int)> = [],
  lone: List<ClassName> = [],
  warnings: List<Warning> = [],
}

// A late class has the page where it would have started, and the one where it does.
pub type Warning =
  | late(ClassName, Int, Int)
  | not_together(ClassName)
  | overtakes(named: ClassName, unnamed: ClassName)

// One row of one page, and how many portraits it gets.
data Row { page: Int, number: Int, free_columns: List<Int>, portraits: Int }

// Returns none if the plan has to be refused.
pub fn layout_of(sample: Sample) -> Layout? {
  without = try layout_around(sample, [])
  var page_count = without.page_count(sample.signature)
  loop {
    var last = Layout {}
    last.add_blocks(sample, :last_page, "", (page_count, 1))
    if last.has_overlap(sample) { return none }
    if layout_around(sample, last.blocks) is some(layout)
        and layout.last_used_page() <= page_count {
      return layout
    }

    page_count += sample.signature
  }
}

// Lays the book out with its `page last` panels as these blocks. Returns none if it can't.
fn layout_around(sample: Sample, last_blocks: [Block]) -> Layout? {
  var layout = Layout { blocks: last_blocks }
  layout.add_blocks(sample, :book, "", (1, 1))
  layout.blocks.sort_by(block => block.position)
  book_blocks = copy layout.blocks

  var end: (Int, Int) = (0, sample.rows)
  for class in class_order(sample) {
    if not sample.pupils.any(pupil => pupil.class == class) { return none }
    together = sample.keeps_together(class) and trial_of(sample, class, [], (2, 1)).spreads() == 1
    if sample.keeps_together(class) and not together { layout.warnings.push(:not_together(class)) }

    var start = row_after(sample, end)
    while not works(sample, class, book_blocks, start)
        or (together and trial_of(sample, class, book_blocks, start).spreads() > 1) {
      start = row_after(sample, start)
    }

    var usual_page = end.0 + 1
    while not may_start_on(sample, class, book_blocks, usual_page) { usual_page += 1 }
    if start.0 > usual_page
        and trial_of(sample, class, book_blocks, (usual_page, 1)).lands_on(book_blocks) {
      layout.warnings.push(:late(class, usual_page, start.0))
    }

    if start.0 == end.0 { layout.partings.push(end) }
    own = trial_of(sample, class, book_blocks, start)
    layout.blocks.extend(own.blocks)
    layout.seats.extend(own.seats)
    layout.lone.extend(own.lone)

    rows = own.seats.map(seat => (seat.page, seat.row))
      + own.blocks.map(block => (block.page, block.rows.1))
    end = rows.max() else panic("the class has a pupil")
    for page in start.0..=end.0 { layout.class_pages.push((page, class)) }
  }

  if overtaking_in(sample) is some(warning) { layout.warnings.push(warning) }
  if layout.has_overlap(sample) { none } else { layout }
}

fn Layout.has_overlap(self, sample: Sample) -> Bool {
  for block in @blocks {
    for row in 1..=sample.rows {
      for column in 1..=sample.columns {
        if @blocks.count(other => other.hides(block.page, row, column)) > 1 { return true }
      }
    }
  }

  false
}

// Takes the sample's panels one at a time, and leaves out each that would have the plan refused.
pub fn accepted_part(sample: Sample) -> Sample {
  var part = Sample { ..sample, rectangles: [] }
  for rectangle in sample.rectangles {
    part.rectangles.push(rectangle)
    if layout_of(part) is none { _ = part.rectangles.pop() }
  }

  part
}

pub fn Layout.last_used_page(self) -> Int {
  (@seats.map(seat => seat.page) + @blocks.map(block => block.page)).max() else 0
}

// The page is empty, and all that comes after it is `page last` panels.
pub fn Layout.is_padding(self, page: Int) -> Bool {
  @seats.all(seat => seat.page < page)
    and @blocks.all(block => block.page < page or (block.page > page and block.is_page_last))
}

pub fn Layout.classes_on(self, page: Int) -> List<Text> {
  @class_pages.filter(pair => pair.0 == page).map(pair => "{pair.1.name}")
}

pub fn Layout.page_count(self, signature: Int) -> Int {
  var count = 0
  while count < @last_used_page() { count += signature }
  count
}

fn Block.hides(self, page: Int, row: Int, column: Int) -> Bool {
  @page == page and @rows.0 <= row <= @rows.1 and @columns.0 <= column <= @columns.1
}

fn named_classes(sample: Sample) -> List<ClassName> {
  var order = List<ClassName>()
  for rectangle in sample.rectangles {
    if rectangle.owner is :class(class) { _ = order.push_unique(class) }
  }

  for (class, _) in sample.own_settings() { _ = order.push_unique(class) }
  order
}

fn class_order(sample: Sample) -> List<ClassName> {
  var order = named_classes(sample)
  for pupil in sample.pupils { _ = order.push_unique(pupil.class) }
  order
}

fn overtaking_in(sample: Sample) -> Warning? {
  named = named_classes(sample)
  unnamed = class_order(sample).filter(class => not named.has(class))
  for class in named {
    for pupil in sample.pupils {
      if pupil.class == class { break }
      if unnamed.has(pupil.class) { return :overtakes(class, unnamed[0]) }
    }
  }

  none
}

fn rows_of(sample: Sample, blocks: [Block], page: Int) -> List<Row> {
  columns = List.filled_by(sample.columns, at => at + 1)
  List.filled_by(sample.rows, at => Row {
    page,
    number: at + 1,
    free_columns: columns.filter(column => not blocks.any(b => b.hides(page, at + 1, column))),
    portraits: 0,
  })
}

fn may_start_on(sample: Sample, class: ClassName, book_blocks: [Block], page: Int) -> Bool {
  if sample.start_of(class) is :spread and page % 2 == 1 { return false }
  rows_of(sample, book_blocks, page).any(row => not row.free_columns.is_empty())
}

fn row_after(sample: Sample, place: (Int, Int)) -> (Int, Int) {
  (page, row) = place
  if row == sample.rows { (page + 1, 1) } else { (page, row + 1) }
}

fn works(sample: Sample, class: ClassName, book_blocks: [Block], start: (Int, Int)) -> Bool {
  (page, row) = start
  trial = trial_of(sample, class, book_blocks, start)
  if trial.lands_on(book_blocks) { return false }
  if row == 1 { return may_start_on(sample, class, book_blocks, page) }

  sample.start_of(class) is :row
    and trial.blocks.all(block => block.rows.1 <= sample.rows)
    and trial.seats.count(seat => seat.page == page) >= min(2, trial.seats.size)
    and (trial.lone.is_empty() or trial.seats.size == 1)
}

// Returns just the class, laid out from this page and row.
fn trial_of(sample: Sample, class: ClassName, book_blocks: [Block], start: (Int, Int)) -> Layout {
  var trial = Layout {}
  trial.add_blocks(sample, :every_class, class.name, start)
  trial.add_blocks(sample, :class(class), class.name, start)
  trial.seat_class(sample, class, book_blocks, start)
  trial
}

// Returns how many spreads have something on them.
fn Layout.spreads(self) -> Int {
  pages = @seats.map(seat => seat.page) + @blocks.map(block => block.page)
  Set.of(pages.map(page => page - page % 2)).size
}

fn Layout.lands_on(self, book_blocks: [Block]) -> Bool {
  for block in @blocks {
    for row in block.rows.0..=block.rows.1 {
      for column in block.columns.0..=block.columns.1 {
        if book_blocks.any(other => other.hides(block.page, row, column)) { return true }
      }
    }
  }

  false
}

fn Layout.add_blocks(
  edit self,
  sample: Sample,
  owner: samples.Owner,
  class: Str,
  start: (Int, Int),
) {
  for at, rectangle in sample.rectangles {
    if rectangle.owner != owner { continue }
    (top, bottom) = within(rectangle.rows, sample.rows)
    @blocks.push(Block {
      page: if owner is :last_page { start.0 } else { start.0 + rectangle.page - 1 },
      rows: if rectangle.page == 1 {
        (start.1 + top - 1, start.1 + bottom - 1)
      } else {
        (top, bottom)
      },
      columns: within(rectangle.columns, sample.columns),
      class,
      label: "No. {at} {class}".trim(),
      position: at,
      is_page_last: owner is :last_page,
    })
  }
}

fn Layout.seat_class(
  edit self,
  sample: Sample,
  class: ClassName,
  book_blocks: [Block],
  start: (Int, Int),
) {
  var ids = List
    .filled_by(sample.pupils.size, id => id)
    .filter(id => sample.pupils[id].class == class)
    .sorted_by(id => (Int(sample.pupils[id].surname), Int(sample.pupils[id].given_name), id))

  var rows = List<Row>(), waiting = ids.size, page = start.0
  while waiting > 0 or @blocks.any(block => block.page >= page) {
    for row in rows_of(sample, book_blocks + @blocks, page) {
      if (page, row.number) < start { continue }
      portraits = min(waiting, row.free_columns.size)
      rows.push(Row { ..row, portraits })
      waiting -= portraits
    }

    page += 1
  }

  if not give_company(edit rows) { @lone.push(class) }
  for row in rows {
    for column in row.free_columns[..row.portraits] {
      id = ids.remove(0)
      @seats.push(Seat { page: row.page, row: row.number, column, id, pupil: sample.pupils[id] })
    }
  }
}

// Returns false if the last portrait has to stay alone. `rows` has all the pages that the class
// keeps.
fn give_company(edit rows: List<Row>) -> Bool {
  last = rows.find_last_where(row => row.portraits > 0) else panic("the class has a pupil")
  if rows[last].portraits > 1 { return true }

  giver = rows[..last].find_last_where(row => row.portraits >= 3)
    else rows[..last].find_last_where(row => row.portraits == 2)
    else rows[..last].find_last_where(row => row.portraits == 1)
    else return false
  rows_down = rows[last..].find_where(row => row.free_columns.size >= 2) else return false
  rows[giver].portraits -= 1
  rows[last].portraits = 0
  rows[last + rows_down].portraits = 2
  true
}
