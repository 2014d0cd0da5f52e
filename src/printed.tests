// Compares all that the command prints with the plain model's layout, for generated files.
import server/scenarios { CommandResult }
import ./command { run_sample }
import ./model { Block, Layout, accepted_part, layout_of }
import ./samples { Crowd, Ending, Ends, Pupil, Rectangle, Sample }

fn listing_of(layout: Layout, sample: Sample) -> Text {
  var text = "page,side,kind,row,column,class,surname,given_name,id,last_row,last_column,label\n"
  for page in 1..=layout.page_count(sample.signature) {
    var rows = List<Text>()
    for owner in [""] + layout.classes_on(page) {
      for block in layout.blocks.filter(block => block.page == page and block.class == owner) {
        ((top, bottom), (left, right)) = (block.rows, block.columns)
        rows.push("panel,{top},{left},{block.class},,,,{bottom},{right},{block.label}")
      }

      for seat in layout.seats.filter(
        seat => seat.page == page and seat.pupil.class.name == owner
      ) {
        who = "{owner},{seat.pupil.surname.text},{seat.pupil.given_name.text}"
        rows.push("portrait,{seat.row},{seat.column},{who},{seat.id},,,")
      }
    }

    if rows.is_empty() {
      rows.push(if layout.is_padding(page) { "padding,,,,,,,,," } else { "blank,,,,,,,,," })
    }

    for row in rows { text.add("{page},{["left", "right"][page % 2]},{row}\n") }
  }

  text
}

fn messages_of(layout: Layout, sample: Sample) -> Text {
  count = layout.page_count(sample.signature)
  used = List.filled_by(count, at => at + 1).count(page => not layout.is_padding(page))
  portraits = sample.pupils.size.with_noun("portrait", "portraits")
  padding = (count - used).with_noun("blank page", "blank pages")
  signatures = (count / sample.signature).with_noun("signature", "signatures")
  var text = ""
  for warning in layout.warnings {
    text.add("portrait-flow: warning: plan.txt: class ")
    match warning {
      :late(class, usual, first) => {
        text.add("{class.name} would have started on page {usual}, ")
        text.add("but starts on page {first}, to keep its panels clear of the book's\n")
      }
      :not_together(class) => text.add(
        "{class.name} can't be kept together, since it doesn't fit even on an empty spread\n"
      )
      :overtakes(named, unnamed) => {
        text.add("{named.name} comes before class {unnamed.name}, which the plan doesn't name. ")
        text.add("Naming every class in the plan sets their order\n")
      }
    }
  }

  text.add("portrait-flow: {portraits} in {used.with_noun("page", "pages")}, ")
  text.add("plus {padding} to make {signatures} of {sample.signature}\n")
  for class in layout.lone {
    text.add("portrait-flow: class {class.name} has to end with a lone portrait, since ")
    text.add(
      if sample.pupils.count(pupil => pupil.class == class) == 1 {
        "it has only one student\n"
      } else {
        "neither its last row nor any below it on that page has two free cells, and it keeps no later page with such a row\n"
      }
    )
  }

  text
}

// The inside of a page, as a list of characters for each line. A cell is 12 wide and 2 high, and
// there's a gap of 1 between cells.
type Canvas { lines: List<List<Char>>, ruled: Set<Int> = Set() }

fn Canvas.write(edit self, line: Int, from: Int, text: Str) {
  for at, c in text.char_list() { @lines[line][from + at] = c }
}

fn Canvas.write_cell(edit self, row: Int, column: Int, upper: Str, lower: Str) {
  @write(3 * (row - 1), 13 * (column - 1), upper)
  @write(3 * (row - 1) + 1, 13 * (column - 1), lower)
}

fn Canvas.paint(edit self, block: Block) {
  (top, bottom) = (3 * (block.rows.0 - 1), 3 * block.rows.1 - 2)
  (left, width) = (13 * (block.columns.0 - 1), 13 * (block.columns.1 - block.columns.0) + 12)
  for line in top..=bottom { @write(line, left, "░".repeat(width)) }
  label = " {block.label} "
  @write((top + bottom) / 2, left + (width - label.size) / 2, label)
}

fn Canvas.framed(self, title: Str) -> List<Text> {
  width = @lines[0].size
  shown = if title.size <= width { "{title}" } else { "{title[..width - 1]}…" }
  var framed: List<Text> = ["┌ {shown} {"─".repeat(width - shown.char_count())}┐"]
  for at, line in @lines {
    inside = line.map(c => "{c}").join("")
    framed.push(if @ruled.has(at) { "├─{inside}─┤" } else { "│ {inside} │" })
  }

  framed + ["└{"─".repeat(width + 2)}┘"]
}

fn picture_of(layout: Layout, sample: Sample, page: Int) -> List<Text> {
  var canvas = Canvas {
    lines: List.filled(3 * sample.rows - 1, List.filled(13 * sample.columns - 1, Char(' '))),
  }

  blocks = layout.blocks.filter(block => block.page == page)
  seats = layout.seats.filter(seat => seat.page == page)
  if layout.is_padding(page) { return canvas.framed("{page} (padding)") }
  if blocks.is_empty() and seats.is_empty() { return canvas.framed("{page} (blank)") }

  for row in 1..=sample.rows {
    for column in 1..=sample.columns { canvas.write_cell(row, column, "·", "") }
  }

  for (_, row) in layout.partings.filter(parting => parting.0 == page) {
    canvas.write(3 * row - 1, 0, "─".repeat(13 * sample.columns - 1))
    canvas.ruled.add(3 * row - 1)
  }

  for block in blocks { canvas.paint(block) }
  for seat in seats {
    canvas.write_cell(seat.row, seat.column, seat.pupil.surname.text, seat.pupil.given_name.text)
  }

  classes = layout.classes_on(page)
  canvas.framed(if classes.is_empty() { "{page}" } else { "{page}: {classes.join(", ")}" })
}

fn preview_of(layout: Layout, sample: Sample) -> Text {
  var text = "", spread = List.filled(3 * sample.rows + 1, " ".repeat(13 * sample.columns + 3))
  page_count = layout.page_count(sample.signature)
  for page in 1..=page_count {
    for at, line in picture_of(layout, sample, page) { spread[at].add(line) }
    if page % 2 == 1 or page == page_count {
      text.add("{spread.join("\n")}\n\n")
      for edit line in spread { line.clear() }
    }
  }

  text
}

fn expect_as_in_model(sample: Sample) {
  layout = layout_of(sample) else panic("the plan is one that's accepted")
  listed = CommandResult {
    exit_code: if layout.lone.is_empty() { 0 } else { 1 },
    stdout: listing_of(layout, sample),
    stderr: messages_of(layout, sample),
  }

  expect run_sample(sample, "--plain") == listed
  expect run_sample(sample) == CommandResult { ..listed, stdout: "\u{feff}{listed.stdout}" }
  expect run_sample(sample, "--preview")
    == CommandResult { ..listed, stdout: preview_of(layout, sample) }
}

test "the CSV, the preview and the messages are the model's" (generated: Sample) with scenarios {
  if generated.pupils.is_empty() { return }
  expect_as_in_model(accepted_part(generated))
}

test "the output is the model's when classes share pages" (crowd: Crowd) with scenarios {
  expect_as_in_model(accepted_part(crowd.to_sample()))
}

test "the output is the model's when page last may be in the way" (ending: Ending) with scenarios {
  expect_as_in_model(accepted_part(ending.to_sample()))
}

// Few generated samples have a lone portrait that only a later page can help.
test "the output is the model's when a lone portrait has no room on its page" with scenarios {
  pupil = Pupil { class: :a, surname: :smith, given_name: :eva }
  teacher = Rectangle {
    owner: :class(:a),
    page: 1,
    rows: Ends { one: 2, other: 2 },
    columns: Ends { one: 2, other: 3 },
  }

  later = Rectangle {
    owner: each(samples.Owner.book, :every_class, :class(:a)),
    page: each(2, 3),
    rows: Ends { one: 1, other: each(1, 2) },
    columns: Ends { one: 1, other: each(1, 2) },
  }

  expect_as_in_model(Sample {
    pupils: List.filled(4, pupil) + List.filled(2, Pupil { ..pupil, class: :b }),
    rectangles: [teacher, later],
    rows: 2,
    columns: 3,
    start: :page,
    keep_together: false,
    class_settings: Map(),
    signature: 4,
  })
}

test "a plan is refused just when the model refuses it" (generated: Sample) with scenarios {
  if generated.pupils.is_empty() { return }

  // Most long plans have several mistakes, and one would hide the others.
  var sample = Sample { ..generated, rectangles: [] }
  for rectangle in generated.rectangles {
    sample.rectangles.push(rectangle)
    ran = run_sample(sample)
    is_refused = layout_of(sample) is none
    expect (ran.exit_code == 2) == is_refused
    expect ran.stdout.is_empty() == is_refused
    if is_refused { _ = sample.rectangles.pop() }
  }
}
