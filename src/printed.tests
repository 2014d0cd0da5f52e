// Compares all that the command prints with the plain model's layout, for generated files.
import server/scenarios { CommandResult, run_command, write_file }
import ./main
import ./model { Layout, accepted_part, layout_of }
import ./samples { Sample }

fn run_on(sample: Sample, options: Str = "") -> CommandResult {
  write_file("roster", sample.roster())
  write_file("plan", sample.plan())
  run_command("roster plan --signature {sample.signature} {options}")
}

fn listing_of(layout: Layout, sample: Sample) -> Text {
  var text = "page,side,kind,row,column,class,surname,given_name,id,last_row,last_column,label\n"
  for page in 1..=layout.page_count(sample.signature) {
    var rows = List<Text>()
    for block in layout.blocks.filter(block => block.page == page) {
      ((top, bottom), (left, right)) = (block.rows, block.columns)
      rows.push("panel,{top},{left},{block.class},,,,{bottom},{right},{block.label}")
    }

    for seat in layout.seats.filter(seat => seat.page == page) {
      who = "{seat.pupil.class.name},{seat.pupil.surname.text},{seat.pupil.given_name.text}"
      rows.push("portrait,{seat.row},{seat.column},{who},{seat.id},,,")
    }

    if rows.is_empty() {
      rows.push(if page > layout.last_used_page() { "padding,,,,,,,,," } else { "blank,,,,,,,,," })
    }

    for row in rows { text.add("{page},{["left", "right"][page % 2]},{row}\n") }
  }

  text
}

fn messages_of(layout: Layout, sample: Sample) -> Text {
  (used, count) = (layout.last_used_page(), layout.page_count(sample.signature))
  portraits = sample.pupils.size.with_noun("portrait", "portraits")
  padding = (count - used).with_noun("blank page", "blank pages")
  signatures = (count / sample.signature).with_noun("signature", "signatures")
  var text = "portrait-flow: {portraits} in {used.with_noun("page", "pages")}, "
  text.add("plus {padding} to make {signatures} of {sample.signature}\n")
  for class in layout.lone {
    text.add("portrait-flow: class {class.name} has to end with a lone portrait, since ")
    text.add(
      if sample.pupils.count(pupil => pupil.class == class) == 1 {
        "it has only one student\n"
      } else {
        "neither its last row nor any below it on that page has two free cells\n"
      }
    )
  }

  text
}

test "the CSV, the messages and the exit code are the model's" (generated: Sample) with scenarios {
  if generated.pupils.is_empty() { return }
  sample = accepted_part(generated)
  layout = layout_of(sample) else panic("only accepted panels were kept")
  scenarios.run(main.main, autostart: false, () => {
    expect run_on(sample) == CommandResult {
      exit_code: if layout.lone.is_empty() { 0 } else { 1 },
      stdout: listing_of(layout, sample),
      stderr: messages_of(layout, sample),
    }
  })
}

test "a plan is refused just when the model refuses it" (generated: Sample) with scenarios {
  if generated.pupils.is_empty() { return }

  // Most long plans have several mistakes, and one would hide the others.
  var sample = Sample { ..generated, rectangles: [] }
  scenarios.run(main.main, autostart: false, () => {
    for rectangle in generated.rectangles {
      sample.rectangles.push(rectangle)
      ran = run_on(sample)
      is_refused = layout_of(sample) is none
      expect (ran.exit_code == 2) == is_refused
      expect ran.stdout.is_empty() == is_refused
      if is_refused { _ = sample.rectangles.pop() }
    }
  })
}
