// Checks the spec's rules on what the command prints, for generated rosters and plans. The model
// only helps to pick a plan that's accepted, so a mistake that it shares would still show here.
import csv
import server/scenarios { run_command, write_file }
import ./main
import ./model { accepted_part }
import ./samples { ClassName, GivenName, Pupil, Sample, Surname }

data Listed {
  page: Int,
  kind: Text,
  row: Int?,
  column: Int?,
  class: Text?,
  surname: Text?,
  given_name: Text?,
  id: Int?,
  last_row: Int?,
  last_column: Int?,
}

Listed is csv.Csv

fn is_under(panel: Listed, page: Int, row: Int, column: Int) -> Bool {
  (some(top), some(bottom)) = (panel.row, panel.last_row) else panic("a panel has rows")
  (some(left), some(right)) = (panel.column, panel.last_column) else panic("a panel has columns")
  panel.page == page and top <= row <= bottom and left <= column <= right
}

fn Listed.place(self) -> (Int, Int, Int) {
  (some(row), some(column)) = (@row, @column) else panic("a portrait has a cell")
  (@page, row, column)
}

fn check_class(
  class: ClassName,
  pupils: [Pupil],
  listed: [Listed],
  grid: (Int, Int),
  messages: Str,
) {
  portraits = listed.filter(entry => entry.kind == "portrait" and entry.class == class.name)
  panels = listed.filter(entry => entry.kind == "panel")
  var expected = List<(Int?, Text?, Str)>()
  for surname in Surname.all {
    for given_name in GivenName.all {
      for id, pupil in pupils {
        if pupil == Pupil { class, surname, given_name } {
          expected.push((id, surname.text, given_name.text))
        }
      }
    }
  }

  in_reading_order = portraits.sorted_by(entry => entry.place())
  expect in_reading_order.map(entry => (entry.id, entry.surname, entry.given_name else ""))
    == expected

  (page, last_row, _) = portraits.map(entry => entry.place()).max() else return
  is_alone = portraits.count(entry => entry.page == page and entry.row == last_row) == 1
  expect is_alone == messages.contains("class {class.name} has to end with a lone portrait")
  if not is_alone or portraits.size == 1 { return }
  last_kept = listed.last_where(entry => entry.class == class.name)?.page else page
  for kept in page..=last_kept {
    for row in 1..=grid.0 {
      var free = 0
      for column in 1..=grid.1 {
        if not panels.any(panel => is_under(panel, kept, row, column)) { free += 1 }
      }

      expect free < 2 or (kept, row) < (page, last_row)
    }
  }
}

test "the printed layout keeps every rule" (generated: Sample) with scenarios {
  if generated.pupils.is_empty() { return }
  sample = accepted_part(generated)
  Sample { pupils, rectangles, rows, columns, signature, .. } = sample
  class_count = Set.of(pupils.map(pupil => pupil.class)).size
  scenarios.run(main.main, autostart: false, () => {
    write_file("roster", sample.roster())
    write_file("plan", sample.plan())
    ran = run_command("roster plan --signature {signature}")
    expect ran.exit_code == if ran.stderr.contains("lone portrait") { 1 } else { 0 }

    listed = csv.decode<Listed>(ran.stdout, ',')
    panels = listed.filter(entry => entry.kind == "panel")
    places = listed.filter(entry => entry.kind == "portrait").map(entry => entry.place())
    expect panels.size == rectangles.sum(r => if r.owner is :every_class { class_count } else { 1 })
    expect places.size == pupils.size and Set.of(places).size == pupils.size
    for (page, row, column) in places {
      expect 1 <= row <= rows and 1 <= column <= columns
      expect not panels.any(panel => is_under(panel, page, row, column))
    }

    for page in Set.of(panels.map(panel => panel.page)) {
      for row in 1..=rows {
        for column in 1..=columns {
          expect panels.count(panel => is_under(panel, page, row, column)) <= 1
        }
      }
    }

    for class in ClassName.all {
      check_class(class, pupils, listed, (rows, columns), ran.stderr)
    }

    last_used =
      listed.last_where(entry => entry.row is not none)?.page else panic("there's a portrait")
    var page_count = last_used
    while page_count % signature != 0 { page_count += 1 }
    var pages = listed.map(entry => entry.page)
    pages.dedup()
    expect pages == List.filled_by(page_count, at => at + 1)
    expect listed.count(entry => entry.kind == "padding") == page_count - last_used
  })
}
