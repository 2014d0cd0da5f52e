// Checks the spec's rules on what the command prints, for generated rosters and plans. The model
// only helps to pick a plan that's accepted, so a mistake that it shares would still show here.
import csv
import random
import server/scenarios
import ./command { run_on, run_sample }
import ./model { accepted_part }
import ./samples {
  ClassName, Crowd, Ending, GivenName, Pupil, Sample, Settings, Surname, invisible_ranges,
  with_inserted,
}

data Listed {
  page: Int,
  kind: Text,
  row: Int?,
  column: Int?,
  class: Text?,
  surname: Text?,
  given_name: Text?,
  id: Int?,
  last_row: Int?,
  last_column: Int?,
  label: Text?,
}

Listed is csv.Csv

fn is_under(panel: Listed, page: Int, row: Int, column: Int) -> Bool {
  (some(top), some(bottom)) = (panel.row, panel.last_row) else panic("a panel has rows")
  (some(left), some(right)) = (panel.column, panel.last_column) else panic("a panel has columns")
  panel.page == page and top <= row <= bottom and left <= column <= right
}

fn Listed.place(self) -> (Int, Int, Int) {
  (some(row), some(column)) = (@row, @column) else panic("a portrait has a cell")
  (@page, row, column)
}

fn check_class(
  class: ClassName,
  pupils: [Pupil],
  listed: [Listed],
  grid: (Int, Int),
  messages: Str,
) {
  portraits = listed.filter(entry => entry.kind == "portrait" and entry.class == class.name)
  panels = listed.filter(entry => entry.kind == "panel")
  var expected = List<(Int?, Text?, Str)>()
  for surname in Surname.all {
    for given_name in GivenName.all {
      for id, pupil in pupils {
        if pupil == Pupil { class, surname, given_name } {
          expected.push((id, surname.text, given_name.text))
        }
      }
    }
  }

  in_reading_order = portraits.sorted_by(entry => entry.place())
  expect in_reading_order.map(entry => (entry.id, entry.surname, entry.given_name else ""))
    == expected

  (page, last_row, _) = portraits.map(entry => entry.place()).max() else return
  is_alone = portraits.count(entry => entry.page == page and entry.row == last_row) == 1
  expect is_alone == messages.contains("class {class.name} has to end with a lone portrait")
  if not is_alone or portraits.size == 1 { return }
  last_kept = listed.last_where(entry => entry.class == class.name)?.page else page
  for kept in page..=last_kept {
    for row in 1..=grid.0 {
      var free = 0
      for column in 1..=grid.1 {
        if not panels.any(panel => is_under(panel, kept, row, column)) { free += 1 }
      }

      expect free < 2 or (kept, row) < (page, last_row)
    }
  }
}

// In the order that they're listed, each class's rows all come after those of the one before.
fn check_apart(listed: [Listed]) {
  var above = (0, 0)
  for _, entries in listed.filter(entry => entry.class is not none).group_by(entry => entry.class) {
    var rows = List<(Int, Int)>()
    for entry in entries {
      top = entry.row else panic("a class's entry has a row")
      rows.extend([(entry.page, top), (entry.page, entry.last_row else top)])
    }

    expect rows.all(row => row > above)
    above = rows.max() else panic("the class has an entry")
  }
}

fn check_together(class: ClassName, sample: Sample, listed: [Listed], messages: Str) {
  is_warned_of = messages.contains("class {class.name} can't be kept together")
  spreads = Set.of(listed.filter(entry => entry.class == class.name).map(entry => entry.page / 2))
  if not sample.keeps_together(class) or spreads.is_empty() {
    expect not is_warned_of
    return
  }

  // Whether it fits on an empty spread is a matter of counting cells.
  panels = listed.filter(entry => entry.kind == "panel" and entry.class == class.name)
  var cells = sample.pupils.count(pupil => pupil.class == class)
  for page in Set.of(panels.map(panel => panel.page)) {
    for row in 1..=sample.rows {
      for column in 1..=sample.columns {
        if panels.any(panel => is_under(panel, page, row, column)) { cells += 1 }
      }
    }
  }

  fits = cells <= 2 * sample.rows * sample.columns
    and not sample.rectangles.any(
      r => r.page > 2 and (r.owner is :every_class or r.owner == :class(class))
    )
  expect is_warned_of == not fits
  if fits { expect spreads.size == 1 }
}

test "the printed layout keeps every rule" (generated: Sample) with scenarios {
  if generated.pupils.is_empty() { return }
  check_rules(accepted_part(generated))
}

test "a layout whose classes share pages keeps every rule" (crowd: Crowd) with scenarios {
  check_rules(accepted_part(crowd.to_sample()))
}

test "a layout where page last may be in the way keeps every rule" (ending: Ending) with scenarios {
  check_rules(accepted_part(ending.to_sample()))
}

fn check_rules(sample: Sample) {
  Sample { pupils, rectangles, rows, columns, .. } = sample
  class_count = Set.of(pupils.map(pupil => pupil.class)).size
  ran = run_sample(sample)
  expect ran.exit_code == if ran.stderr.contains("lone portrait") { 1 } else { 0 }

  listed = csv.decode<Listed>(ran.stdout, ',')
  panels = listed.filter(entry => entry.kind == "panel")
  places = listed.filter(entry => entry.kind == "portrait").map(entry => entry.place())
  expect panels.size == rectangles.sum(r => if r.owner is :every_class { class_count } else { 1 })
  expect places.size == pupils.size and Set.of(places).size == pupils.size
  for (page, row, column) in places {
    expect 1 <= row <= rows and 1 <= column <= columns
    expect not panels.any(panel => is_under(panel, page, row, column))
  }

  for page in Set.of(panels.map(panel => panel.page)) {
    for row in 1..=rows {
      for column in 1..=columns {
        expect panels.count(panel => is_under(panel, page, row, column)) <= 1
      }
    }
  }

  for class in ClassName.all {
    check_class(class, pupils, listed, (rows, columns), ran.stderr)
    check_together(class, sample, listed, ran.stderr)
  }

  check_apart(listed)

  check_ending(sample, listed)
}

// The book is whole signatures, and ends with any `page last` panels, after its padding.
fn check_ending(sample: Sample, listed: [Listed]) {
  var labels = List<Text?>()
  for at, rectangle in sample.rectangles {
    if rectangle.owner is :last_page { labels.push("No. {at}") }
  }

  last_used = listed.last_where(
    entry => entry.row is not none and not labels.has(entry.label)
  )?.page else panic("there's a portrait")
  var page_count = last_used
  while page_count % sample.signature != 0 { page_count += 1 }

  // Only a book whose last page is already in use may need another signature for them.
  last_panels = listed.filter(entry => labels.has(entry.label))
  if page_count == last_used and last_panels.any(panel => panel.page > last_used) {
    page_count += sample.signature
  }

  var pages = listed.map(entry => entry.page)
  pages.dedup()
  expect pages == List.filled_by(page_count, at => at + 1)
  expect last_panels.map(panel => panel.page) == List.filled(labels.size, page_count)
  expect listed.filter(entry => entry.kind == "padding").map(entry => entry.page)
    == pages.filter(page => page > last_used and (page < page_count or labels.is_empty()))
}

fn pages_used(sample: Sample) -> Int {
  listed = csv.decode<Listed>(run_sample(Sample { ..sample, signature: 1 }).stdout, ',')
  listed.last()?.page else panic("the book is laid out")
}

// NOTES.md says why no class starts on a row before the change.
test "changing start page to start row never makes the book longer" (
  crowd: Crowd,
  changed: Set<ClassName>,
) with scenarios {
  var before = Sample { ..accepted_part(crowd.to_sample()), start: :page }
  for class in ClassName.all {
    edit settings =
      before.class_settings.get_or_insert(class, Settings { start: none, keep_together: false })
    if settings.start is some(:row) { settings.start = :page }
  }

  var some_changed = copy before
  for class in changed {
    edit settings = some_changed.class_settings.get(class) else panic("each class has settings")
    if settings.start is not some(:spread) { settings.start = :row }
  }

  pages = pages_used(before)
  expect pages_used(Sample { ..before, start: :row }) <= pages
  expect pages_used(some_changed) <= pages
}

// Gives each pupil's id and cell, as the command prints them.
fn places_of(roster: Str, sample: Sample) -> List<(Int?, (Int, Int, Int))> {
  ran = run_on(roster, sample.plan(), "--signature {sample.signature} --plain")
  csv.decode<Listed>(ran.stdout, ',')
    .filter(entry => entry.kind == "portrait")
    .map(entry => (entry.id, entry.place()))
}

// Adds up to three. Each range is as likely as any other, since one has nearly all the characters.
fn with_invisible_characters(name: Str, edit rng: random.Rng) -> Text {
  ranges = invisible_ranges()
  var marked: Text = name
  for _ in 0..rng.below(4) {
    range = ranges[rng.below(ranges.size)]
    marked = with_inserted(marked, rng.below(marked.char_count() + 1), range[rng.below(range.size)])
  }

  marked
}

test "invisible characters in names never change who goes in which cell" (
  generated: Sample,
  seed: u64,
) with scenarios {
  if generated.pupils.is_empty() { return }
  sample = accepted_part(generated)
  var rng = random.new(seed), marked = "class,surname,given name,id\n"
  for id, pupil in sample.pupils {
    surname = with_invisible_characters(pupil.surname.text, edit rng)
    given_name = with_invisible_characters(pupil.given_name.text, edit rng)
    marked.add("{pupil.class.name},{surname},{given_name},{id}\n")
  }

  expect places_of(marked, sample) == places_of(sample.roster(), sample)
}
