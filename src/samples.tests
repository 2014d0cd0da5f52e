// Small rosters and plans for generated tests, and the files that say them.
import unicode

// These are in surname order.
pub table Surname | text: Str {
  avila           | "Ávila"
  avis            | "avis"
  oakes           | "Oakes"
  obrien          | "O'Brien"
  smith           | "Smith"
  smith_jones     | "Smith-Jones"
  smithers        | "Smithers"
}

// So are these.
pub table GivenName | text: Str {
  missing           | ""
  emile             | "Émile"
  eva               | "eva"
  zoe               | "Zoe"
}

pub type ClassName = a | b | c
pub type Start = page | spread | row
pub type Small = Int where 1 <= it <= 4
pub type ClassSize = Int where 1 <= it <= 9

// A pupil's id is their position in the roster.
pub data Pupil { class: ClassName, surname: Surname, given_name: GivenName }

// A panel of the last page is the book's, and gives `page last` in place of its page.
pub type Owner = book | last_page | every_class | class(ClassName)

// A panel as the plan gives it. Where it has no rows or no columns, it covers them all.
pub data Rectangle { owner: Owner, page: Small, rows: Ends?, columns: Ends? }

// Two numbers, which `within` turns into a range that any grid has.
pub data Ends { one: Small, other: Small }

pub data Settings { start: Start?, keep_together: Bool }

pub data Sample {
  pupils: List<Pupil>,
  rectangles: List<Rectangle>,
  rows: Small,
  columns: Small,
  start: Start,
  keep_together: Bool,
  class_settings: Map<ClassName, Settings>,
  signature: Int where 1 <= it <= 16,
}

pub fn within(ends: Ends?, size: Small) -> (Int, Int) {
  given = ends else return (1, size)
  (one, other) = ((given.one - 1) % size + 1, (given.other - 1) % size + 1)
  (min(one, other), max(one, other))
}

// The plan gives a class settings of its own only if the class has a pupil.
pub fn Sample.own_settings(self) -> List<(ClassName, Settings)> {
  @class_settings
    .map((class, settings) => (class, settings))
    .filter(((class, _)) => @pupils.any(pupil => pupil.class == class))
}

pub fn Sample.start_of(self, class: ClassName) -> Start {
  @class_settings.get(class)?.start else @start
}

pub fn Sample.keeps_together(self, class: ClassName) -> Bool {
  @keep_together or (@class_settings.get(class)?.keep_together else false)
}

pub fn Sample.roster(self) -> Text {
  var text = "class,surname,given name,id\n"
  for id, pupil in @pupils {
    text.add("{pupil.class.name},{pupil.surname.text},{pupil.given_name.text},{id}\n")
  }

  text
}

// Each panel's label is its position in the plan, followed by its class if it has one.
pub fn Sample.plan(self) -> Text {
  var text = "rows {@rows}\ncolumns {@columns}\n"
  if @start is not :page { text.add("start {@start.name}\n") }
  if @keep_together { text.add("keep together\n") }
  for at, rectangle in @rectangles {
    text.add(match rectangle.owner {
      :book | :last_page => "book\n"
      :every_class => "every class\n"
      :class(class) => "class {class.name.upper_ascii()}\n"
    })

    text.add(
      if rectangle.owner is :last_page { "panel page last" } else { "panel page {rectangle.page}" }
    )
    (top, bottom) = within(rectangle.rows, @rows)
    (left, right) = within(rectangle.columns, @columns)
    if rectangle.rows is not none { text.add(" rows {top}-{bottom}") }
    if rectangle.columns is not none { text.add(" columns {left}-{right}") }
    text.add(
      if rectangle.owner is :book | :last_page { ": No. {at}\n" } else { ": No. {at} \{class}\n" }
    )
  }

  for (class, settings) in @own_settings() {
    text.add("class {class.name}\n")
    if settings.start is some(start) { text.add("start {start.name}\n") }
    if settings.keep_together { text.add("keep together\n") }
  }

  text
}

// Few generated samples have classes that share a page, or that fill more than one. These often do.
pub data Crowd {
  sample: Sample,
  sizes: [ClassSize; 3],
  strips: List<(Owner, Small, Small, Ends?)>,  // Panels of one row, by their page and row.
}

pub fn Crowd.to_sample(self) -> Sample {
  var pupils = List<Pupil>()
  for at, class in ClassName.all {
    pupils.grow_by(@sizes[at], Pupil { class, surname: :smith, given_name: :eva })
  }

  strips = @strips.first_items(4).map(((owner, page, row, columns)) => Rectangle {
    owner,
    page: if owner is :book { page } else if page == 4 { 2 } else { 1 },
    rows: Ends { one: row, other: row },
    columns,
  })

  Sample { ..@sample, pupils, rectangles: strips + @sample.rectangles.first_items(1), start: :row }
}

// Few generated books end on the last page of a signature, where a `page last` panel may be in the
// way. These often do.
pub data Ending { crowd: Crowd, start: Start, signature: Small, row: Small, columns: Ends? }

pub fn Ending.to_sample(self) -> Sample {
  sample = @crowd.to_sample()
  rows = Ends { one: @row, other: @row }
  strip = Rectangle { owner: :last_page, page: 1, rows, columns: @columns }
  Sample { ..sample, rectangles: [strip] + sample.rectangles, start: @start, signature: @signature }
}

// All the characters that Unicode says are invisible, with a list for each range of them.
pub fn invisible_ranges() -> List<List<Char>> {
  ends =
    unicode.property_ranges("Default_Ignorable_Code_Point") else panic("Unicode has this property")
  ends.chunks(2).map(pair => List.filled_by(pair[1] - pair[0] + 1, at => {
    Char.of(u32(pair[0] + at)) else panic("the ranges have only characters")
  }))
}

// `at` counts characters, and not bytes.
pub fn with_inserted(text: Str, at: Size, added: Char) -> Text {
  var chars = text.char_list()
  chars.insert(at, added)
  chars.map(c => "{c}").join("")
}
