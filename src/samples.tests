// Small rosters and plans for generated tests, and the files that say them.

// These are in surname order.
pub table Surname | text: Str {
  avila           | "Ávila"
  avis            | "avis"
  oakes           | "Oakes"
  obrien          | "O'Brien"
  smith           | "Smith"
  smith_jones     | "Smith-Jones"
  smithers        | "Smithers"
}

// So are these.
pub table GivenName | text: Str {
  missing           | ""
  emile             | "Émile"
  eva               | "eva"
  zoe               | "Zoe"
}

pub type ClassName = a | b | c
pub type Small = Int where 1 <= it <= 4

// A pupil's id is their position in the roster.
pub data Pupil { class: ClassName, surname: Surname, given_name: GivenName }

pub type Owner = book | every_class | class(ClassName)

// A panel as the plan gives it. Where it has no rows or no columns, it covers them all.
pub data Rectangle { owner: Owner, page: Small, rows: Ends?, columns: Ends? }

// Two numbers, which `within` turns into a range that any grid has.
pub data Ends { one: Small, other: Small }

pub data Sample {
  pupils: List<Pupil>,
  rectangles: List<Rectangle>,
  rows: Small,
  columns: Small,
  starts_on_spread: Bool,
  class_starts_on_spread: Map<ClassName, Bool>,
  signature: Int where 1 <= it <= 16,
}

pub fn within(ends: Ends?, size: Small) -> (Int, Int) {
  given = ends else return (1, size)
  (one, other) = ((given.one - 1) % size + 1, (given.other - 1) % size + 1)
  (min(one, other), max(one, other))
}

// The plan gives a class a start of its own only if the class has a pupil.
pub fn Sample.own_starts(self) -> List<(ClassName, Bool)> {
  @class_starts_on_spread
    .map((class, on_spread) => (class, on_spread))
    .filter(((class, _)) => @pupils.any(pupil => pupil.class == class))
}

pub fn Sample.roster(self) -> Text {
  var text = "class,surname,given name,id\n"
  for id, pupil in @pupils {
    text.add("{pupil.class.name},{pupil.surname.text},{pupil.given_name.text},{id}\n")
  }

  text
}

// Each panel's label is its position in the plan, followed by its class if it has one.
pub fn Sample.plan(self) -> Text {
  var text = "rows {@rows}\ncolumns {@columns}\n"
  if @starts_on_spread { text.add("start spread\n") }
  for at, rectangle in @rectangles {
    text.add(match rectangle.owner {
      :book => "book\n"
      :every_class => "every class\n"
      :class(class) => "class {class.name.upper_ascii()}\n"
    })

    text.add("panel page {rectangle.page}")
    (top, bottom) = within(rectangle.rows, @rows)
    (left, right) = within(rectangle.columns, @columns)
    if rectangle.rows is not none { text.add(" rows {top}-{bottom}") }
    if rectangle.columns is not none { text.add(" columns {left}-{right}") }
    text.add(if rectangle.owner is :book { ": No. {at}\n" } else { ": No. {at} \{class}\n" })
  }

  for (class, on_spread) in @own_starts() {
    text.add("class {class.name}\nstart {if on_spread { "spread" } else { "page" }}\n")
  }

  text
}
