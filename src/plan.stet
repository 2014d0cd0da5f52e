// Reads the page plan. README.md describes its format.
import unicode
import ./grid { Grid, Panel, Positive, Span }
import ./names
import ./problems { Mistake }

const max_number = 4_294_967_295  // This fits in 32 bits, so that adding up pages can't overflow.

// A number in the plan, or a signature.
pub type Number = Int where 1 <= it <= max_number

// A class starts on a new page, on the left page of a new spread, or on the first row that works.
pub type ClassStart = page | spread | row

// What the plan says of every class, or of one. The panels count their pages from a class's first
// page, so they move along with it.
pub data Settings {
  start: ClassStart? = none,
  keep_together: Bool = false,
  panels: List<Panel> = [],
}

// A class that the plan names, first at `line`.
pub data ClassPlan { name: Text, line: Int, settings: Settings = Settings {} }

// A panel whose page isn't known yet. For `page last`, that takes the length of the book.
pub data PagelessPanel { rows: Span, columns: Span, label: Text, line: Int }

pub fn PagelessPanel.on_page(self, page: Positive) -> Panel {
  Panel { page, rows: @rows, columns: @columns, label: @label, line: @line }
}

pub data Plan {
  grid: Grid,
  book_panels: List<Panel> = [],
  last_page_panels: List<PagelessPanel> = [],
  every_class: Settings = Settings {},
  classes: Map<Text, ClassPlan> = Map(),  // By the `names.match_key` of their names.
}

// Returns what the plan says of this class alone, even if it spells the name in another case.
pub fn Plan.class_named(self, name: Str) -> read ClassPlan? {
  // The code and the claims about a class all rely on this, so it has a claim of its own.
  claim result == @classes.get(names.match_key(name))

  @classes.get(names.match_key(name))
}

pub fn Plan.panels_for(self, class_name: Str) -> List<Panel> {
  claim match @class_named(class_name) {
    some(own) => result == @every_class.panels + own.settings.panels
    none => result == @every_class.panels
  }

  own = @class_named(class_name) else return @every_class.panels
  @every_class.panels + own.settings.panels
}

// A class's own `start` overrides the one for every class.
pub fn Plan.start_for(self, class_name: Str) -> ClassStart {
  claim match @class_named(class_name)?.settings.start {
    some(own) => result == own
    none => result == (@every_class.start else :page)
  }

  @class_named(class_name)?.settings.start else @every_class.start else :page
}

pub fn Plan.keep_together_for(self, class_name: Str) -> Bool {
  claim match @class_named(class_name) {
    some(own) => result == (@every_class.keep_together or own.settings.keep_together)
    none => result == @every_class.keep_together
  }

  @every_class.keep_together or (@class_named(class_name)?.settings.keep_together else false)
}

// Returns the plan as it would be with this number typed for each `page last`.
pub fn Plan.with_last_page(self, page: Int) -> Plan {
  claim identical(result, Plan { ..self, book_panels: result.book_panels, last_page_panels: [] })
  claim if @last_page_panels.is_empty() {
    identical(result, self)
  } else {
    is_permutation(result.book_panels, @book_panels + @last_panels_on(page))
  }

  if @last_page_panels.is_empty() { return self }

  panels = @book_panels + @last_panels_on(page)
  Plan { ..self, book_panels: panels.sorted_by(panel => panel.line), last_page_panels: [] }
}

pub fn Plan.last_panels_on(self, page: Positive) -> List<Panel> {
  @last_page_panels.map(panel => panel.on_page(page))
}

// What follows "page" in a panel's line.
type GivenPage = number(Positive) | last

// The latest heading, which says whose the next panel, start or "keep together" is.
type Owner = book | every_class | class(key: Text)

// What the lines so far have said.
type Draft {
  rows: Positive? = none,
  columns: Positive? = none,
  owner: Owner? = none,
  book_panels: List<Panel> = [],
  last_page_panels: List<PagelessPanel> = [],
  every_class: Settings = Settings {},
  classes: Map<Text, ClassPlan> = Map(),
}

type BadLine { message: Text }

pub fn parse(text: Str) -> Plan {
  var draft = Draft {}
  for index, line in unicode.split_where(text.replace("\r\n", "\n"), ends_line) {
    draft.add_line(line, index + 1) catch e { fail Mistake { line: index + 1, message: e.message } }
  }

  Plan {
    grid: draft.grid() catch e { fail Mistake { line: none, message: e.message } },
    book_panels: draft.book_panels,
    last_page_panels: draft.last_page_panels,
    every_class: draft.every_class,
    classes: draft.classes,
  }
}

// If any of these were taken for a space, the next line would vanish into a label or a comment.
fn ends_line(c: Char) -> Bool { c is '\n'..='\r' | '\u{85}' | '\u{2028}' | '\u{2029}' }

fn Draft.grid(self) -> Grid {
  (some(rows), some(columns)) = (@rows, @columns) else fail BadLine {
    message: "the plan has to begin with its grid, as in \"rows 5\" and \"columns 4\"",
  }

  Grid { rows, columns }
}

// Below "class NAME" these are that class's, and anywhere else they're every class's.
fn Draft.current_settings(self) -> edit Settings {
  some(:class(key)) = @owner else return @every_class
  (@classes.get(key) else panic("its heading added the class")).settings
}

fn Draft.add_line(edit self, typed: Str, line_number: Int) {
  line = names.visible(typed)
  if line.is_empty() or line.starts_with("#") { return }

  (keyword, rest) = line.cut(' ')
  match (keyword, rest) {
    ("rows", some(count)) => set_once(edit @rows, parse_number(count), keyword)
    ("columns", some(count)) => set_once(edit @columns, parse_number(count), keyword)
    ("start", some(word)) => {
      start = ClassStart.from_name(word)
        else fail BadLine { message: "expected \"start page\", \"start spread\" or \"start row\"" }
      edit settings = @current_settings()
      set_once(edit settings.start, start, keyword)
    }
    ("keep", some("together")) => {
      edit settings = @current_settings()
      turn_on(edit settings.keep_together, line)
    }
    ("book", none) => @owner = :book
    ("every", some("class")) => @owner = :every_class
    ("class", some(name)) => {
      key = names.match_key(name)
      if not @classes.has(key) { @classes[key] = ClassPlan { name, line: line_number } }
      @owner = :class(key)
    }
    ("panel" | "panel:", _) => @add_panel(typed, line_number)
    else => fail BadLine {
      message: "expected rows N, columns N, start, keep together, book, every class, class NAME or panel",
    }
  }
}

// Reads a line such as "panel page 2 rows 1-2 column 3: Ms Okafor".
fn Draft.add_panel(edit self, text: Str, line: Int) {
  grid = @grid()
  owner = @owner else fail BadLine {
    message: "a panel has to be below \"book\", \"every class\" or \"class NAME\"",
  }

  (head, label) = text.cut(':')
  place = names.visible(head)
  var page: GivenPage? = none, rows: Span? = none, columns: Span? = none
  for pair in place.trim_prefix("panel").words().list().chunks(2) {
    match pair {
      ["page", "last"] => set_once(edit page, :last, "page")
      ["page", number] => set_once(edit page, :number(parse_number(number)), "page")
      ["row" | "rows", span] => set_once(edit rows, parse_span(span, grid.rows, "row"), "rows")
      ["column" | "columns", span] =>
        set_once(edit columns, parse_span(span, grid.columns, "column"), "columns")
      else => fail BadLine {
        message: "expected a panel such as \"panel page 1 rows 1-2 column 3: Label\"",
      }
    }
  }

  panel = PagelessPanel {
    rows: rows else Span { first: 1, last: grid.rows },
    columns: columns else Span { first: 1, last: grid.columns },
    label: names.tidy(label else ""),
    line,
  }

  match (owner, page) {
    (:book, some(:number(number))) => @book_panels.push(panel.on_page(number))
    (:book, some(:last)) => @last_page_panels.push(panel)
    (:book, none) => fail BadLine {
      message: "a panel of the book needs a page, as in \"panel page 1\"",
    }
    (_, some(:number(number))) => @current_settings().panels.push(panel.on_page(number))
    (_, some(:last)) => fail BadLine {
      message: "a panel with \"page last\" has to be below \"book\"",
    }
    (_, none) => @current_settings().panels.push(panel.on_page(1))
  }
}

fn set_once<T: Copy>(edit setting: T?, take value: T, name: Str) {
  if setting is not none { fail given_twice(name) }
  setting = value
}

fn turn_on(edit setting: Bool, name: Str) {
  if setting { fail given_twice(name) }
  setting = true
}

fn given_twice(name: Str) -> BadLine { BadLine { message: "\"{name}\" is given twice" } }

// Reads "2" or "2-4".
fn parse_span(text: Str, size: Positive, noun: Str) -> Span {
  (from, to) = text.cut('-')
  first = parse_number(from)
  last = parse_number(to else from)
  if first > last { fail BadLine { message: "the range {text} runs backward" } }
  if last > size {
    fail BadLine { message: "the grid has no {noun} {last}, as its last is {size}" }
  }

  Span { first, last }
}

fn parse_number(text: Str) -> Number {
  if text.to_int() is some(whole) and Number.of(whole) is some(number) { return number }
  fail BadLine { message: "expected a whole number from 1 to {max_number}, but found \"{text}\"" }
}
