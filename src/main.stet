// portrait-flow ROSTER PLAN --signature PAGES [--preview | --plain]
//
// The layout goes to standard output, and everything else to standard error.
import cli
import io
import system
import ./book { Book }
import ./flow { LoneReason }
import ./listing
import ./plan
import ./preview
import ./problems { Mistake, Warning }
import ./roster

const has_lone_portrait: u8 = 1
const bad_input: u8 = 2
const lost_output: u8 = 3

// Lays out yearbook portraits in surname order, and lists who goes in which cell on which page.
data Options {
  roster: cli.File,  // a CSV file with the columns class, surname, and optionally given name and id
  plan: cli.File,  // the grid and the reserved panels
  signature: plan.Number,  // how many pages one folded sheet holds
  preview: Bool,  // draw the spreads, in place of the CSV list
  plain: Bool,  // write the CSV for the printer's software, and not for a spreadsheet
} where not (plain and preview), "--plain is for the CSV, so it can't go with --preview"

Options is cli.Cli {
  roster as "ROSTER", plan as "PLAN", signature as "-s --signature PAGES"
}

type InputError { message: Text }

fn main() -> u8 {
  options = cli.read<Options>("portrait-flow") catch e { return cli.report(e) }
  yearbook = make_book(options) catch e {
    tell(e.message)
    return bad_input
  }

  io.with_stdout(add => {
    if options.preview {
      preview.write_preview(yearbook, text => add(text))
    } else {
      audience: listing.Audience = if options.plain { :program } else { :spreadsheet }
      listing.write_listing(yearbook, audience, text => add(text))
    }
  }) catch e {
    tell("the output is incomplete: {e}")
    return lost_output
  }

  tell(summary(yearbook, options.signature))
  var exit_code: u8 = 0
  for section in yearbook.sections {
    if section.lone is some(reason) {
      tell("class {section.class_name} has to end with a lone portrait, since {explain(reason)}")
      exit_code = has_lone_portrait
    }
  }

  exit_code
}

fn make_book(options: Options) -> Book {
  students = roster.parse(read_text(options.roster)) catch Mistake(e) {
    fail refusal(options.roster, e)
  }

  for warning in students.warnings { warn(options.roster, warning) }

  yearbook = book.lay_out(
    plan.parse(read_text(options.plan)),
    students.classes,
    options.signature,
  ) catch Mistake(e) {
    fail refusal(options.plan, e)
  }

  for warning in yearbook.warnings { warn(options.plan, warning) }

  yearbook
}

fn read_text(file: cli.File) -> Text {
  io.read_text(file.path()) catch e {
    advice = if e.reason is :not_utf8 {
      ". Save it as UTF-8, so that its accents are kept"
    } else {
      ""
    }

    fail InputError { message: "{e.unquoted()}{advice}" }
  }
}

fn warn(file: cli.File, warning: Warning) {
  tell("warning: {place(file, warning.line)}: {warning.message}")
}

fn refusal(file: cli.File, mistake: Mistake) -> InputError {
  InputError { message: "{place(file, mistake.line)}: {mistake.message}" }
}

fn place(file: cli.File, line: Int?) -> Text {
  if line is some(number) { "{file.text()}:{number}" } else { "{file.text()}" }
}

fn summary(yearbook: Book, signature: plan.Number) -> Text {
  portraits =
    yearbook.sections.sum(section => section.portraits.size).with_noun("portrait", "portraits")
  used = (yearbook.page_count - yearbook.padding_pages).with_noun("page", "pages")
  padding = yearbook.padding_pages.with_noun("blank page", "blank pages")
  signatures = (yearbook.page_count / signature).with_noun("signature", "signatures")
  "{portraits} in {used}, plus {padding} to make {signatures} of {signature}"
}

table explain(reason: LoneReason) -> Str {
  :only_student    => "it has only one student"
  :no_room_for_two => "neither its last row nor any below it on that page has two free cells, and it keeps no later page with such a row"
}

fn tell(message: Str) { Log.line("portrait-flow: {system.unquoted_line(message)}") }
