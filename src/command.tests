// Runs the real main on a simulated machine, for the tests of the whole command.
import server/scenarios { CommandResult, run_command }
import ./main
import ./samples { Sample }

pub const header =
  "page,side,kind,row,column,class,surname,given_name,id,last_row,last_column,label\n"

pub const byte_order_mark = "\u{feff}"
pub const small_plan = "rows 3\ncolumns 3\n"

// Runs the command once, on a machine of its own.
pub fn run_on(roster: [u8], page_plan: Str, options: Str) -> CommandResult {
  var ran = CommandResult {}
  with_files(roster, page_plan, () => { ran = run_command("roster.csv plan.txt {options}") })
  ran
}

pub fn run_sample(sample: Sample, options: Str = "") -> CommandResult {
  run_on(sample.roster(), sample.plan(), "--signature {sample.signature} {options}")
}

// Plays the scene on a machine that has these as roster.csv and plan.txt.
pub fn with_files(roster: [u8], page_plan: Str, scene: fn()) {
  files = [("roster.csv", roster), ("plan.txt", page_plan.bytes)]
  scenarios.run(main.main, autostart: false, files: files, scene)
}

// Each of `classes` is a name, followed by its students' surnames.
pub fn roster_of(classes: [Str]) -> Text {
  var roster = "class,surname\n"
  for class in classes {
    words = class.words().list()
    for surname in words[1..] { roster.add("{words[0]},{surname}\n") }
  }

  roster
}
