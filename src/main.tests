// These tests run the real main on a simulated machine.
import csv
import server/scenarios { CommandResult, run_command, start_command }
import ./command { byte_order_mark, header, roster_of, run_on, small_plan, with_files }
import ./samples { with_inserted }

const one_class =
  "class,surname,given name,id\n3A,Wu,Li,1\n3A,Ávila,Jo,2\n3A,Ng,\"Al\",3\n3A,Bo,,4\n"

const title_plan =
  "rows 3\ncolumns 3\nstart page\nclass 3A\npanel page 1 row 1 columns 1-3: Title\n"

fn refusal(message: Str) -> CommandResult {
  CommandResult { exit_code: 2, stderr: "portrait-flow: {message}\n" }
}

test "prints the layout and a summary" with scenarios {
  rows = """
    1,right,panel,1,1,3A,,,,1,3,Title
    1,right,portrait,2,1,3A,Ávila,Jo,2,,,
    1,right,portrait,2,2,3A,Bo,,4,,,
    1,right,portrait,3,1,3A,Ng,Al,3,,,
    1,right,portrait,3,2,3A,Wu,Li,1,,,
    2,left,padding,,,,,,,,,
    """
  expect run_on(one_class, title_plan, "--signature 2") == CommandResult {
    stdout: "{byte_order_mark}{header}{rows}\n",
    stderr: "portrait-flow: 4 portraits in 1 page, plus 1 blank page to make 1 signature of 2\n",
  }
}

test "--preview draws the same layout" with scenarios {
  drawn = run_on(one_class, title_plan, "--signature 2 --preview")
  expect drawn.exit_code == 0
    and drawn.stderr == run_on(one_class, title_plan, "--signature 2").stderr
  expect drawn.stdout.contains("│ Ávila        Bo           ·            │")
}

test "the CSV is for a spreadsheet, or with --plain for the printer's software" with scenarios {
  for_spreadsheet = """
    "1","right","portrait","1","1","'3-4","King, Jr.","Bo","8","","",""
    "1","right","portrait","1","2","'3-4","'True","Inés","'007","","",""
    2,left,padding,,,,,,,,,
    """
  plain = """
    1,right,portrait,1,1,3-4,"King, Jr.",Bo,8,,,
    1,right,portrait,1,2,3-4,True,Inés,007,,,
    2,left,padding,,,,,,,,,
    """
  roster = "class,surname,given name,id\n3-4,True,Inés,007\n3-4,\"King, Jr.\",Bo,8\n"
  page_plan = "rows 2\ncolumns 3\n"
  ran = run_on(roster, page_plan, "--signature 2")
  expect (ran.exit_code, ran.stdout) == (0, "{byte_order_mark}{header}{for_spreadsheet}\n")
  expect run_on(roster, page_plan, "--signature 2 --plain")
    == CommandResult { ..ran, stdout: "{header}{plain}\n" }
}

test "--plain can't go with --preview" with scenarios {
  ran = run_on(roster_of(["3A Wu Ng"]), small_plan, "--signature 2 --plain --preview")
  expect ran.exit_code == 2 and ran.stdout == ""
  expect ran.stderr.contains("--plain is for the CSV, so it can't go with --preview")
}

test "a note of several lines that can't hide a student is read" with scenarios {
  rows = """
    1,right,portrait,1,1,3A,Abbott,Sam,,,,
    1,right,portrait,1,2,3A,Wu,Li,,,,
    2,left,padding,,,,,,,,,
    """
  students = "3A,Wu,Li,\n3A,Abbott,Sam,\"retake\non Monday\"\n"
  roster = "class,surname,given name,notes\n{students}"
  page_plan = "rows 2\ncolumns 3\n"
  ran = run_on(roster, page_plan, "--signature 2 --plain")
  expect (ran.exit_code, ran.stdout) == (0, "{header}{rows}\n")
}

test "names each class whose lone portrait can't be helped, and still lays it out" with scenarios {
  rows = """
    1,right,portrait,1,1,A,Wu,,,,,
    2,left,portrait,1,1,B,Bo,,,,,
    2,left,portrait,2,1,B,Ng,,,,,
    """
  messages = """
    portrait-flow: 3 portraits in 2 pages, plus 0 blank pages to make 1 signature of 2
    portrait-flow: class A has to end with a lone portrait, since it has only one student
    portrait-flow: class B has to end with a lone portrait, since neither its last row nor any below it on that page has two free cells, and it keeps no later page with such a row
    """
  roster = "class,surname\nA,Wu\nB,Ng\nB,Bo\n"
  page_plan = "rows 2\ncolumns 1\n"
  expect run_on(roster, page_plan, "--signature 2") == CommandResult {
    exit_code: 1,
    stdout: "{byte_order_mark}{header}{rows}\n",
    stderr: "{messages}\n",
  }
}

const four_students = "class,surname\n3A,Diaz\n3A,Abbott\n3A,Cole\n3A,Baker\n"
const teacher_plan = "rows 2\ncolumns 3\nclass 3A\n  panel row 2 columns 2-3: Ms Okafor\n"

test "a lone portrait moves to a later page that its class keeps" with scenarios {
  rows = """
    1,right,panel,2,2,3A,,,,2,3,Ms Okafor
    1,right,portrait,1,1,3A,Abbott,,,,,
    1,right,portrait,1,2,3A,Baker,,,,,
    2,left,panel,1,1,3A,,,,1,3,Our trip
    2,left,portrait,2,1,3A,Cole,,,,,
    2,left,portrait,2,2,3A,Diaz,,,,,
    """
  page_plan = "{teacher_plan}  panel page 2 row 1: Our trip\n"
  ran = run_on(four_students, page_plan, "--signature 2 --plain")
  expect (ran.exit_code, ran.stdout) == (0, "{header}{rows}\n")
}

test "but not to a page that would be padding" with scenarios {
  rows = """
    1,right,panel,2,2,3A,,,,2,3,Ms Okafor
    1,right,portrait,1,1,3A,Abbott,,,,,
    1,right,portrait,1,2,3A,Baker,,,,,
    1,right,portrait,1,3,3A,Cole,,,,,
    1,right,portrait,2,1,3A,Diaz,,,,,
    2,left,padding,,,,,,,,,
    """
  ran = run_on(four_students, teacher_plan, "--signature 2 --plain")
  expect (ran.exit_code, ran.stdout) == (1, "{header}{rows}\n")
  expect ran.stderr.contains("class 3A has to end with a lone portrait")
}

test "one class can start on a spread" with scenarios {
  rows = """
    1,right,portrait,1,1,3A,Abbott,,,,,
    1,right,portrait,1,2,3A,Baker,,,,,
    2,left,portrait,1,1,3B,Cole,,,,,
    2,left,portrait,1,2,3B,Diaz,,,,,
    3,right,blank,,,,,,,,,
    4,left,portrait,1,1,3C,Evans,,,,,
    4,left,portrait,1,2,3C,Fox,,,,,
    5,right,portrait,1,1,3D,Gray,,,,,
    5,right,portrait,1,2,3D,Hill,,,,,
    6,left,padding,,,,,,,,,
    """
  students = "3A,Abbott\n3A,Baker\n3B,Cole\n3B,Diaz\n3C,Evans\n3C,Fox\n3D,Gray\n3D,Hill\n"
  roster = "class,surname\n{students}"
  page_plan = "rows 2\ncolumns 3\nclass 3A\nclass 3B\nclass 3C\n  start spread\n"
  ran = run_on(roster, page_plan, "--signature 2 --plain")
  expect (ran.exit_code, ran.stdout) == (0, "{header}{rows}\n")
}

test "a class starts later, with a warning, to keep its panels off the book's" with scenarios {
  rows = """
    1,right,panel,1,1,3A,,,,1,3,Class 3A
    1,right,portrait,2,1,3A,Abbott,,,,,
    1,right,portrait,2,2,3A,Baker,,,,,
    2,left,panel,1,1,,,,,1,3,Advert
    3,right,panel,1,1,3B,,,,1,3,Class 3B
    3,right,portrait,2,1,3B,Cole,,,,,
    3,right,portrait,2,2,3B,Diaz,,,,,
    4,left,padding,,,,,,,,,
    """
  messages = """
    portrait-flow: warning: plan.txt: class 3B would have started on page 2, but starts on page 3, to keep its panels clear of the book's
    portrait-flow: 4 portraits in 3 pages, plus 1 blank page to make 1 signature of 4
    """
  panels = "book\n  panel page 2 row 1: Advert\nevery class\n  panel row 1: Class \{class}\n"
  roster = "class,surname\n3A,Abbott\n3A,Baker\n3B,Cole\n3B,Diaz\n"
  page_plan = "rows 2\ncolumns 3\n{panels}"
  expect run_on(roster, page_plan, "--signature 4 --plain")
    == CommandResult { stdout: "{header}{rows}\n", stderr: "{messages}\n" }
}

test "classes share a page, and their titles move down with them" with scenarios {
  page_plan = """
    rows 4
    columns 3
    start row
    every class
      panel row 1: Class \{class}
    """
  rows = """
    1,right,panel,1,1,3A,,,,1,3,Class 3A
    1,right,portrait,2,1,3A,Abbott,,,,,
    1,right,portrait,2,2,3A,Baker,,,,,
    1,right,portrait,2,3,3A,Cole,,,,,
    1,right,panel,3,1,3B,,,,3,3,Class 3B
    1,right,portrait,4,1,3B,Diaz,,,,,
    1,right,portrait,4,2,3B,Evans,,,,,
    2,left,portrait,1,1,3B,Fox,,,,,
    2,left,portrait,1,2,3B,Gray,,,,,
    2,left,panel,2,1,3C,,,,2,3,Class 3C
    2,left,portrait,3,1,3C,Hill,,,,,
    2,left,portrait,3,2,3C,Ito,,,,,
    """
  roster = roster_of(["3A Abbott Baker Cole", "3B Diaz Evans Fox Gray", "3C Hill Ito"])
  ran = run_on(roster, page_plan, "--signature 2 --plain")
  expect (ran.exit_code, ran.stdout) == (0, "{header}{rows}\n")
}

test "a title isn't stranded at the foot of a page" with scenarios {
  page_plan = """
    rows 3
    columns 3
    start row
    every class
      panel row 1: Class \{class}
    """
  rows = """
    1,right,panel,1,1,3A,,,,1,3,Class 3A
    1,right,portrait,2,1,3A,Abbott,,,,,
    1,right,portrait,2,2,3A,Baker,,,,,
    2,left,panel,1,1,3B,,,,1,3,Class 3B
    2,left,portrait,2,1,3B,Cole,,,,,
    2,left,portrait,2,2,3B,Diaz,,,,,
    """
  roster = roster_of(["3A Abbott Baker", "3B Cole Diaz"])
  ran = run_on(roster, page_plan, "--signature 2 --plain")
  expect (ran.exit_code, ran.stdout) == (0, "{header}{rows}\n")
}

test "a class starts below the book's panel, and its later panels keep their rows" with scenarios {
  page_plan = """
    rows 4
    columns 3
    start row
    book
      panel page 1 row 1: Year 3
    every class
      panel row 1: Class \{class}
    class 3A
      panel page 2 row 2: Our trip
    """
  rows = """
    1,right,panel,1,1,,,,,1,3,Year 3
    1,right,panel,2,1,3A,,,,2,3,Class 3A
    1,right,portrait,3,1,3A,Abbott,,,,,
    1,right,portrait,3,2,3A,Baker,,,,,
    2,left,panel,2,1,3A,,,,2,3,Our trip
    2,left,panel,3,1,3B,,,,3,3,Class 3B
    2,left,portrait,4,1,3B,Cole,,,,,
    2,left,portrait,4,2,3B,Diaz,,,,,
    3,right,padding,,,,,,,,,
    4,left,padding,,,,,,,,,
    """
  roster = roster_of(["3A Abbott Baker", "3B Cole Diaz"])
  ran = run_on(roster, page_plan, "--signature 4 --plain")
  expect (ran.exit_code, ran.stdout) == (0, "{header}{rows}\n")
}

test "a class takes the next page if it would end alone from a lower row" with scenarios {
  page_plan = """
    rows 3
    columns 3
    start row
    class 3A
    class 3B
      panel row 2 columns 2-3: Mr Lind
    """
  rows = """
    1,right,portrait,1,1,3A,Abbott,,,,,
    1,right,portrait,1,2,3A,Baker,,,,,
    2,left,panel,2,2,3B,,,,2,3,Mr Lind
    2,left,portrait,1,1,3B,Cole,,,,,
    2,left,portrait,1,2,3B,Diaz,,,,,
    2,left,portrait,3,1,3B,Evans,,,,,
    2,left,portrait,3,2,3B,Fox,,,,,
    """
  roster = roster_of(["3A Abbott Baker", "3B Cole Diaz Evans Fox"])
  ran = run_on(roster, page_plan, "--signature 2 --plain")
  expect (ran.exit_code, ran.stdout) == (0, "{header}{rows}\n")
}

test "one class can start on a row" with scenarios {
  page_plan = """
    rows 3
    columns 3
    class 3A
    class 3B
      start row
    """
  rows = """
    1,right,portrait,1,1,3A,Abbott,,,,,
    1,right,portrait,1,2,3A,Baker,,,,,
    1,right,portrait,2,1,3B,Cole,,,,,
    1,right,portrait,2,2,3B,Diaz,,,,,
    2,left,portrait,1,1,3C,Evans,,,,,
    2,left,portrait,1,2,3C,Fox,,,,,
    """
  roster = roster_of(["3A Abbott Baker", "3B Cole Diaz", "3C Evans Fox"])
  ran = run_on(roster, page_plan, "--signature 2 --plain")
  expect (ran.exit_code, ran.stdout) == (0, "{header}{rows}\n")
}

test "classes that share pages are each kept on one spread" with scenarios {
  page_plan = """
    rows 3
    columns 3
    start row
    keep together
    book
      panel page 1 row 1: Year 3
    """
  rows = """
    1,right,panel,1,1,,,,,1,3,Year 3
    1,right,portrait,2,1,3A,Abbott,,,,,
    1,right,portrait,2,2,3A,Baker,,,,,
    2,left,portrait,1,1,3B,Cole,,,,,
    2,left,portrait,1,2,3B,Diaz,,,,,
    2,left,portrait,1,3,3B,Evans,,,,,
    2,left,portrait,2,1,3B,Fox,,,,,
    2,left,portrait,2,2,3B,Gray,,,,,
    2,left,portrait,3,1,3C,Hill,,,,,
    2,left,portrait,3,2,3C,Ito,,,,,
    2,left,portrait,3,3,3C,Jones,,,,,
    3,right,portrait,1,1,3C,Khan,,,,,
    3,right,portrait,1,2,3C,Lee,,,,,
    4,left,padding,,,,,,,,,
    """
  roster =
    roster_of(["3A Abbott Baker", "3B Cole Diaz Evans Fox Gray", "3C Hill Ito Jones Khan Lee"])
  ran = run_on(roster, page_plan, "--signature 4 --plain")
  expect (ran.exit_code, ran.stdout) == (0, "{header}{rows}\n")
}

test "a class that's too large for a spread is still laid out, with a warning" with scenarios {
  page_plan = """
    rows 1
    columns 3
    class 3A
      keep together
    """
  rows = """
    1,right,portrait,1,1,3A,Abbott,,,,,
    1,right,portrait,1,2,3A,Baker,,,,,
    1,right,portrait,1,3,3A,Cole,,,,,
    2,left,portrait,1,1,3A,Diaz,,,,,
    2,left,portrait,1,2,3A,Evans,,,,,
    2,left,portrait,1,3,3A,Fox,,,,,
    3,right,portrait,1,1,3A,Gray,,,,,
    3,right,portrait,1,2,3A,Hill,,,,,
    4,left,portrait,1,1,3B,Ito,,,,,
    4,left,portrait,1,2,3B,Jones,,,,,
    4,left,portrait,1,3,3B,Khan,,,,,
    5,right,portrait,1,1,3B,Lee,,,,,
    5,right,portrait,1,2,3B,Moss,,,,,
    6,left,padding,,,,,,,,,
    """
  roster =
    roster_of(["3A Abbott Baker Cole Diaz Evans Fox Gray Hill", "3B Ito Jones Khan Lee Moss"])
  ran = run_on(roster, page_plan, "--signature 2 --plain")
  expect (ran.exit_code, ran.stdout) == (0, "{header}{rows}\n")
  expect ran.stderr.lines()[0]
    == "portrait-flow: warning: plan.txt: class 3A can't be kept together, since it doesn't fit even on an empty spread"
}

test "keep together is refused if the plan has it twice" with scenarios {
  page_plan = "rows 2\ncolumns 3\nkeep together\nevery class\n  keep together\n"
  roster = roster_of(["3A Abbott Baker"])
  expect run_on(roster, page_plan, "--signature 2 --plain")
    == refusal("plan.txt:5: \"keep together\" is given twice")
}

test "a page last panel ends the signature, after the padding" with scenarios {
  page_plan = """
    rows 2
    columns 2
    book
      panel page last: Autographs
    """
  rows = """
    1,right,portrait,1,1,3A,Abbott,,,,,
    1,right,portrait,1,2,3A,Baker,,,,,
    2,left,portrait,1,1,3B,Cole,,,,,
    2,left,portrait,1,2,3B,Diaz,,,,,
    3,right,padding,,,,,,,,,
    4,left,padding,,,,,,,,,
    5,right,padding,,,,,,,,,
    6,left,padding,,,,,,,,,
    7,right,padding,,,,,,,,,
    8,left,panel,1,1,,,,,2,2,Autographs
    """
  roster = roster_of(["3A Abbott Baker", "3B Cole Diaz"])
  ran = run_on(roster, page_plan, "--signature 8 --plain")
  expect (ran.exit_code, ran.stdout) == (0, "{header}{rows}\n")
  expect ran.stderr.contains(" in 3 pages, plus 5 blank pages to ")
}

test "two page last panels are listed in the plan's order" with scenarios {
  page_plan = """
    rows 2
    columns 2
    start row
    book
      panel page last row 2 column 2: Printed by Hillside Press
      panel page last row 1: Autographs
    every class
      panel row 1: Class \{class}
    """
  rows = """
    1,right,panel,1,1,3A,,,,1,2,Class 3A
    1,right,portrait,2,1,3A,Abbott,,,,,
    1,right,portrait,2,2,3A,Baker,,,,,
    2,left,portrait,1,1,3A,Cole,,,,,
    2,left,portrait,1,2,3A,Diaz,,,,,
    2,left,portrait,2,1,3A,Evans,,,,,
    2,left,portrait,2,2,3A,Fox,,,,,
    3,right,panel,1,1,3B,,,,1,2,Class 3B
    3,right,portrait,2,1,3B,Gray,,,,,
    3,right,portrait,2,2,3B,Hill,,,,,
    4,left,portrait,1,1,3B,Ito,,,,,
    4,left,portrait,1,2,3B,Jones,,,,,
    5,right,panel,1,1,3C,,,,1,2,Class 3C
    5,right,portrait,2,1,3C,Khan,,,,,
    5,right,portrait,2,2,3C,Lee,,,,,
    6,left,padding,,,,,,,,,
    7,right,padding,,,,,,,,,
    8,left,panel,2,2,,,,,2,2,Printed by Hillside Press
    8,left,panel,1,1,,,,,1,2,Autographs
    """
  roster =
    roster_of(["3A Abbott Baker Cole Diaz Evans Fox", "3B Gray Hill Ito Jones", "3C Khan Lee"])
  ran = run_on(roster, page_plan, "--signature 4 --plain")
  expect (ran.exit_code, ran.stdout) == (0, "{header}{rows}\n")
  expect ran.stderr.contains(" in 6 pages, plus 2 blank pages to ")
}

test "only the empty pages after everything else are padding" with scenarios {
  page_plan = """
    rows 2
    columns 2
    book
      panel page last row 2: Credits
      panel page 3: Sports day
    """
  rows = """
    1,right,portrait,1,1,3A,Abbott,,,,,
    1,right,portrait,1,2,3A,Baker,,,,,
    2,left,blank,,,,,,,,,
    3,right,panel,1,1,,,,,2,2,Sports day
    4,left,padding,,,,,,,,,
    5,right,panel,2,1,,,,,2,2,Credits
    """
  roster = roster_of(["3A Abbott Baker"])
  ran = run_on(roster, page_plan, "--signature 5 --plain")
  expect (ran.exit_code, ran.stdout) == (0, "{header}{rows}\n")
  expect ran.stderr.contains(" in 4 pages, plus 1 blank page to ")
}

test "a page last panel may leave no padding" with scenarios {
  page_plan = """
    rows 2
    columns 2
    book
      panel page 1: Hillside School
      panel column 1 page last: Autographs
    """
  rows = """
    1,right,panel,1,1,,,,,2,2,Hillside School
    2,left,portrait,1,1,3A,Abbott,,,,,
    2,left,portrait,1,2,3A,Baker,,,,,
    3,right,portrait,1,1,3B,Cole,,,,,
    3,right,portrait,1,2,3B,Diaz,,,,,
    4,left,panel,1,1,,,,,2,1,Autographs
    """
  roster = roster_of(["3A Abbott Baker", "3B Cole Diaz"])
  ran = run_on(roster, page_plan, "--signature 4 --plain")
  expect (ran.exit_code, ran.stdout) == (0, "{header}{rows}\n")
  expect ran.stderr.contains(" in 4 pages, plus 0 blank pages to ")
  expect run_on(roster, page_plan, "--signature 4").stdout == byte_order_mark + ran.stdout
}

test "the preview draws a page last panel like any other" with scenarios {
  drawing = """
                                 ┌ 1: 3A ────────────────────┐
                                 │ Abbott       Baker        │
                                 │                           │
                                 │                           │
                                 │ ·            ·            │
                                 │                           │
                                 └───────────────────────────┘

    ┌ 2 (padding) ──────────────┐┌ 3 (padding) ──────────────┐
    │                           ││                           │
    │                           ││                           │
    │                           ││                           │
    │                           ││                           │
    │                           ││                           │
    └───────────────────────────┘└───────────────────────────┘

    ┌ 4 ────────────────────────┐
    │ ·            ·            │
    │                           │
    │                           │
    │ ░░░░░░ Autographs ░░░░░░░ │
    │ ░░░░░░░░░░░░░░░░░░░░░░░░░ │
    └───────────────────────────┘
    """
  roster = "class,surname\n3A,Abbott\n3A,Baker\n"
  page_plan = "rows 2\ncolumns 2\nbook\n  panel page last row 2: Autographs\n"
  ran = run_on(roster, page_plan, "--signature 4 --preview")
  expect (ran.exit_code, ran.stdout) == (0, "{drawing}\n\n")
  expect ran.stderr.contains(" in 2 pages, plus 2 blank pages to ")
}

test "page last is refused below a class" with scenarios {
  page_plan = "rows 2\ncolumns 2\nclass 3A\n  panel page last row 2: Our trip\n"
  roster = roster_of(["3A Abbott Baker"])
  expect run_on(roster, page_plan, "--signature 4 --plain")
    == refusal("plan.txt:4: a panel with \"page last\" has to be below \"book\"")
}

test "warns of a student who may be listed twice" with scenarios {
  roster = "class,surname\n3A,Wu\n3A,Wu\n"
  ran = run_on(roster, title_plan, "--signature 2")
  expect ran.exit_code == 0 and ran.stdout.count(",Wu,") == 2
  expect ran.stderr.lines()[0]
    == "portrait-flow: warning: roster.csv:3: Wu is also on line 2, and both get a cell"
}

// The CSV has these rows, and both it and the preview come with just this warning.
fn expect_warning(roster: Str, rows: Str, warning: Str, page_plan: Str = small_plan) {
  ran = run_on(roster, page_plan, "--signature 1 --plain")
  expect (ran.exit_code, ran.stdout) == (0, "{header}{rows}\n")
  expect ran.stderr.lines().filter(line => line.contains("warning"))
    == ["portrait-flow: warning: {warning}"]
  drawn = run_on(roster, page_plan, "--signature 1 --preview")
  expect (drawn.exit_code, drawn.stderr) == (0, ran.stderr)
}

test "warns of a student whose id has lost its zeros" with scenarios {
  roster = "class,surname,given name,id\n3A,Abbott,Sam,007\n3A,Abbott,Sam,7\n"
  rows = """
    1,right,portrait,1,1,3A,Abbott,Sam,007,,,
    1,right,portrait,1,2,3A,Abbott,Sam,7,,,
    """
  expect_warning(roster, rows, "roster.csv:3: Sam Abbott is also on line 2, and both get a cell")
}

test "warns of one whose id is in capitals, past a namesake with another id" with scenarios {
  roster = "class,surname,given name,id\n3A,Abbott,Sam,ab1\n3A,Abbott,Sam,cd2\n3A,Abbott,Sam,AB1\n"
  rows = """
    1,right,portrait,1,1,3A,Abbott,Sam,ab1,,,
    1,right,portrait,1,2,3A,Abbott,Sam,cd2,,,
    1,right,portrait,1,3,3A,Abbott,Sam,AB1,,,
    """
  expect_warning(roster, rows, "roster.csv:4: Sam Abbott is also on line 2, and both get a cell")
}

test "warns of a student who may have changed class" with scenarios {
  roster = "class,surname,given name\n3A,Baker,Jo\n3A,Abbott,Sam\n3B,Cole,Mia\n3B,Abbott,Sam\n"
  rows = """
    1,right,portrait,1,1,3A,Abbott,Sam,,,,
    1,right,portrait,1,2,3A,Baker,Jo,,,,
    2,left,portrait,1,1,3B,Abbott,Sam,,,,
    2,left,portrait,1,2,3B,Cole,Mia,,,,
    """
  expect_warning(roster, rows, "roster.csv:5: Sam Abbott is also on line 3, and both get a cell")
}

test "warns of ignored columns that may hold the given names and ids" with scenarios {
  roster = "class,surname,forename,pupil id\n3A,Smith,Zoe,1\n3A,Jones,Al,2\n"
  rows = """
    1,right,portrait,1,1,3A,Jones,,,,,
    1,right,portrait,1,2,3A,Smith,,,,,
    """
  warning = `roster.csv:1: the columns "forename", "pupil id" are ignored. `
    + `A column of given names needs the heading "given name". `
    + `A column of ids needs the heading "id"`
  expect_warning(roster, rows, warning)
}

test "warns of a stray space in a class's name, and keeps two classes" with scenarios {
  roster = "class,surname\n3A,Abbott\n3 A,Baker\n3A,Cole\n3 A,Diaz\n"
  rows = """
    1,right,portrait,1,1,3A,Abbott,,,,,
    1,right,portrait,1,2,3A,Cole,,,,,
    2,left,portrait,1,1,3 A,Baker,,,,,
    2,left,portrait,1,2,3 A,Diaz,,,,,
    """
  problem = "class 3 A differs from class 3A only in its spaces"
  expect_warning(roster, rows, "roster.csv:3: {problem}, and is laid out as a separate class")
}

test "warns that giving a class a panel has moved it to the front" with scenarios {
  roster = "class,surname\n1A,Abbott\n1A,Baker\n2A,Cole\n2A,Diaz\n3A,Evans\n3A,Fox\n"
  rows = """
    1,right,panel,1,1,3A,,,,1,3,Ms Okafor
    1,right,portrait,2,1,3A,Evans,,,,,
    1,right,portrait,2,2,3A,Fox,,,,,
    2,left,portrait,1,1,1A,Abbott,,,,,
    2,left,portrait,1,2,1A,Baker,,,,,
    3,right,portrait,1,1,2A,Cole,,,,,
    3,right,portrait,1,2,2A,Diaz,,,,,
    """
  warning = "plan.txt: class 3A comes before class 1A, which the plan doesn't name. "
    + "Naming every class in the plan sets their order"
  expect_warning(roster, rows, warning, "{small_plan}class 3A\n  panel row 1: Ms Okafor\n")
}

test "ditto marks that would lose a student are refused" with scenarios {
  roster = """
    class,surname,given name,notes
    3A,Abbott,Sam,retake
    3A,Avery,Tom,"
    3A,Baker,Jo,"
    3A,Wu,Li,
    """
  problem = "quotes join this line to the next, so a student could be lost between them"
  advice = "Remove any stray quote, such as a ditto mark, or put the cell's text on one line"
  expect run_on(roster, title_plan, "--signature 2") == refusal("roster.csv:3: {problem}. {advice}")
}

test "a mistake is reported with its file and line, and nothing is laid out" with scenarios {
  (rows, message) = each(
    ("3A,Wu\n3A,Ng\n", "plan.txt:3: the roster has nobody in class 3B"),
    ("3A,\n", "roster.csv:2: the surname is empty"),
    ("", "roster.csv: there are no students"),
  )
  expect run_on("class,surname\n{rows}", "{small_plan}class 3B", "--signature 2")
    == refusal(message)
}

test "a file that can't be read is named" with scenarios {
  with_files(roster_of(["3A Wu Ng"]), small_plan, () => {
    expect run_command("roster.csv x -s 4") == refusal("x: no such file or folder")
  })

  expect run_on(concat(["class,surname\n3A,Pe", [0xf1], "a\n"]), small_plan, "--signature 2")
    == refusal("roster.csv: it isn't UTF-8 text. Save it as UTF-8, so that its accents are kept")
}

test "the signature has to be given, and be at least 1" with scenarios {
  options = each("", "--signature 0", "--signature -4", "--signature x")
  ran = run_on(roster_of(["3A Wu Ng"]), small_plan, options)
  expect ran.exit_code == 2 and ran.stdout == "" and ran.stderr.contains("--signature")
}

test "a reader that goes away ends the tool with 141" with scenarios {
  with_files(one_class, title_plan, () => {
    process = start_command("roster.csv plan.txt --signature 2")
    process.close_output()
    expect process.wait_for_exit(1m) == 141
  })
}

test "a surname sorts without its variation selector, and is printed with it" with scenarios {
  roster = """
    class,surname,given name
    3A,Zhang,Wei
    3A,\u{fe0f}Abbott,Sam
    3A,Lee,Zoe
    3A,Leeson,Bo
    3A,Lee\u{fe0f},Amy
    3A,Baker,Jo
    """
  rows = """
    1,right,portrait,1,1,3A,\u{fe0f}Abbott,Sam,,,,
    1,right,portrait,1,2,3A,Baker,Jo,,,,
    1,right,portrait,1,3,3A,Lee\u{fe0f},Amy,,,,
    1,right,portrait,2,1,3A,Lee,Zoe,,,,
    1,right,portrait,2,2,3A,Leeson,Bo,,,,
    1,right,portrait,2,3,3A,Zhang,Wei,,,,
    """
  ran = run_on(roster, small_plan, "--signature 1 --plain")
  expect (ran.exit_code, ran.stdout) == (0, "{header}{rows}\n")
}

test "so does a Japanese surname, and a given name with a Hangul filler" with scenarios {
  roster = """
    class,surname,given name,id
    3A,辻本,Ren,1
    3A,辻,Yui,2
    3A,辻\u{e0100},Aoi,3
    3B,Lee,Zoe,4
    3B,Lee,\u{3164}Amy,5
    3B,Lee,Amy,6
    """
  rows = """
    1,right,portrait,1,1,3A,辻\u{e0100},Aoi,3,,,
    1,right,portrait,1,2,3A,辻,Yui,2,,,
    1,right,portrait,1,3,3A,辻本,Ren,1,,,
    2,left,portrait,1,1,3B,Lee,\u{3164}Amy,5,,,
    2,left,portrait,1,2,3B,Lee,Amy,6,,,
    2,left,portrait,1,3,3B,Lee,Zoe,4,,,
    """
  ran = run_on(roster, small_plan, "--signature 1 --plain")
  expect (ran.exit_code, ran.stdout) == (0, "{header}{rows}\n")
}

// A zero-width space, a soft hyphen, a direction mark, a word joiner and a byte-order mark, which
// are the invisible characters that pasted text tends to have. names.tests tries all the others.
const pasted_marks: List<Char> = ['\u{200b}', '\u{ad}', '\u{200e}', '\u{2060}', '\u{feff}']

// The exit code, the cells of the CSV as a person sees them, and the number of messages.
fn as_seen(ran: CommandResult) -> (Int, List<List<Text>>, Int) {
  var seen = copy ran.stdout
  for mark in pasted_marks { seen = seen.replace("{mark}", "") }
  (ran.exit_code, csv.rows(seen, ','), ran.stderr.lines().size)
}

test "an invisible character changes nothing, in any cell or any part of the plan" with scenarios {
  roster = "class,surname,first name,id\n3A,Wu,Li,1\n4B,Ng,Al,2\n3A,Wu,Al,\n"
    + each("4B,Roy,,", "3A,Wu,Li,", "4B,Roy,,1", "4B,,Jo,", ",Roy,Jo,")
  page_plan = "rows 3\ncolumns 2\nclass 4B\npanel row 1: Hi\nclass 3A\nclass 4B\npanel page 2"
  options = "--signature 2"
  expected = as_seen(run_on(roster, page_plan, options))
  for at in 0..=roster.char_count() {
    marked = with_inserted(roster, at, pasted_marks[at % pasted_marks.size])
    expect as_seen(run_on(marked, page_plan, options)) == expected
  }

  for at in 0..=page_plan.char_count() {
    marked = with_inserted(page_plan, at, pasted_marks[at % pasted_marks.size])
    expect as_seen(run_on(roster, marked, options)) == expected
  }
}

test "accents, hyphens and apostrophes don't upset surname order" with scenarios {
  roster = """
    class,surname,given name,id
    3A,Smithers,Joe,1
    3A,Müller,Zoe,2
    3A,Ødegaard,Liv,3
    3A,Smith-Jones,Ava,4
    3A,Müller,Anna,5
    3A,Dean,Holly,6
    3A,O'Brien,Niamh,7
    3A,Muller,Anna,8
    3A,Smith,Noah,9
    3A,de la Cruz,Mateo,10
    3A,Oakes,Tom,11
    3A,Álvarez,Inés,12
    """
  rows = """
    1,right,portrait,1,1,3A,Álvarez,Inés,12,,,
    1,right,portrait,1,2,3A,de la Cruz,Mateo,10,,,
    1,right,portrait,1,3,3A,Dean,Holly,6,,,
    1,right,portrait,1,4,3A,Müller,Anna,5,,,
    1,right,portrait,2,1,3A,Muller,Anna,8,,,
    1,right,portrait,2,2,3A,Müller,Zoe,2,,,
    1,right,portrait,2,3,3A,Oakes,Tom,11,,,
    1,right,portrait,2,4,3A,O'Brien,Niamh,7,,,
    1,right,portrait,3,1,3A,Ødegaard,Liv,3,,,
    1,right,portrait,3,2,3A,Smith,Noah,9,,,
    1,right,portrait,3,3,3A,Smith-Jones,Ava,4,,,
    1,right,portrait,3,4,3A,Smithers,Joe,1,,,
    """
  ran = run_on(roster, "rows 3\ncolumns 4\n", "--signature 1 --plain")
  expect (ran.exit_code, ran.stdout) == (0, "{header}{rows}\n")
  expect ran.stderr.contains("12 portraits in 1 page")
}

test "a spreadsheet's untidy export is read, and its class spelled one way" with scenarios {
  roster = "\u{feff}Student ID;Last Name;First_Name;Notes;CLASS\r\n"
    + "1;Wu;Li;;Oak\r\n;;;;\r\n2;King, Jr.; Bo  Jo ;retake;OAK\r\n3;Abbott;Sam;; oak\r\n"
  page_plan = "rows 2\ncolumns 3\nclass oAK\n  panel row 1: Class \{class}\n"
  rows = """
    1,right,panel,1,1,Oak,,,,1,3,Class Oak
    1,right,portrait,2,1,Oak,Abbott,Sam,3,,,
    1,right,portrait,2,2,Oak,"King, Jr.",Bo Jo,2,,,
    1,right,portrait,2,3,Oak,Wu,Li,1,,,
    2,left,padding,,,,,,,,,
    """
  ran = run_on(roster, page_plan, "--signature 2 --plain")
  expect (ran.exit_code, ran.stdout) == (0, "{header}{rows}\n")
  expect ran.stderr.contains("3 portraits in 1 page")
}

test "a repeated id is reported before a mistake on a later line" with scenarios {
  roster = "class,surname,given name,id\n3A,Abbott,Sam,7\n3B,Baker,Jo,7\n3B,,Mia,8\n"
  page_plan = "rows 2\ncolumns 3\n"
  expect run_on(roster, page_plan, "--signature 2 --plain")
    == refusal("roster.csv:3: the id 7 is also on line 2")
}

test "two panels of one class that overlap are refused, with their page" with scenarios {
  page_plan = """
    rows 3
    columns 3
    start spread
    every class
      panel row 1: Class \{class}
    class 3A
      panel rows 1-2 column 3: Ms Okafor
    """
  roster = roster_of(["3A Abbott Baker"])
  expect run_on(roster, page_plan, "--signature 2 --plain")
    == refusal("plan.txt:7: on page 2, this panel overlaps the one from line 5")
}

test "one class's last portrait gets company though another's can't" with scenarios {
  page_plan = "rows 3\ncolumns 3\nclass 3A\n  panel row 2 column 2: Ms Okafor\n"
  rows = """
    1,right,panel,2,2,3A,,,,2,2,Ms Okafor
    1,right,portrait,1,1,3A,Abbott,,,,,
    1,right,portrait,1,2,3A,Baker,,,,,
    1,right,portrait,2,1,3A,Cole,,,,,
    1,right,portrait,2,3,3A,Diaz,,,,,
    1,right,portrait,3,1,3A,Evans,,,,,
    1,right,portrait,3,2,3A,Fox,,,,,
    2,left,portrait,1,1,3B,Gray,,,,,
    """
  roster = roster_of(["3A Abbott Baker Cole Diaz Evans Fox", "3B Gray"])
  ran = run_on(roster, page_plan, "--signature 2 --plain")
  expect (ran.exit_code, ran.stdout) == (1, "{header}{rows}\n")
  expect ran.stderr.contains(
    "class 3B has to end with a lone portrait, since it has only one student"
  )
}

test "a page last panel shares its page with a class that fits around it" with scenarios {
  page_plan = "rows 2\ncolumns 2\nbook\n  panel page last row 1: Autographs\n"
  rows = """
    1,right,portrait,1,1,3A,Abbott,,,,,
    1,right,portrait,1,2,3A,Baker,,,,,
    2,left,panel,1,1,,,,,1,2,Autographs
    2,left,portrait,2,1,3B,Cole,,,,,
    2,left,portrait,2,2,3B,Diaz,,,,,
    """
  roster = roster_of(["3A Abbott Baker", "3B Cole Diaz"])
  ran = run_on(roster, page_plan, "--signature 2 --plain")
  expect (ran.exit_code, ran.stdout) == (0, "{header}{rows}\n")
  expect ran.stderr.contains("in 2 pages, plus 0 blank pages")
}

test "a page last panel adds a signature if the last page is full" with scenarios {
  page_plan = "rows 2\ncolumns 2\nbook\n  panel page last row 1: Autographs\n"
  rows = """
    1,right,portrait,1,1,3A,Abbott,,,,,
    1,right,portrait,1,2,3A,Baker,,,,,
    2,left,portrait,1,1,3B,Cole,,,,,
    2,left,portrait,1,2,3B,Diaz,,,,,
    2,left,portrait,2,1,3B,Evans,,,,,
    2,left,portrait,2,2,3B,Fox,,,,,
    3,right,padding,,,,,,,,,
    4,left,panel,1,1,,,,,1,2,Autographs
    """
  roster = roster_of(["3A Abbott Baker", "3B Cole Diaz Evans Fox"])
  ran = run_on(roster, page_plan, "--signature 2 --plain")
  expect (ran.exit_code, ran.stdout) == (0, "{header}{rows}\n")
  expect ran.stderr.contains("in 3 pages, plus 1 blank page")
}

test "the preview shortens a name, and parts two classes behind a panel" with scenarios {
  roster = """
    class,surname,given name
    3A,Featherstonehaugh,Jo
    3A,Abbott,Sam
    3B,Diaz,Ana
    3B,Cole,Mia
    """
  page_plan = "rows 2\ncolumns 3\nstart row\nbook\n  panel page 1 column 3: Crest\n"
  drawing = """
    ┌ 1: 3A, 3B ─────────────────────────────┐
    │ Abbott       Featherston… ░░░░░░░░░░░░ │
    │ Sam          Jo           ░░░░░░░░░░░░ │
    ├───────────────────────────░░ Crest ░░░─┤
    │ Cole         Diaz         ░░░░░░░░░░░░ │
    │ Mia          Ana          ░░░░░░░░░░░░ │
    └────────────────────────────────────────┘
    """
  on_the_right = drawing.lines().map(line => "{" ".repeat(42)}{line}\n").join("")
  ran = run_on(roster, page_plan, "--signature 1 --preview")
  expect (ran.exit_code, ran.stdout) == (0, "{on_the_right}\n")
  expect ran.stderr.contains("4 portraits in 1 page")
}
