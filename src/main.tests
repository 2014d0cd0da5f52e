// These tests run the real main on a simulated machine.
import server/scenarios { CommandResult, start_command }
import ./command { byte_order_mark, header, roster_of, run_on, with_files }

const one_class =
  "class,surname,given name,id\n3A,Wu,Li,1\n3A,Ávila,Jo,2\n3A,Ng,\"Al\",3\n3A,Bo,,4\n"

const title_plan =
  "rows 3\ncolumns 3\nstart page\nclass 3A\npanel page 1 row 1 columns 1-3: Title\n"

test "prints the layout and a summary" with scenarios {
  rows = """
    1,right,panel,1,1,3A,,,,1,3,Title
    1,right,portrait,2,1,3A,Ávila,Jo,2,,,
    1,right,portrait,2,2,3A,Bo,,4,,,
    1,right,portrait,3,1,3A,Ng,Al,3,,,
    1,right,portrait,3,2,3A,Wu,Li,1,,,
    2,left,padding,,,,,,,,,
    """
  expect run_on(one_class, title_plan, "--signature 2") == CommandResult {
    stdout: "{byte_order_mark}{header}{rows}\n",
    stderr: "portrait-flow: 4 portraits in 1 page, plus 1 blank page to make 1 signature of 2\n",
  }
}

test "--preview draws the same layout" with scenarios {
  drawn = run_on(one_class, title_plan, "--signature 2 --preview")
  expect drawn.exit_code == 0
    and drawn.stderr == run_on(one_class, title_plan, "--signature 2").stderr
  expect drawn.stdout.contains("│ Ávila        Bo           ·            │")
}

test "the CSV is for a spreadsheet, or with --plain for the printer's software" with scenarios {
  for_spreadsheet = """
    "1","right","portrait","1","1","'3-4","King, Jr.","Bo","8","","",""
    "1","right","portrait","1","2","'3-4","'True","Inés","'007","","",""
    2,left,padding,,,,,,,,,
    """
  plain = """
    1,right,portrait,1,1,3-4,"King, Jr.",Bo,8,,,
    1,right,portrait,1,2,3-4,True,Inés,007,,,
    2,left,padding,,,,,,,,,
    """
  roster = "class,surname,given name,id\n3-4,True,Inés,007\n3-4,\"King, Jr.\",Bo,8\n"
  page_plan = "rows 2\ncolumns 3\n"
  ran = run_on(roster, page_plan, "--signature 2")
  expect (ran.exit_code, ran.stdout) == (0, "{byte_order_mark}{header}{for_spreadsheet}\n")
  expect run_on(roster, page_plan, "--signature 2 --plain")
    == CommandResult { ..ran, stdout: "{header}{plain}\n" }
}

test "a note of several lines that can't hide a student is read" with scenarios {
  rows = """
    1,right,portrait,1,1,3A,Abbott,Sam,,,,
    1,right,portrait,1,2,3A,Wu,Li,,,,
    2,left,padding,,,,,,,,,
    """
  students = "3A,Wu,Li,\n3A,Abbott,Sam,\"retake\non Monday\"\n"
  roster = "class,surname,given name,notes\n{students}"
  page_plan = "rows 2\ncolumns 3\n"
  ran = run_on(roster, page_plan, "--signature 2 --plain")
  expect (ran.exit_code, ran.stdout) == (0, "{header}{rows}\n")
}

test "names each class whose lone portrait can't be helped, and still lays it out" with scenarios {
  rows = """
    1,right,portrait,1,1,A,Wu,,,,,
    2,left,portrait,1,1,B,Bo,,,,,
    2,left,portrait,2,1,B,Ng,,,,,
    """
  messages = """
    portrait-flow: 3 portraits in 2 pages, plus 0 blank pages to make 1 signature of 2
    portrait-flow: class A has to end with a lone portrait, since it has only one student
    portrait-flow: class B has to end with a lone portrait, since neither its last row nor any below it on that page has two free cells, and it keeps no later page with such a row
    """
  roster = "class,surname\nA,Wu\nB,Ng\nB,Bo\n"
  page_plan = "rows 2\ncolumns 1\n"
  expect run_on(roster, page_plan, "--signature 2") == CommandResult {
    exit_code: 1,
    stdout: "{byte_order_mark}{header}{rows}\n",
    stderr: "{messages}\n",
  }
}

const four_students = "class,surname\n3A,Diaz\n3A,Abbott\n3A,Cole\n3A,Baker\n"
const teacher_plan = "rows 2\ncolumns 3\nclass 3A\n  panel row 2 columns 2-3: Ms Okafor\n"

test "a lone portrait moves to a later page that its class keeps" with scenarios {
  rows = """
    1,right,panel,2,2,3A,,,,2,3,Ms Okafor
    1,right,portrait,1,1,3A,Abbott,,,,,
    1,right,portrait,1,2,3A,Baker,,,,,
    2,left,panel,1,1,3A,,,,1,3,Our trip
    2,left,portrait,2,1,3A,Cole,,,,,
    2,left,portrait,2,2,3A,Diaz,,,,,
    """
  page_plan = "{teacher_plan}  panel page 2 row 1: Our trip\n"
  ran = run_on(four_students, page_plan, "--signature 2 --plain")
  expect (ran.exit_code, ran.stdout) == (0, "{header}{rows}\n")
}

test "but not to a page that would be padding" with scenarios {
  rows = """
    1,right,panel,2,2,3A,,,,2,3,Ms Okafor
    1,right,portrait,1,1,3A,Abbott,,,,,
    1,right,portrait,1,2,3A,Baker,,,,,
    1,right,portrait,1,3,3A,Cole,,,,,
    1,right,portrait,2,1,3A,Diaz,,,,,
    2,left,padding,,,,,,,,,
    """
  ran = run_on(four_students, teacher_plan, "--signature 2 --plain")
  expect (ran.exit_code, ran.stdout) == (1, "{header}{rows}\n")
  expect ran.stderr.contains("class 3A has to end with a lone portrait")
}

test "one class can start on a spread" with scenarios {
  rows = """
    1,right,portrait,1,1,3A,Abbott,,,,,
    1,right,portrait,1,2,3A,Baker,,,,,
    2,left,portrait,1,1,3B,Cole,,,,,
    2,left,portrait,1,2,3B,Diaz,,,,,
    3,right,blank,,,,,,,,,
    4,left,portrait,1,1,3C,Evans,,,,,
    4,left,portrait,1,2,3C,Fox,,,,,
    5,right,portrait,1,1,3D,Gray,,,,,
    5,right,portrait,1,2,3D,Hill,,,,,
    6,left,padding,,,,,,,,,
    """
  students = "3A,Abbott\n3A,Baker\n3B,Cole\n3B,Diaz\n3C,Evans\n3C,Fox\n3D,Gray\n3D,Hill\n"
  roster = "class,surname\n{students}"
  page_plan = "rows 2\ncolumns 3\nclass 3A\nclass 3B\nclass 3C\n  start spread\n"
  ran = run_on(roster, page_plan, "--signature 2 --plain")
  expect (ran.exit_code, ran.stdout) == (0, "{header}{rows}\n")
}

test "classes share a page, and their titles move down with them" with scenarios {
  page_plan = """
    rows 4
    columns 3
    start row
    every class
      panel row 1: Class \{class}
    """
  rows = """
    1,right,panel,1,1,3A,,,,1,3,Class 3A
    1,right,portrait,2,1,3A,Abbott,,,,,
    1,right,portrait,2,2,3A,Baker,,,,,
    1,right,portrait,2,3,3A,Cole,,,,,
    1,right,panel,3,1,3B,,,,3,3,Class 3B
    1,right,portrait,4,1,3B,Diaz,,,,,
    1,right,portrait,4,2,3B,Evans,,,,,
    2,left,portrait,1,1,3B,Fox,,,,,
    2,left,portrait,1,2,3B,Gray,,,,,
    2,left,panel,2,1,3C,,,,2,3,Class 3C
    2,left,portrait,3,1,3C,Hill,,,,,
    2,left,portrait,3,2,3C,Ito,,,,,
    """
  roster = roster_of(["3A Abbott Baker Cole", "3B Diaz Evans Fox Gray", "3C Hill Ito"])
  ran = run_on(roster, page_plan, "--signature 2 --plain")
  expect (ran.exit_code, ran.stdout) == (0, "{header}{rows}\n")
}

test "a title isn't stranded at the foot of a page" with scenarios {
  page_plan = """
    rows 3
    columns 3
    start row
    every class
      panel row 1: Class \{class}
    """
  rows = """
    1,right,panel,1,1,3A,,,,1,3,Class 3A
    1,right,portrait,2,1,3A,Abbott,,,,,
    1,right,portrait,2,2,3A,Baker,,,,,
    2,left,panel,1,1,3B,,,,1,3,Class 3B
    2,left,portrait,2,1,3B,Cole,,,,,
    2,left,portrait,2,2,3B,Diaz,,,,,
    """
  roster = roster_of(["3A Abbott Baker", "3B Cole Diaz"])
  ran = run_on(roster, page_plan, "--signature 2 --plain")
  expect (ran.exit_code, ran.stdout) == (0, "{header}{rows}\n")
}

test "a class starts below the book's panel, and its later panels keep their rows" with scenarios {
  page_plan = """
    rows 4
    columns 3
    start row
    book
      panel page 1 row 1: Year 3
    every class
      panel row 1: Class \{class}
    class 3A
      panel page 2 row 2: Our trip
    """
  rows = """
    1,right,panel,1,1,,,,,1,3,Year 3
    1,right,panel,2,1,3A,,,,2,3,Class 3A
    1,right,portrait,3,1,3A,Abbott,,,,,
    1,right,portrait,3,2,3A,Baker,,,,,
    2,left,panel,2,1,3A,,,,2,3,Our trip
    2,left,panel,3,1,3B,,,,3,3,Class 3B
    2,left,portrait,4,1,3B,Cole,,,,,
    2,left,portrait,4,2,3B,Diaz,,,,,
    3,right,padding,,,,,,,,,
    4,left,padding,,,,,,,,,
    """
  roster = roster_of(["3A Abbott Baker", "3B Cole Diaz"])
  ran = run_on(roster, page_plan, "--signature 4 --plain")
  expect (ran.exit_code, ran.stdout) == (0, "{header}{rows}\n")
}

test "a class takes the next page if it would end alone from a lower row" with scenarios {
  page_plan = """
    rows 3
    columns 3
    start row
    class 3A
    class 3B
      panel row 2 columns 2-3: Mr Lind
    """
  rows = """
    1,right,portrait,1,1,3A,Abbott,,,,,
    1,right,portrait,1,2,3A,Baker,,,,,
    2,left,panel,2,2,3B,,,,2,3,Mr Lind
    2,left,portrait,1,1,3B,Cole,,,,,
    2,left,portrait,1,2,3B,Diaz,,,,,
    2,left,portrait,3,1,3B,Evans,,,,,
    2,left,portrait,3,2,3B,Fox,,,,,
    """
  roster = roster_of(["3A Abbott Baker", "3B Cole Diaz Evans Fox"])
  ran = run_on(roster, page_plan, "--signature 2 --plain")
  expect (ran.exit_code, ran.stdout) == (0, "{header}{rows}\n")
}

test "one class can start on a row" with scenarios {
  page_plan = """
    rows 3
    columns 3
    class 3A
    class 3B
      start row
    """
  rows = """
    1,right,portrait,1,1,3A,Abbott,,,,,
    1,right,portrait,1,2,3A,Baker,,,,,
    1,right,portrait,2,1,3B,Cole,,,,,
    1,right,portrait,2,2,3B,Diaz,,,,,
    2,left,portrait,1,1,3C,Evans,,,,,
    2,left,portrait,1,2,3C,Fox,,,,,
    """
  roster = roster_of(["3A Abbott Baker", "3B Cole Diaz", "3C Evans Fox"])
  ran = run_on(roster, page_plan, "--signature 2 --plain")
  expect (ran.exit_code, ran.stdout) == (0, "{header}{rows}\n")
}

test "classes that share pages are each kept on one spread" with scenarios {
  page_plan = """
    rows 3
    columns 3
    start row
    keep together
    book
      panel page 1 row 1: Year 3
    """
  rows = """
    1,right,panel,1,1,,,,,1,3,Year 3
    1,right,portrait,2,1,3A,Abbott,,,,,
    1,right,portrait,2,2,3A,Baker,,,,,
    2,left,portrait,1,1,3B,Cole,,,,,
    2,left,portrait,1,2,3B,Diaz,,,,,
    2,left,portrait,1,3,3B,Evans,,,,,
    2,left,portrait,2,1,3B,Fox,,,,,
    2,left,portrait,2,2,3B,Gray,,,,,
    2,left,portrait,3,1,3C,Hill,,,,,
    2,left,portrait,3,2,3C,Ito,,,,,
    2,left,portrait,3,3,3C,Jones,,,,,
    3,right,portrait,1,1,3C,Khan,,,,,
    3,right,portrait,1,2,3C,Lee,,,,,
    4,left,padding,,,,,,,,,
    """
  roster =
    roster_of(["3A Abbott Baker", "3B Cole Diaz Evans Fox Gray", "3C Hill Ito Jones Khan Lee"])
  ran = run_on(roster, page_plan, "--signature 4 --plain")
  expect (ran.exit_code, ran.stdout) == (0, "{header}{rows}\n")
}

test "a page last panel ends the signature, after the padding" with scenarios {
  page_plan = """
    rows 2
    columns 2
    book
      panel page last: Autographs
    """
  rows = """
    1,right,portrait,1,1,3A,Abbott,,,,,
    1,right,portrait,1,2,3A,Baker,,,,,
    2,left,portrait,1,1,3B,Cole,,,,,
    2,left,portrait,1,2,3B,Diaz,,,,,
    3,right,padding,,,,,,,,,
    4,left,padding,,,,,,,,,
    5,right,padding,,,,,,,,,
    6,left,padding,,,,,,,,,
    7,right,padding,,,,,,,,,
    8,left,panel,1,1,,,,,2,2,Autographs
    """
  roster = roster_of(["3A Abbott Baker", "3B Cole Diaz"])
  ran = run_on(roster, page_plan, "--signature 8 --plain")
  expect (ran.exit_code, ran.stdout) == (0, "{header}{rows}\n")
  expect ran.stderr.contains(" in 3 pages, plus 5 blank pages to ")
}

test "two page last panels are listed in the plan's order" with scenarios {
  page_plan = """
    rows 2
    columns 2
    start row
    book
      panel page last row 2 column 2: Printed by Hillside Press
      panel page last row 1: Autographs
    every class
      panel row 1: Class \{class}
    """
  rows = """
    1,right,panel,1,1,3A,,,,1,2,Class 3A
    1,right,portrait,2,1,3A,Abbott,,,,,
    1,right,portrait,2,2,3A,Baker,,,,,
    2,left,portrait,1,1,3A,Cole,,,,,
    2,left,portrait,1,2,3A,Diaz,,,,,
    2,left,portrait,2,1,3A,Evans,,,,,
    2,left,portrait,2,2,3A,Fox,,,,,
    3,right,panel,1,1,3B,,,,1,2,Class 3B
    3,right,portrait,2,1,3B,Gray,,,,,
    3,right,portrait,2,2,3B,Hill,,,,,
    4,left,portrait,1,1,3B,Ito,,,,,
    4,left,portrait,1,2,3B,Jones,,,,,
    5,right,panel,1,1,3C,,,,1,2,Class 3C
    5,right,portrait,2,1,3C,Khan,,,,,
    5,right,portrait,2,2,3C,Lee,,,,,
    6,left,padding,,,,,,,,,
    7,right,padding,,,,,,,,,
    8,left,panel,2,2,,,,,2,2,Printed by Hillside Press
    8,left,panel,1,1,,,,,1,2,Autographs
    """
  roster =
    roster_of(["3A Abbott Baker Cole Diaz Evans Fox", "3B Gray Hill Ito Jones", "3C Khan Lee"])
  ran = run_on(roster, page_plan, "--signature 4 --plain")
  expect (ran.exit_code, ran.stdout) == (0, "{header}{rows}\n")
  expect ran.stderr.contains(" in 6 pages, plus 2 blank pages to ")
}

test "only the empty pages after everything else are padding" with scenarios {
  page_plan = """
    rows 2
    columns 2
    book
      panel page last row 2: Credits
      panel page 3: Sports day
    """
  rows = """
    1,right,portrait,1,1,3A,Abbott,,,,,
    1,right,portrait,1,2,3A,Baker,,,,,
    2,left,blank,,,,,,,,,
    3,right,panel,1,1,,,,,2,2,Sports day
    4,left,padding,,,,,,,,,
    5,right,panel,2,1,,,,,2,2,Credits
    """
  roster = roster_of(["3A Abbott Baker"])
  ran = run_on(roster, page_plan, "--signature 5 --plain")
  expect (ran.exit_code, ran.stdout) == (0, "{header}{rows}\n")
  expect ran.stderr.contains(" in 4 pages, plus 1 blank page to ")
}

test "a page last panel may leave no padding" with scenarios {
  page_plan = """
    rows 2
    columns 2
    book
      panel page 1: Hillside School
      panel column 1 page last: Autographs
    """
  rows = """
    1,right,panel,1,1,,,,,2,2,Hillside School
    2,left,portrait,1,1,3A,Abbott,,,,,
    2,left,portrait,1,2,3A,Baker,,,,,
    3,right,portrait,1,1,3B,Cole,,,,,
    3,right,portrait,1,2,3B,Diaz,,,,,
    4,left,panel,1,1,,,,,2,1,Autographs
    """
  roster = roster_of(["3A Abbott Baker", "3B Cole Diaz"])
  ran = run_on(roster, page_plan, "--signature 4 --plain")
  expect (ran.exit_code, ran.stdout) == (0, "{header}{rows}\n")
  expect ran.stderr.contains(" in 4 pages, plus 0 blank pages to ")
  expect run_on(roster, page_plan, "--signature 4").stdout == byte_order_mark + ran.stdout
}

test "the preview draws a page last panel like any other" with scenarios {
  drawing = """
                                 ┌ 1: 3A ────────────────────┐
                                 │ Abbott       Baker        │
                                 │                           │
                                 │                           │
                                 │ ·            ·            │
                                 │                           │
                                 └───────────────────────────┘

    ┌ 2 (padding) ──────────────┐┌ 3 (padding) ──────────────┐
    │                           ││                           │
    │                           ││                           │
    │                           ││                           │
    │                           ││                           │
    │                           ││                           │
    └───────────────────────────┘└───────────────────────────┘

    ┌ 4 ────────────────────────┐
    │ ·            ·            │
    │                           │
    │                           │
    │ ░░░░░░ Autographs ░░░░░░░ │
    │ ░░░░░░░░░░░░░░░░░░░░░░░░░ │
    └───────────────────────────┘
    """
  roster = "class,surname\n3A,Abbott\n3A,Baker\n"
  page_plan = "rows 2\ncolumns 2\nbook\n  panel page last row 2: Autographs\n"
  ran = run_on(roster, page_plan, "--signature 4 --preview")
  expect (ran.exit_code, ran.stdout) == (0, "{drawing}\n\n")
  expect ran.stderr.contains(" in 2 pages, plus 2 blank pages to ")
}

test "a reader that goes away ends the tool with 141" with scenarios {
  with_files(one_class, title_plan, () => {
    process = start_command("roster.csv plan.txt --signature 2")
    process.close_output()
    expect process.wait_for_exit(1m) == 141
  })
}

test "a spreadsheet's untidy export is read, and its class spelled one way" with scenarios {
  roster = "\u{feff}Student ID;Last Name;First_Name;Notes;CLASS\r\n"
    + "1;Wu;Li;;Oak\r\n;;;;\r\n2;King, Jr.; Bo  Jo ;retake;OAK\r\n3;Abbott;Sam;; oak\r\n"
  page_plan = "rows 2\ncolumns 3\nclass oAK\n  panel row 1: Class \{class}\n"
  rows = """
    1,right,panel,1,1,Oak,,,,1,3,Class Oak
    1,right,portrait,2,1,Oak,Abbott,Sam,3,,,
    1,right,portrait,2,2,Oak,"King, Jr.",Bo Jo,2,,,
    1,right,portrait,2,3,Oak,Wu,Li,1,,,
    2,left,padding,,,,,,,,,
    """
  ran = run_on(roster, page_plan, "--signature 2 --plain")
  expect (ran.exit_code, ran.stdout) == (0, "{header}{rows}\n")
  expect ran.stderr.contains("3 portraits in 1 page")
}

test "one class's last portrait gets company though another's can't" with scenarios {
  page_plan = "rows 3\ncolumns 3\nclass 3A\n  panel row 2 column 2: Ms Okafor\n"
  rows = """
    1,right,panel,2,2,3A,,,,2,2,Ms Okafor
    1,right,portrait,1,1,3A,Abbott,,,,,
    1,right,portrait,1,2,3A,Baker,,,,,
    1,right,portrait,2,1,3A,Cole,,,,,
    1,right,portrait,2,3,3A,Diaz,,,,,
    1,right,portrait,3,1,3A,Evans,,,,,
    1,right,portrait,3,2,3A,Fox,,,,,
    2,left,portrait,1,1,3B,Gray,,,,,
    """
  roster = roster_of(["3A Abbott Baker Cole Diaz Evans Fox", "3B Gray"])
  ran = run_on(roster, page_plan, "--signature 2 --plain")
  expect (ran.exit_code, ran.stdout) == (1, "{header}{rows}\n")
  expect ran.stderr.contains(
    "class 3B has to end with a lone portrait, since it has only one student"
  )
}

test "a page last panel shares its page with a class that fits around it" with scenarios {
  page_plan = "rows 2\ncolumns 2\nbook\n  panel page last row 1: Autographs\n"
  rows = """
    1,right,portrait,1,1,3A,Abbott,,,,,
    1,right,portrait,1,2,3A,Baker,,,,,
    2,left,panel,1,1,,,,,1,2,Autographs
    2,left,portrait,2,1,3B,Cole,,,,,
    2,left,portrait,2,2,3B,Diaz,,,,,
    """
  roster = roster_of(["3A Abbott Baker", "3B Cole Diaz"])
  ran = run_on(roster, page_plan, "--signature 2 --plain")
  expect (ran.exit_code, ran.stdout) == (0, "{header}{rows}\n")
  expect ran.stderr.contains("in 2 pages, plus 0 blank pages")
}

test "a page last panel adds a signature if the last page is full" with scenarios {
  page_plan = "rows 2\ncolumns 2\nbook\n  panel page last row 1: Autographs\n"
  rows = """
    1,right,portrait,1,1,3A,Abbott,,,,,
    1,right,portrait,1,2,3A,Baker,,,,,
    2,left,portrait,1,1,3B,Cole,,,,,
    2,left,portrait,1,2,3B,Diaz,,,,,
    2,left,portrait,2,1,3B,Evans,,,,,
    2,left,portrait,2,2,3B,Fox,,,,,
    3,right,padding,,,,,,,,,
    4,left,panel,1,1,,,,,1,2,Autographs
    """
  roster = roster_of(["3A Abbott Baker", "3B Cole Diaz Evans Fox"])
  ran = run_on(roster, page_plan, "--signature 2 --plain")
  expect (ran.exit_code, ran.stdout) == (0, "{header}{rows}\n")
  expect ran.stderr.contains("in 3 pages, plus 1 blank page")
}

test "the preview shortens a name, and parts two classes behind a panel" with scenarios {
  roster = """
    class,surname,given name
    3A,Featherstonehaugh,Jo
    3A,Abbott,Sam
    3B,Diaz,Ana
    3B,Cole,Mia
    """
  page_plan = "rows 2\ncolumns 3\nstart row\nbook\n  panel page 1 column 3: Crest\n"
  drawing = """
    ┌ 1: 3A, 3B ─────────────────────────────┐
    │ Abbott       Featherston… ░░░░░░░░░░░░ │
    │ Sam          Jo           ░░░░░░░░░░░░ │
    ├───────────────────────────░░ Crest ░░░─┤
    │ Cole         Diaz         ░░░░░░░░░░░░ │
    │ Mia          Ana          ░░░░░░░░░░░░ │
    └────────────────────────────────────────┘
    """
  on_the_right = drawing.lines().map(line => "{" ".repeat(42)}{line}\n").join("")
  ran = run_on(roster, page_plan, "--signature 1 --preview")
  expect (ran.exit_code, ran.stdout) == (0, "{on_the_right}\n")
  expect ran.stderr.contains("4 portraits in 1 page")
}
