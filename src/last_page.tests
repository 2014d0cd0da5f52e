// Where the command puts a `page last` panel, and the padding before it.
import server/scenarios
import ./command { byte_order_mark, header, roster_of, run_on }

test "a page last panel ends the signature, after the padding" with scenarios {
  page_plan = """
    rows 2
    columns 2
    book
      panel page last: Autographs
    """
  rows = """
    1,right,portrait,1,1,3A,Abbott,,,,,
    1,right,portrait,1,2,3A,Baker,,,,,
    2,left,portrait,1,1,3B,Cole,,,,,
    2,left,portrait,1,2,3B,Diaz,,,,,
    3,right,padding,,,,,,,,,
    4,left,padding,,,,,,,,,
    5,right,padding,,,,,,,,,
    6,left,padding,,,,,,,,,
    7,right,padding,,,,,,,,,
    8,left,panel,1,1,,,,,2,2,Autographs
    """
  roster = roster_of(["3A Abbott Baker", "3B Cole Diaz"])
  ran = run_on(roster, page_plan, "--signature 8 --plain")
  expect (ran.exit_code, ran.stdout) == (0, "{header}{rows}\n")
  expect ran.stderr.contains(" in 3 pages, plus 5 blank pages to ")
}

test "a page last panel may leave no padding" with scenarios {
  page_plan = """
    rows 2
    columns 2
    book
      panel page 1: Hillside School
      panel column 1 page last: Autographs
    """
  rows = """
    1,right,panel,1,1,,,,,2,2,Hillside School
    2,left,portrait,1,1,3A,Abbott,,,,,
    2,left,portrait,1,2,3A,Baker,,,,,
    3,right,portrait,1,1,3B,Cole,,,,,
    3,right,portrait,1,2,3B,Diaz,,,,,
    4,left,panel,1,1,,,,,2,1,Autographs
    """
  roster = roster_of(["3A Abbott Baker", "3B Cole Diaz"])
  ran = run_on(roster, page_plan, "--signature 4 --plain")
  expect (ran.exit_code, ran.stdout) == (0, "{header}{rows}\n")
  expect ran.stderr.contains(" in 4 pages, plus 0 blank pages to ")
  expect run_on(roster, page_plan, "--signature 4").stdout == byte_order_mark + ran.stdout
}

test "a page last panel shares its page with a class that fits around it" with scenarios {
  page_plan = "rows 2\ncolumns 2\nbook\n  panel page last row 1: Autographs\n"
  rows = """
    1,right,portrait,1,1,3A,Abbott,,,,,
    1,right,portrait,1,2,3A,Baker,,,,,
    2,left,panel,1,1,,,,,1,2,Autographs
    2,left,portrait,2,1,3B,Cole,,,,,
    2,left,portrait,2,2,3B,Diaz,,,,,
    """
  roster = roster_of(["3A Abbott Baker", "3B Cole Diaz"])
  ran = run_on(roster, page_plan, "--signature 2 --plain")
  expect (ran.exit_code, ran.stdout) == (0, "{header}{rows}\n")
  expect ran.stderr.contains("in 2 pages, plus 0 blank pages")
}

test "a page last panel adds a signature if the last page is full" with scenarios {
  page_plan = "rows 2\ncolumns 2\nbook\n  panel page last row 1: Autographs\n"
  rows = """
    1,right,portrait,1,1,3A,Abbott,,,,,
    1,right,portrait,1,2,3A,Baker,,,,,
    2,left,portrait,1,1,3B,Cole,,,,,
    2,left,portrait,1,2,3B,Diaz,,,,,
    2,left,portrait,2,1,3B,Evans,,,,,
    2,left,portrait,2,2,3B,Fox,,,,,
    3,right,padding,,,,,,,,,
    4,left,panel,1,1,,,,,1,2,Autographs
    """
  roster = roster_of(["3A Abbott Baker", "3B Cole Diaz Evans Fox"])
  ran = run_on(roster, page_plan, "--signature 2 --plain")
  expect (ran.exit_code, ran.stdout) == (0, "{header}{rows}\n")
  expect ran.stderr.contains("in 3 pages, plus 1 blank page")
}

test "two page last panels are listed in the plan's order" with scenarios {
  page_plan = """
    rows 2
    columns 2
    start row
    book
      panel page last row 2 column 2: Printed by Hillside Press
      panel page last row 1: Autographs
    every class
      panel row 1: Class \{class}
    """
  rows = """
    1,right,panel,1,1,3A,,,,1,2,Class 3A
    1,right,portrait,2,1,3A,Abbott,,,,,
    1,right,portrait,2,2,3A,Baker,,,,,
    2,left,portrait,1,1,3A,Cole,,,,,
    2,left,portrait,1,2,3A,Diaz,,,,,
    2,left,portrait,2,1,3A,Evans,,,,,
    2,left,portrait,2,2,3A,Fox,,,,,
    3,right,panel,1,1,3B,,,,1,2,Class 3B
    3,right,portrait,2,1,3B,Gray,,,,,
    3,right,portrait,2,2,3B,Hill,,,,,
    4,left,portrait,1,1,3B,Ito,,,,,
    4,left,portrait,1,2,3B,Jones,,,,,
    5,right,panel,1,1,3C,,,,1,2,Class 3C
    5,right,portrait,2,1,3C,Khan,,,,,
    5,right,portrait,2,2,3C,Lee,,,,,
    6,left,padding,,,,,,,,,
    7,right,padding,,,,,,,,,
    8,left,panel,2,2,,,,,2,2,Printed by Hillside Press
    8,left,panel,1,1,,,,,1,2,Autographs
    """
  roster =
    roster_of(["3A Abbott Baker Cole Diaz Evans Fox", "3B Gray Hill Ito Jones", "3C Khan Lee"])
  ran = run_on(roster, page_plan, "--signature 4 --plain")
  expect (ran.exit_code, ran.stdout) == (0, "{header}{rows}\n")
  expect ran.stderr.contains(" in 6 pages, plus 2 blank pages to ")
}

test "only the empty pages after everything else are padding" with scenarios {
  page_plan = """
    rows 2
    columns 2
    book
      panel page last row 2: Credits
      panel page 3: Sports day
    """
  rows = """
    1,right,portrait,1,1,3A,Abbott,,,,,
    1,right,portrait,1,2,3A,Baker,,,,,
    2,left,blank,,,,,,,,,
    3,right,panel,1,1,,,,,2,2,Sports day
    4,left,padding,,,,,,,,,
    5,right,panel,2,1,,,,,2,2,Credits
    """
  roster = roster_of(["3A Abbott Baker"])
  ran = run_on(roster, page_plan, "--signature 5 --plain")
  expect (ran.exit_code, ran.stdout) == (0, "{header}{rows}\n")
  expect ran.stderr.contains(" in 4 pages, plus 1 blank page to ")
}

test "the preview draws a page last panel like any other" with scenarios {
  drawing = """
                                 ┌ 1: 3A ────────────────────┐
                                 │ Abbott       Baker        │
                                 │                           │
                                 │                           │
                                 │ ·            ·            │
                                 │                           │
                                 └───────────────────────────┘

    ┌ 2 (padding) ──────────────┐┌ 3 (padding) ──────────────┐
    │                           ││                           │
    │                           ││                           │
    │                           ││                           │
    │                           ││                           │
    │                           ││                           │
    └───────────────────────────┘└───────────────────────────┘

    ┌ 4 ────────────────────────┐
    │ ·            ·            │
    │                           │
    │                           │
    │ ░░░░░░ Autographs ░░░░░░░ │
    │ ░░░░░░░░░░░░░░░░░░░░░░░░░ │
    └───────────────────────────┘
    """
  roster = "class,surname\n3A,Abbott\n3A,Baker\n"
  page_plan = "rows 2\ncolumns 2\nbook\n  panel page last row 2: Autographs\n"
  ran = run_on(roster, page_plan, "--signature 4 --preview")
  expect (ran.exit_code, ran.stdout) == (0, "{drawing}\n\n")
  expect ran.stderr.contains(" in 2 pages, plus 2 blank pages to ")
}
