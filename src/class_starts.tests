// Where the command starts each class, by `start` and `keep together`.
import server/scenarios
import ./command { header, roster_of, run_on }

test "one class can start on a spread" with scenarios {
  rows = """
    1,right,portrait,1,1,3A,Abbott,,,,,
    1,right,portrait,1,2,3A,Baker,,,,,
    2,left,portrait,1,1,3B,Cole,,,,,
    2,left,portrait,1,2,3B,Diaz,,,,,
    3,right,blank,,,,,,,,,
    4,left,portrait,1,1,3C,Evans,,,,,
    4,left,portrait,1,2,3C,Fox,,,,,
    5,right,portrait,1,1,3D,Gray,,,,,
    5,right,portrait,1,2,3D,Hill,,,,,
    6,left,padding,,,,,,,,,
    """
  students = "3A,Abbott\n3A,Baker\n3B,Cole\n3B,Diaz\n3C,Evans\n3C,Fox\n3D,Gray\n3D,Hill\n"
  roster = "class,surname\n{students}"
  page_plan = "rows 2\ncolumns 3\nclass 3A\nclass 3B\nclass 3C\n  start spread\n"
  ran = run_on(roster, page_plan, "--signature 2 --plain")
  expect (ran.exit_code, ran.stdout) == (0, "{header}{rows}\n")
}

test "one class can start on a row" with scenarios {
  page_plan = """
    rows 3
    columns 3
    class 3A
    class 3B
      start row
    """
  rows = """
    1,right,portrait,1,1,3A,Abbott,,,,,
    1,right,portrait,1,2,3A,Baker,,,,,
    1,right,portrait,2,1,3B,Cole,,,,,
    1,right,portrait,2,2,3B,Diaz,,,,,
    2,left,portrait,1,1,3C,Evans,,,,,
    2,left,portrait,1,2,3C,Fox,,,,,
    """
  roster = roster_of(["3A Abbott Baker", "3B Cole Diaz", "3C Evans Fox"])
  ran = run_on(roster, page_plan, "--signature 2 --plain")
  expect (ran.exit_code, ran.stdout) == (0, "{header}{rows}\n")
}

test "classes share a page, and their titles move down with them" with scenarios {
  page_plan = """
    rows 4
    columns 3
    start row
    every class
      panel row 1: Class \{class}
    """
  rows = """
    1,right,panel,1,1,3A,,,,1,3,Class 3A
    1,right,portrait,2,1,3A,Abbott,,,,,
    1,right,portrait,2,2,3A,Baker,,,,,
    1,right,portrait,2,3,3A,Cole,,,,,
    1,right,panel,3,1,3B,,,,3,3,Class 3B
    1,right,portrait,4,1,3B,Diaz,,,,,
    1,right,portrait,4,2,3B,Evans,,,,,
    2,left,portrait,1,1,3B,Fox,,,,,
    2,left,portrait,1,2,3B,Gray,,,,,
    2,left,panel,2,1,3C,,,,2,3,Class 3C
    2,left,portrait,3,1,3C,Hill,,,,,
    2,left,portrait,3,2,3C,Ito,,,,,
    """
  roster = roster_of(["3A Abbott Baker Cole", "3B Diaz Evans Fox Gray", "3C Hill Ito"])
  ran = run_on(roster, page_plan, "--signature 2 --plain")
  expect (ran.exit_code, ran.stdout) == (0, "{header}{rows}\n")
}

test "a title isn't stranded at the foot of a page" with scenarios {
  page_plan = """
    rows 3
    columns 3
    start row
    every class
      panel row 1: Class \{class}
    """
  rows = """
    1,right,panel,1,1,3A,,,,1,3,Class 3A
    1,right,portrait,2,1,3A,Abbott,,,,,
    1,right,portrait,2,2,3A,Baker,,,,,
    2,left,panel,1,1,3B,,,,1,3,Class 3B
    2,left,portrait,2,1,3B,Cole,,,,,
    2,left,portrait,2,2,3B,Diaz,,,,,
    """
  roster = roster_of(["3A Abbott Baker", "3B Cole Diaz"])
  ran = run_on(roster, page_plan, "--signature 2 --plain")
  expect (ran.exit_code, ran.stdout) == (0, "{header}{rows}\n")
}

test "a class starts below the book's panel, and its later panels keep their rows" with scenarios {
  page_plan = """
    rows 4
    columns 3
    start row
    book
      panel page 1 row 1: Year 3
    every class
      panel row 1: Class \{class}
    class 3A
      panel page 2 row 2: Our trip
    """
  rows = """
    1,right,panel,1,1,,,,,1,3,Year 3
    1,right,panel,2,1,3A,,,,2,3,Class 3A
    1,right,portrait,3,1,3A,Abbott,,,,,
    1,right,portrait,3,2,3A,Baker,,,,,
    2,left,panel,2,1,3A,,,,2,3,Our trip
    2,left,panel,3,1,3B,,,,3,3,Class 3B
    2,left,portrait,4,1,3B,Cole,,,,,
    2,left,portrait,4,2,3B,Diaz,,,,,
    3,right,padding,,,,,,,,,
    4,left,padding,,,,,,,,,
    """
  roster = roster_of(["3A Abbott Baker", "3B Cole Diaz"])
  ran = run_on(roster, page_plan, "--signature 4 --plain")
  expect (ran.exit_code, ran.stdout) == (0, "{header}{rows}\n")
}

test "a class takes the next page if it would end alone from a lower row" with scenarios {
  page_plan = """
    rows 3
    columns 3
    start row
    class 3A
    class 3B
      panel row 2 columns 2-3: Mr Lind
    """
  rows = """
    1,right,portrait,1,1,3A,Abbott,,,,,
    1,right,portrait,1,2,3A,Baker,,,,,
    2,left,panel,2,2,3B,,,,2,3,Mr Lind
    2,left,portrait,1,1,3B,Cole,,,,,
    2,left,portrait,1,2,3B,Diaz,,,,,
    2,left,portrait,3,1,3B,Evans,,,,,
    2,left,portrait,3,2,3B,Fox,,,,,
    """
  roster = roster_of(["3A Abbott Baker", "3B Cole Diaz Evans Fox"])
  ran = run_on(roster, page_plan, "--signature 2 --plain")
  expect (ran.exit_code, ran.stdout) == (0, "{header}{rows}\n")
}

test "classes that share pages are each kept on one spread" with scenarios {
  page_plan = """
    rows 3
    columns 3
    start row
    keep together
    book
      panel page 1 row 1: Year 3
    """
  rows = """
    1,right,panel,1,1,,,,,1,3,Year 3
    1,right,portrait,2,1,3A,Abbott,,,,,
    1,right,portrait,2,2,3A,Baker,,,,,
    2,left,portrait,1,1,3B,Cole,,,,,
    2,left,portrait,1,2,3B,Diaz,,,,,
    2,left,portrait,1,3,3B,Evans,,,,,
    2,left,portrait,2,1,3B,Fox,,,,,
    2,left,portrait,2,2,3B,Gray,,,,,
    2,left,portrait,3,1,3C,Hill,,,,,
    2,left,portrait,3,2,3C,Ito,,,,,
    2,left,portrait,3,3,3C,Jones,,,,,
    3,right,portrait,1,1,3C,Khan,,,,,
    3,right,portrait,1,2,3C,Lee,,,,,
    4,left,padding,,,,,,,,,
    """
  roster =
    roster_of(["3A Abbott Baker", "3B Cole Diaz Evans Fox Gray", "3C Hill Ito Jones Khan Lee"])
  ran = run_on(roster, page_plan, "--signature 4 --plain")
  expect (ran.exit_code, ran.stdout) == (0, "{header}{rows}\n")
}
