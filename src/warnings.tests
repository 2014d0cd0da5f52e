// What the command warns of, while it still lays out the book.
import server/scenarios { CommandResult }
import ./command { header, roster_of, run_on, small_plan }

// The CSV has these rows, and both it and the preview come with just this warning.
fn expect_warning(roster: Str, rows: Str, warning: Str, page_plan: Str = small_plan) {
  ran = run_on(roster, page_plan, "--signature 1 --plain")
  expect (ran.exit_code, ran.stdout) == (0, "{header}{rows}\n")
  expect ran.stderr.lines().filter(line => line.contains("warning"))
    == ["portrait-flow: warning: {warning}"]
  drawn = run_on(roster, page_plan, "--signature 1 --preview")
  expect (drawn.exit_code, drawn.stderr) == (0, ran.stderr)
}

test "warns of a student who may be listed twice" with scenarios {
  roster = "class,surname\n3A,Wu\n3A,Wu\n"
  ran = run_on(roster, small_plan, "--signature 2")
  expect ran.exit_code == 0 and ran.stdout.count(",Wu,") == 2
  expect ran.stderr.lines()[0]
    == "portrait-flow: warning: roster.csv:3: Wu is also on line 2, and both get a cell"
}

test "warns of a student whose id has lost its zeros" with scenarios {
  roster = "class,surname,given name,id\n3A,Abbott,Sam,007\n3A,Abbott,Sam,7\n"
  rows = """
    1,right,portrait,1,1,3A,Abbott,Sam,007,,,
    1,right,portrait,1,2,3A,Abbott,Sam,7,,,
    """
  expect_warning(roster, rows, "roster.csv:3: Sam Abbott is also on line 2, and both get a cell")
}

test "warns of a student whose id is in capitals, past a namesake with another id" with scenarios {
  roster = "class,surname,given name,id\n3A,Abbott,Sam,ab1\n3A,Abbott,Sam,cd2\n3A,Abbott,Sam,AB1\n"
  rows = """
    1,right,portrait,1,1,3A,Abbott,Sam,ab1,,,
    1,right,portrait,1,2,3A,Abbott,Sam,cd2,,,
    1,right,portrait,1,3,3A,Abbott,Sam,AB1,,,
    """
  expect_warning(roster, rows, "roster.csv:4: Sam Abbott is also on line 2, and both get a cell")
}

test "warns of a student who may have changed class" with scenarios {
  roster = "class,surname,given name\n3A,Baker,Jo\n3A,Abbott,Sam\n3B,Cole,Mia\n3B,Abbott,Sam\n"
  rows = """
    1,right,portrait,1,1,3A,Abbott,Sam,,,,
    1,right,portrait,1,2,3A,Baker,Jo,,,,
    2,left,portrait,1,1,3B,Abbott,Sam,,,,
    2,left,portrait,1,2,3B,Cole,Mia,,,,
    """
  expect_warning(roster, rows, "roster.csv:5: Sam Abbott is also on line 3, and both get a cell")
}

test "warns of ignored columns that may hold the given names and ids" with scenarios {
  roster = "class,surname,forename,pupil id\n3A,Smith,Zoe,1\n3A,Jones,Al,2\n"
  rows = """
    1,right,portrait,1,1,3A,Jones,,,,,
    1,right,portrait,1,2,3A,Smith,,,,,
    """
  warning = `roster.csv:1: the columns "forename", "pupil id" are ignored. `
    + `A column of given names needs the heading "given name". `
    + `A column of ids needs the heading "id"`
  expect_warning(roster, rows, warning)
}

test "warns of a stray space in a class's name, and keeps two classes" with scenarios {
  roster = "class,surname\n3A,Abbott\n3 A,Baker\n3A,Cole\n3 A,Diaz\n"
  rows = """
    1,right,portrait,1,1,3A,Abbott,,,,,
    1,right,portrait,1,2,3A,Cole,,,,,
    2,left,portrait,1,1,3 A,Baker,,,,,
    2,left,portrait,1,2,3 A,Diaz,,,,,
    """
  problem = "class 3 A differs from class 3A only in its spaces"
  expect_warning(roster, rows, "roster.csv:3: {problem}, and is laid out as a separate class")
}

test "warns that giving a class a panel has moved it to the front" with scenarios {
  roster = "class,surname\n1A,Abbott\n1A,Baker\n2A,Cole\n2A,Diaz\n3A,Evans\n3A,Fox\n"
  rows = """
    1,right,panel,1,1,3A,,,,1,3,Ms Okafor
    1,right,portrait,2,1,3A,Evans,,,,,
    1,right,portrait,2,2,3A,Fox,,,,,
    2,left,portrait,1,1,1A,Abbott,,,,,
    2,left,portrait,1,2,1A,Baker,,,,,
    3,right,portrait,1,1,2A,Cole,,,,,
    3,right,portrait,1,2,2A,Diaz,,,,,
    """
  warning = "plan.txt: class 3A comes before class 1A, which the plan doesn't name. "
    + "Naming every class in the plan sets their order"
  expect_warning(roster, rows, warning, "{small_plan}class 3A\n  panel row 1: Ms Okafor\n")
}

test "a class starts later, with a warning, to keep its panels off the book's" with scenarios {
  rows = """
    1,right,panel,1,1,3A,,,,1,3,Class 3A
    1,right,portrait,2,1,3A,Abbott,,,,,
    1,right,portrait,2,2,3A,Baker,,,,,
    2,left,panel,1,1,,,,,1,3,Advert
    3,right,panel,1,1,3B,,,,1,3,Class 3B
    3,right,portrait,2,1,3B,Cole,,,,,
    3,right,portrait,2,2,3B,Diaz,,,,,
    4,left,padding,,,,,,,,,
    """
  messages = """
    portrait-flow: warning: plan.txt: class 3B would have started on page 2, but starts on page 3, to keep its panels clear of the book's
    portrait-flow: 4 portraits in 3 pages, plus 1 blank page to make 1 signature of 4
    """
  panels = "book\n  panel page 2 row 1: Advert\nevery class\n  panel row 1: Class \{class}\n"
  roster = "class,surname\n3A,Abbott\n3A,Baker\n3B,Cole\n3B,Diaz\n"
  page_plan = "rows 2\ncolumns 3\n{panels}"
  expect run_on(roster, page_plan, "--signature 4 --plain")
    == CommandResult { stdout: "{header}{rows}\n", stderr: "{messages}\n" }
}

test "a class that's too large for a spread is still laid out, with a warning" with scenarios {
  page_plan = """
    rows 1
    columns 3
    class 3A
      keep together
    """
  rows = """
    1,right,portrait,1,1,3A,Abbott,,,,,
    1,right,portrait,1,2,3A,Baker,,,,,
    1,right,portrait,1,3,3A,Cole,,,,,
    2,left,portrait,1,1,3A,Diaz,,,,,
    2,left,portrait,1,2,3A,Evans,,,,,
    2,left,portrait,1,3,3A,Fox,,,,,
    3,right,portrait,1,1,3A,Gray,,,,,
    3,right,portrait,1,2,3A,Hill,,,,,
    4,left,portrait,1,1,3B,Ito,,,,,
    4,left,portrait,1,2,3B,Jones,,,,,
    4,left,portrait,1,3,3B,Khan,,,,,
    5,right,portrait,1,1,3B,Lee,,,,,
    5,right,portrait,1,2,3B,Moss,,,,,
    6,left,padding,,,,,,,,,
    """
  roster =
    roster_of(["3A Abbott Baker Cole Diaz Evans Fox Gray Hill", "3B Ito Jones Khan Lee Moss"])
  ran = run_on(roster, page_plan, "--signature 2 --plain")
  expect (ran.exit_code, ran.stdout) == (0, "{header}{rows}\n")
  expect ran.stderr.lines()[0]
    == "portrait-flow: warning: plan.txt: class 3A can't be kept together, since it doesn't fit even on an empty spread"
}
