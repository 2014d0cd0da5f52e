// What the command reads, and its three forms of output. Its other examples are by subject, in the
// .tests files named sorting, lone_portraits, class_starts, last_page, warnings and refusals.
import server/scenarios { CommandResult, start_command }
import ./command { byte_order_mark, header, run_on, with_files }

const one_class =
  "class,surname,given name,id\n3A,Wu,Li,1\n3A,Ávila,Jo,2\n3A,Ng,\"Al\",3\n3A,Bo,,4\n"

const title_plan =
  "rows 3\ncolumns 3\nstart page\nclass 3A\npanel page 1 row 1 columns 1-3: Title\n"

test "prints the layout and a summary" with scenarios {
  rows = """
    1,right,panel,1,1,3A,,,,1,3,Title
    1,right,portrait,2,1,3A,Ávila,Jo,2,,,
    1,right,portrait,2,2,3A,Bo,,4,,,
    1,right,portrait,3,1,3A,Ng,Al,3,,,
    1,right,portrait,3,2,3A,Wu,Li,1,,,
    2,left,padding,,,,,,,,,
    """
  expect run_on(one_class, title_plan, "--signature 2") == CommandResult {
    stdout: "{byte_order_mark}{header}{rows}\n",
    stderr: "portrait-flow: 4 portraits in 1 page, plus 1 blank page to make 1 signature of 2\n",
  }
}

test "--preview draws the same layout as the CSV lists" with scenarios {
  drawn = run_on(one_class, title_plan, "--signature 2 --preview")
  expect drawn.exit_code == 0
    and drawn.stderr == run_on(one_class, title_plan, "--signature 2").stderr
  expect drawn.stdout.contains("│ Ávila        Bo           ·            │")
}

test "the CSV is for a spreadsheet, or with --plain for the printer's software" with scenarios {
  for_spreadsheet = """
    "1","right","portrait","1","1","'3-4","King, Jr.","Bo","8","","",""
    "1","right","portrait","1","2","'3-4","'True","Inés","'007","","",""
    2,left,padding,,,,,,,,,
    """
  plain = """
    1,right,portrait,1,1,3-4,"King, Jr.",Bo,8,,,
    1,right,portrait,1,2,3-4,True,Inés,007,,,
    2,left,padding,,,,,,,,,
    """
  roster = "class,surname,given name,id\n3-4,True,Inés,007\n3-4,\"King, Jr.\",Bo,8\n"
  page_plan = "rows 2\ncolumns 3\n"
  ran = run_on(roster, page_plan, "--signature 2")
  expect (ran.exit_code, ran.stdout) == (0, "{byte_order_mark}{header}{for_spreadsheet}\n")
  expect run_on(roster, page_plan, "--signature 2 --plain")
    == CommandResult { ..ran, stdout: "{header}{plain}\n" }
}

test "the preview shortens a name, and parts two classes behind a panel" with scenarios {
  roster = """
    class,surname,given name
    3A,Featherstonehaugh,Jo
    3A,Abbott,Sam
    3B,Diaz,Ana
    3B,Cole,Mia
    """
  page_plan = "rows 2\ncolumns 3\nstart row\nbook\n  panel page 1 column 3: Crest\n"
  drawing = """
    ┌ 1: 3A, 3B ─────────────────────────────┐
    │ Abbott       Featherston… ░░░░░░░░░░░░ │
    │ Sam          Jo           ░░░░░░░░░░░░ │
    ├───────────────────────────░░ Crest ░░░─┤
    │ Cole         Diaz         ░░░░░░░░░░░░ │
    │ Mia          Ana          ░░░░░░░░░░░░ │
    └────────────────────────────────────────┘
    """
  on_the_right = drawing.lines().map(line => "{" ".repeat(42)}{line}\n").join("")
  ran = run_on(roster, page_plan, "--signature 1 --preview")
  expect (ran.exit_code, ran.stdout) == (0, "{on_the_right}\n")
  expect ran.stderr.contains("4 portraits in 1 page")
}

test "a note of several lines that can't hide a student is read" with scenarios {
  rows = """
    1,right,portrait,1,1,3A,Abbott,Sam,,,,
    1,right,portrait,1,2,3A,Wu,Li,,,,
    2,left,padding,,,,,,,,,
    """
  students = "3A,Wu,Li,\n3A,Abbott,Sam,\"retake\non Monday\"\n"
  roster = "class,surname,given name,notes\n{students}"
  page_plan = "rows 2\ncolumns 3\n"
  ran = run_on(roster, page_plan, "--signature 2 --plain")
  expect (ran.exit_code, ran.stdout) == (0, "{header}{rows}\n")
}

test "a spreadsheet's untidy export is read, and its class spelled one way" with scenarios {
  roster = "\u{feff}Student ID;Last Name;First_Name;Notes;CLASS\r\n"
    + "1;Wu;Li;;Oak\r\n;;;;\r\n2;King, Jr.; Bo  Jo ;retake;OAK\r\n3;Abbott;Sam;; oak\r\n"
  page_plan = "rows 2\ncolumns 3\nclass oAK\n  panel row 1: Class \{class}\n"
  rows = """
    1,right,panel,1,1,Oak,,,,1,3,Class Oak
    1,right,portrait,2,1,Oak,Abbott,Sam,3,,,
    1,right,portrait,2,2,Oak,"King, Jr.",Bo Jo,2,,,
    1,right,portrait,2,3,Oak,Wu,Li,1,,,
    2,left,padding,,,,,,,,,
    """
  ran = run_on(roster, page_plan, "--signature 2 --plain")
  expect (ran.exit_code, ran.stdout) == (0, "{header}{rows}\n")
  expect ran.stderr.contains("3 portraits in 1 page")
}

test "a reader that goes away ends the tool with 141" with scenarios {
  with_files(one_class, title_plan, () => {
    process = start_command("roster.csv plan.txt --signature 2")
    process.close_output()
    expect process.wait_for_exit(1m) == 141
  })
}
