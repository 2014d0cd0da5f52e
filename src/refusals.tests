// The mistakes that the command refuses: in its options, in the roster and in the plan.
import server/scenarios { CommandResult, run_command }
import ./command { roster_of, run_on, small_plan, with_files }

fn refusal(message: Str) -> CommandResult {
  CommandResult { exit_code: 2, stderr: "portrait-flow: {message}\n" }
}

test "the signature has to be given, and be at least 1" with scenarios {
  options = each("", "--signature 0", "--signature -4", "--signature x")
  ran = run_on(roster_of(["3A Wu Ng"]), small_plan, options)
  expect ran.exit_code == 2 and ran.stdout == "" and ran.stderr.contains("--signature")
}

test "--plain can't go with --preview" with scenarios {
  ran = run_on(roster_of(["3A Wu Ng"]), small_plan, "--signature 2 --plain --preview")
  expect ran.exit_code == 2 and ran.stdout == ""
  expect ran.stderr.contains("--plain is for the CSV, so it can't go with --preview")
}

test "a file that can't be read is named" with scenarios {
  with_files(roster_of(["3A Wu Ng"]), small_plan, () => {
    expect run_command("roster.csv x -s 4") == refusal("x: no such file or folder")
  })

  expect run_on(concat(["class,surname\n3A,Pe", [0xf1], "a\n"]), small_plan, "--signature 2")
    == refusal("roster.csv: it isn't UTF-8 text. Save it as UTF-8, so that its accents are kept")
}

test "a mistake is reported with its file and line, and nothing is laid out" with scenarios {
  (rows, message) = each(
    ("3A,Wu\n3A,Ng\n", "plan.txt:3: the roster has nobody in class 3B"),
    ("3A,\n", "roster.csv:2: the surname is empty"),
    ("", "roster.csv: there are no students"),
  )
  expect run_on("class,surname\n{rows}", "{small_plan}class 3B", "--signature 2")
    == refusal(message)
}

test "a repeated id is reported before a mistake on a later line" with scenarios {
  roster = "class,surname,given name,id\n3A,Abbott,Sam,7\n3B,Baker,Jo,7\n3B,,Mia,8\n"
  page_plan = "rows 2\ncolumns 3\n"
  expect run_on(roster, page_plan, "--signature 2 --plain")
    == refusal("roster.csv:3: the id 7 is also on line 2")
}

test "ditto marks that would lose a student are refused" with scenarios {
  roster = """
    class,surname,given name,notes
    3A,Abbott,Sam,retake
    3A,Avery,Tom,"
    3A,Baker,Jo,"
    3A,Wu,Li,
    """
  problem = "quotes join this line to the next, so a student could be lost between them"
  advice = "Remove any stray quote, such as a ditto mark, or put the cell's text on one line"
  expect run_on(roster, small_plan, "--signature 2") == refusal("roster.csv:3: {problem}. {advice}")
}

test "keep together is refused if the plan has it twice" with scenarios {
  page_plan = "rows 2\ncolumns 3\nkeep together\nevery class\n  keep together\n"
  roster = roster_of(["3A Abbott Baker"])
  expect run_on(roster, page_plan, "--signature 2 --plain")
    == refusal("plan.txt:5: \"keep together\" is given twice")
}

test "page last is refused below a class" with scenarios {
  page_plan = "rows 2\ncolumns 2\nclass 3A\n  panel page last row 2: Our trip\n"
  roster = roster_of(["3A Abbott Baker"])
  expect run_on(roster, page_plan, "--signature 4 --plain")
    == refusal("plan.txt:4: a panel with \"page last\" has to be below \"book\"")
}

test "two panels of one class that overlap are refused, with their page" with scenarios {
  page_plan = """
    rows 3
    columns 3
    start spread
    every class
      panel row 1: Class \{class}
    class 3A
      panel rows 1-2 column 3: Ms Okafor
    """
  roster = roster_of(["3A Abbott Baker"])
  expect run_on(roster, page_plan, "--signature 2 --plain")
    == refusal("plan.txt:7: on page 2, this panel overlaps the one from line 5")
}
