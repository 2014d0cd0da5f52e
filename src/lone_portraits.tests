// How the command gives a class's last portrait company, and what it says when it can't.
import server/scenarios { CommandResult }
import ./command { byte_order_mark, header, roster_of, run_on }

const four_students = "class,surname\n3A,Diaz\n3A,Abbott\n3A,Cole\n3A,Baker\n"
const teacher_plan = "rows 2\ncolumns 3\nclass 3A\n  panel row 2 columns 2-3: Ms Okafor\n"

test "a lone portrait moves to a later page that its class keeps" with scenarios {
  rows = """
    1,right,panel,2,2,3A,,,,2,3,Ms Okafor
    1,right,portrait,1,1,3A,Abbott,,,,,
    1,right,portrait,1,2,3A,Baker,,,,,
    2,left,panel,1,1,3A,,,,1,3,Our trip
    2,left,portrait,2,1,3A,Cole,,,,,
    2,left,portrait,2,2,3A,Diaz,,,,,
    """
  page_plan = "{teacher_plan}  panel page 2 row 1: Our trip\n"
  ran = run_on(four_students, page_plan, "--signature 2 --plain")
  expect (ran.exit_code, ran.stdout) == (0, "{header}{rows}\n")
}

test "a lone portrait doesn't move to a page that would be padding" with scenarios {
  rows = """
    1,right,panel,2,2,3A,,,,2,3,Ms Okafor
    1,right,portrait,1,1,3A,Abbott,,,,,
    1,right,portrait,1,2,3A,Baker,,,,,
    1,right,portrait,1,3,3A,Cole,,,,,
    1,right,portrait,2,1,3A,Diaz,,,,,
    2,left,padding,,,,,,,,,
    """
  ran = run_on(four_students, teacher_plan, "--signature 2 --plain")
  expect (ran.exit_code, ran.stdout) == (1, "{header}{rows}\n")
  expect ran.stderr.contains("class 3A has to end with a lone portrait")
}

test "names each class whose lone portrait can't be helped, and still lays it out" with scenarios {
  rows = """
    1,right,portrait,1,1,A,Wu,,,,,
    2,left,portrait,1,1,B,Bo,,,,,
    2,left,portrait,2,1,B,Ng,,,,,
    """
  messages = """
    portrait-flow: 3 portraits in 2 pages, plus 0 blank pages to make 1 signature of 2
    portrait-flow: class A has to end with a lone portrait, since it has only one student
    portrait-flow: class B has to end with a lone portrait, since neither its last row nor any below it on that page has two free cells, and it keeps no later page with such a row
    """
  roster = "class,surname\nA,Wu\nB,Ng\nB,Bo\n"
  page_plan = "rows 2\ncolumns 1\n"
  expect run_on(roster, page_plan, "--signature 2") == CommandResult {
    exit_code: 1,
    stdout: "{byte_order_mark}{header}{rows}\n",
    stderr: "{messages}\n",
  }
}

test "one class's last portrait gets company though another's can't" with scenarios {
  page_plan = "rows 3\ncolumns 3\nclass 3A\n  panel row 2 column 2: Ms Okafor\n"
  rows = """
    1,right,panel,2,2,3A,,,,2,2,Ms Okafor
    1,right,portrait,1,1,3A,Abbott,,,,,
    1,right,portrait,1,2,3A,Baker,,,,,
    1,right,portrait,2,1,3A,Cole,,,,,
    1,right,portrait,2,3,3A,Diaz,,,,,
    1,right,portrait,3,1,3A,Evans,,,,,
    1,right,portrait,3,2,3A,Fox,,,,,
    2,left,portrait,1,1,3B,Gray,,,,,
    """
  roster = roster_of(["3A Abbott Baker Cole Diaz Evans Fox", "3B Gray"])
  ran = run_on(roster, page_plan, "--signature 2 --plain")
  expect (ran.exit_code, ran.stdout) == (1, "{header}{rows}\n")
  expect ran.stderr.contains(
    "class 3B has to end with a lone portrait, since it has only one student"
  )
}
