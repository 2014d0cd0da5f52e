// The order in which the command puts names, and the characters that it ignores.
import csv
import server/scenarios { CommandResult }
import ./command { header, run_on, small_plan }
import ./samples { with_inserted }

test "accents, hyphens and apostrophes don't upset surname order" with scenarios {
  roster = """
    class,surname,given name,id
    3A,Smithers,Joe,1
    3A,Müller,Zoe,2
    3A,Ødegaard,Liv,3
    3A,Smith-Jones,Ava,4
    3A,Müller,Anna,5
    3A,Dean,Holly,6
    3A,O'Brien,Niamh,7
    3A,Muller,Anna,8
    3A,Smith,Noah,9
    3A,de la Cruz,Mateo,10
    3A,Oakes,Tom,11
    3A,Álvarez,Inés,12
    """
  rows = """
    1,right,portrait,1,1,3A,Álvarez,Inés,12,,,
    1,right,portrait,1,2,3A,de la Cruz,Mateo,10,,,
    1,right,portrait,1,3,3A,Dean,Holly,6,,,
    1,right,portrait,1,4,3A,Müller,Anna,5,,,
    1,right,portrait,2,1,3A,Muller,Anna,8,,,
    1,right,portrait,2,2,3A,Müller,Zoe,2,,,
    1,right,portrait,2,3,3A,Oakes,Tom,11,,,
    1,right,portrait,2,4,3A,O'Brien,Niamh,7,,,
    1,right,portrait,3,1,3A,Ødegaard,Liv,3,,,
    1,right,portrait,3,2,3A,Smith,Noah,9,,,
    1,right,portrait,3,3,3A,Smith-Jones,Ava,4,,,
    1,right,portrait,3,4,3A,Smithers,Joe,1,,,
    """
  ran = run_on(roster, "rows 3\ncolumns 4\n", "--signature 1 --plain")
  expect (ran.exit_code, ran.stdout) == (0, "{header}{rows}\n")
  expect ran.stderr.contains("12 portraits in 1 page")
}

test "a surname sorts without its variation selector, and is printed with it" with scenarios {
  roster = """
    class,surname,given name
    3A,Zhang,Wei
    3A,\u{fe0f}Abbott,Sam
    3A,Lee,Zoe
    3A,Leeson,Bo
    3A,Lee\u{fe0f},Amy
    3A,Baker,Jo
    """
  rows = """
    1,right,portrait,1,1,3A,\u{fe0f}Abbott,Sam,,,,
    1,right,portrait,1,2,3A,Baker,Jo,,,,
    1,right,portrait,1,3,3A,Lee\u{fe0f},Amy,,,,
    1,right,portrait,2,1,3A,Lee,Zoe,,,,
    1,right,portrait,2,2,3A,Leeson,Bo,,,,
    1,right,portrait,2,3,3A,Zhang,Wei,,,,
    """
  ran = run_on(roster, small_plan, "--signature 1 --plain")
  expect (ran.exit_code, ran.stdout) == (0, "{header}{rows}\n")
}

test "names sort without a Japanese variation selector or a Hangul filler" with scenarios {
  roster = """
    class,surname,given name,id
    3A,辻本,Ren,1
    3A,辻,Yui,2
    3A,辻\u{e0100},Aoi,3
    3B,Lee,Zoe,4
    3B,Lee,\u{3164}Amy,5
    3B,Lee,Amy,6
    """
  rows = """
    1,right,portrait,1,1,3A,辻\u{e0100},Aoi,3,,,
    1,right,portrait,1,2,3A,辻,Yui,2,,,
    1,right,portrait,1,3,3A,辻本,Ren,1,,,
    2,left,portrait,1,1,3B,Lee,\u{3164}Amy,5,,,
    2,left,portrait,1,2,3B,Lee,Amy,6,,,
    2,left,portrait,1,3,3B,Lee,Zoe,4,,,
    """
  ran = run_on(roster, small_plan, "--signature 1 --plain")
  expect (ran.exit_code, ran.stdout) == (0, "{header}{rows}\n")
}

// A zero-width space, a soft hyphen, a direction mark, a word joiner and a byte-order mark, which
// are the invisible characters that pasted text tends to have. names.tests tries all the others.
const pasted_marks: List<Char> = ['\u{200b}', '\u{ad}', '\u{200e}', '\u{2060}', '\u{feff}']

// The exit code, the cells of the CSV as a person sees them, and the number of messages.
fn as_seen(ran: CommandResult) -> (Int, List<List<Text>>, Int) {
  var seen = copy ran.stdout
  for mark in pasted_marks { seen = seen.replace("{mark}", "") }
  (ran.exit_code, csv.rows(seen, ','), ran.stderr.lines().size)
}

test "an invisible character changes nothing, in any cell or any part of the plan" with scenarios {
  roster = "class,surname,first name,id\n3A,Wu,Li,1\n4B,Ng,Al,2\n3A,Wu,Al,\n"
    + each("4B,Roy,,", "3A,Wu,Li,", "4B,Roy,,1", "4B,,Jo,", ",Roy,Jo,")
  page_plan = "rows 3\ncolumns 2\nclass 4B\npanel row 1: Hi\nclass 3A\nclass 4B\npanel page 2"
  options = "--signature 2"
  expected = as_seen(run_on(roster, page_plan, options))
  for at in 0..=roster.char_count() {
    marked = with_inserted(roster, at, pasted_marks[at % pasted_marks.size])
    expect as_seen(run_on(marked, page_plan, options)) == expected
  }

  for at in 0..=page_plan.char_count() {
    marked = with_inserted(page_plan, at, pasted_marks[at % pasted_marks.size])
    expect as_seen(run_on(roster, marked, options)) == expected
  }
}
