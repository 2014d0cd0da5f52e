// Keeps the example in README.md true.
import server/scenarios
import ./command { run_on }

const readme: Str = embed "../README.md"
const roster: Str = embed "../example/roster.csv"
const page_plan: Str = embed "../example/plan.txt"

// Says whether README.md has just this text as an indented block.
fn is_shown(text: Str) -> Bool {
  block = text.lines().map(line => "    {line}".trim_end() + "\n").join("")
  readme.lines().join("\n").contains("\n\n{block}\n")
}

test "README.md shows the example's files, and all that they print" with scenarios {
  expect is_shown(roster) and is_shown(page_plan)

  drawn = run_on(roster, page_plan, "--signature 4 --preview")
  expect drawn.exit_code == 0 and is_shown(drawn.stdout + drawn.stderr)

  listed = run_on(roster, page_plan, "--signature 4 --plain")
  expect is_shown(listed.stdout) and listed.stderr == drawn.stderr
}
