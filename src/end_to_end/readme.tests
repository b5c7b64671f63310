// README.md's first example has to run as it's shown.
import server/scenarios { run_command }
import ../main { with_plan }

const readme: Str = embed "../../README.md"
const first_plan: Str = embed "../../examples/first.plan"

// Whether the README has all of `text` as one indented block.
fn is_shown(text: Str) -> Bool {
  block = text.lines().map(line => if line.is_empty() { "" } else { "    {line}" }).join("\n")
  not block.is_empty() and readme.contains(":\n\n{block}\n\n")
}

test "the README shows the first plan, its summary and who is free" with scenarios {
  expect is_shown(first_plan)
  with_plan(first_plan, () => {
    expect is_shown(run_command("plan rota").stdout)
    expect is_shown(run_command("plan --who E --on 2027-03-03").stdout)
  })
}
