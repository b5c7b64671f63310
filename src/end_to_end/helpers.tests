// The tests in this folder run the real main on a simulated machine, with a file for each topic.
import server/scenarios { CommandResult, read_file, run_command }
import ../main { with_plan }

pub const oakfield: Str = embed "../../examples/oakfield.plan"

pub const earlies = "E E E E E - -"
pub const lates = "L L L L L - -"
pub const nights = "N N N N N - -"

// A test's plan. It says only how it differs from one week on earlies and lates.
pub data Sample {
  first: Text = "2027-03-01",  // a Monday, and the date of the first changeover
  last: Text = "2027-03-07",
  shifts_in_a_row: Int = 6,
  rows: List<Text> = [earlies, lates],                     // of the pattern `usual`
  crews: List<Text> = ["A: Ann Berg, Ali", "B: Bo, Bea"],  // they take the rows in this order
  lines: List<Text> = [],                                  // the rest of the plan
}

pub const three_shift_fortnight = Sample {
  last: "2027-03-14",
  rows: [earlies, lates, nights],
  crews: ["A: Ann Berg, Ali", "B: Bo, Bea", "C: Cy"],
}

fn Sample.crew_names(self) -> List<Text> { @crews.map(crew => copy crew.cut(':').0) }

pub fn Sample.text(self) -> Text {
  """
    zone Europe/Berlin
    period {@first} to {@last}
    limit rest 11h
    limit shifts {@shifts_in_a_row}
    shift E 06:00-14:00 Early
    shift L 14:00-22:00 Late
    night N 22:00-06:00 Night
    pattern usual
    {@rows.map(row => "row {row}").join("\n")}
    {@crews.map(crew => "crew {crew}").join("\n")}
    changeover {@first} usual {@crew_names().join(" ")}
    {@lines.join("\n")}
    """
}

// Returns a good run's result, where `rest` is all that follows the first changeover's rows.
pub fn Sample.summary(self, rest: Str) -> CommandResult {
  var heading = "Shift plan, {@first} to {@last}\n\n{@first} changeover to usual\n"
  for row in 1..=@rows.size {
    heading.add(match @crew_names().get(row - 1) {
      some(crew) => "  crew {crew} enters at row {row}, day 1\n"
      none => "  row {row} has no crew\n"
    })
  }

  CommandResult { stdout: "{heading}{rest}\n" }
}

pub fn expect_summary(plan: Sample, rest: Str) {
  with_plan(plan.text(), () => { expect run_command("plan") == plan.summary(rest) })
}

pub fn expect_mistake_in_last_line(plan: Sample, message: Str) {
  stderr = "shiftcal: line {plan.text().lines().size}: {message}\n"
  with_plan(plan.text(), () => {
    expect run_command("plan") == CommandResult { exit_code: 1, stderr }
  })
}

// Returns a file that a run wrote in the folder out.
pub fn written(name: Str) -> Text { read_file("out/{name}") else panic("the run writes {name}") }
