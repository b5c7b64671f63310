// README.md's warning about starters and leavers, and its safe way to enter them.
import server/scenarios { CommandResult, run_command }
import ../main { with_plan }
import ./helpers { Sample, oakfield, three_shift_fortnight, written }

// These are README.md's lines for someone who starts, and for someone who leaves.
const starter_and_leaver = """
  crew Outside: Di Lund
  leave 2027-03-01 to 2027-04-25 Di Lund
  transfer 2027-04-26 Di Lund to B
  transfer 2027-04-28 Ali Demir to Outside
  leave 2027-04-28 to 2099-12-31 Ali Demir
  """

test "a new name in a crew changes Bo's March, and a transfer into it doesn't" with scenarios {
  (lines, nights) = each(("", 4), ("crew B: Di Lund", 2), (starter_and_leaver, 4))
  with_plan("{oakfield}{lines}", () => {
    expect run_command("plan out").exit_code == 0
    hours = written("hours.csv")
    row = hours.lines().first_where(each => each.contains("Bo Lind")) else panic("he has a row")
    expect row.split(',').get(5)?.to_int() == nights
  })
}

test "--who offers neither a starter before they start nor a leaver" with scenarios {
  plan = Sample {
    ..three_shift_fortnight,
    lines: [
      "crew Spare: Ray",
      "crew Outside: Di Lund",
      "leave 2027-03-01 to 2027-03-10 Di Lund",
      "transfer 2027-03-11 Di Lund to B",
      "transfer 2027-03-03 Ali to Outside",
      "leave 2027-03-03 to 2099-12-31 Ali",
    ],
  }

  with_plan(plan.text(), () => {
    expect run_command("plan --who E --on 2027-03-09")
      == CommandResult { stdout: "Ray, crew Spare\n" }
  })
}
