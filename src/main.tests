// These tests run the real main on a simulated machine, and try its command line, exit codes and
// folder. Those in end_to_end/ try what it makes of a plan.
import server/scenarios {
  CommandResult, check_concurrent, read_file, run_command, start_command, write_file,
}
import ./samples

// Ann moves to the lates, and Bo to the earlies, which takes a bridging day. Cy is stood down.
const swap_plan = """
  {samples.factory}
  period 2027-03-01 to 2027-03-05
  changeover 2027-03-01 two A B
  transfer 2027-03-03 Bo to A
  transfer 2027-03-03 Ann to B
  """

// Runs `scene` on a machine that has the program, and `text` in the file plan.
pub fn with_plan(text: Str, scene: fn()) {
  scenarios.run(main, autostart: false, files: [("plan", text)], scene)
}

test "prints what was decided" with scenarios {
  with_plan(swap_plan, () => {
    expect run_command("plan") == CommandResult {
      stdout: """
        Shift plan, 2027-03-01 to 2027-03-05

        2027-03-01 changeover to two
          crew A enters at row 1, day 1
          crew B enters at row 2, day 1
          crew C is stood down, with 1 worker still in it

        Bridging days
          2027-03-03 Bo, in place of Early, which would mean too little rest

        Shifts uncovered: 0. Short-handed: 1.
        No shifts in this period for: Cy

        """,
    }
  })
}

test "a plan that's wrong or missing has its own exit code" with scenarios {
  with_plan(swap_plan, () => {
    write_file("wrong", "\nzone")
    expect run_command("wrong")
      == CommandResult { exit_code: 1, stderr: "shiftcal: line 2: expected 'zone NAME'\n" }

    write_file("empty", "")
    expect run_command("empty") == CommandResult {
      exit_code: 1,
      stderr: "shiftcal: the plan is incomplete: it needs a line 'zone NAME'\n",
    }

    expect run_command("x")
      == CommandResult { exit_code: 2, stderr: "shiftcal: \"x\": no such file or folder\n" }
    expect run_command("").exit_code == 2
    expect run_command("--help").stdout.contains("usage")
  })
}

test "a reader that goes away ends the tool with 141" with scenarios {
  with_plan(swap_plan, () => {
    process = start_command("plan")
    process.close_output()
    expect process.wait_for_exit(1m) == 141
  })
}

test "writes to the folder, and a wrong plan leaves it as it was" with scenarios {
  with_plan(swap_plan, () => {
    expect run_command("plan out") == run_command("plan")
    write_file("wrong", "zone")
    expect run_command("wrong out").exit_code == 1
    expect read_file("out/hours.csv") is some(hours) and hours.contains(",Bo,4,0,1,1920,32:00")
  })
}

test "doesn't replace a file that it didn't write" with scenarios {
  with_plan(swap_plan, () => {
    write_file("out/hours.csv", "mine")
    expect run_command("plan out") == CommandResult {
      exit_code: 3,
      stderr: "shiftcal: out/hours.csv isn't from an earlier run, so nothing was replaced\n",
    }

    expect read_file("out/hours.csv") == "mine"
  })
}

test "a folder that can't be made is reported, and no summary is printed" with scenarios {
  with_plan(swap_plan, () => {
    result = run_command("plan plan/out")
    expect result.exit_code == 3 and result.stdout == ""
    expect result.stderr.starts_with("shiftcal: the folder may be incomplete: ")
  })
}

test "two plans written to one folder at once aren't mixed" with scenarios {
  set_time_limit(120s)
  with_plan(swap_plan, () => {
    write_file("other", swap_plan.replace("Bo", "Di").replace("two A B", "two B A"))
    check_concurrent("plan out", "other out")
  })
}

test "--who needs a known code, a date in the period, both options and no folder" with scenarios {
  (options, message) = each(
    ("--who X --on 2027-03-03", "the plan has no shift X"),
    ("--who E --on 2027-02-28", "outside the plan's period"),
    ("--who E --on 2027-03-06", "outside the plan's period"),
    ("--who E --on 3.3.", "isn't a date"),
    ("--who E", "go together"),
    ("--on 2027-03-03", "go together"),
    ("out --who E --on 2027-03-03", "takes no folder"),
  )
  with_plan(swap_plan, () => {
    result = run_command("plan {options}")
    expect result.exit_code == 2 and result.stdout == "" and result.stderr.contains(message)
    expect read_file("out/hours.csv") is none
  })
}

test "--who gives the same answer with an invisible character in its code or date" with scenarios {
  mark = each("\u{200e}", "\u{200b}", "\u{ad}")
  (code, date) = each(
    ("{mark}E", "2027-03-02"),
    ("E{mark}", "2027-03-02"),
    ("E", "{mark}2027-03-02"),
    ("E", "2027-{mark}03-02{mark}"),
  )
  with_plan(swap_plan, () => {
    expect run_command("plan --who {code} --on {date}") == CommandResult { stdout: "Cy, crew C\n" }
  })
}
