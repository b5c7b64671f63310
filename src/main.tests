// These tests run the real main on a simulated machine.
import server/scenarios {
  CommandResult, check_concurrent, read_file, run_command, start_command, write_file,
}
import ./samples

// Ann moves to the lates, and Bo to the earlies, which takes a bridging day. Cy is stood down.
const swap_plan = """
  {samples.factory}
  period 2027-03-01 to 2027-03-05
  changeover 2027-03-01 two A B
  transfer 2027-03-03 Bo to A
  transfer 2027-03-03 Ann to B
  """

// Runs `scene` on a machine that has the program, and `text` in the file plan.
pub fn with_plan(text: Str, scene: fn()) {
  scenarios.run(main, autostart: false, files: [("plan", text)], scene)
}

test "prints what was decided" with scenarios {
  with_plan(swap_plan, () => {
    expect run_command("plan") == CommandResult {
      stdout: """
        Shift plan, 2027-03-01 to 2027-03-05

        2027-03-01 changeover to two
          crew A enters at row 1, day 1
          crew B enters at row 2, day 1
          crew C is stood down, with 1 worker still in it

        Bridging days
          2027-03-03 Bo, in place of Early, which would mean too little rest

        Shifts uncovered: 0. Short-handed: 1.
        No shifts in this period for: Cy

        """,
    }
  })
}

test "a plan that's wrong or missing has its own exit code" with scenarios {
  with_plan(swap_plan, () => {
    write_file("wrong", "\nzone")
    expect run_command("wrong")
      == CommandResult { exit_code: 1, stderr: "shiftcal: line 2: expected 'zone NAME'\n" }

    write_file("empty", "")
    expect run_command("empty") == CommandResult {
      exit_code: 1,
      stderr: "shiftcal: the plan is incomplete: it needs a line 'zone NAME'\n",
    }

    expect run_command("x")
      == CommandResult { exit_code: 2, stderr: "shiftcal: \"x\": no such file or folder\n" }
    expect run_command("").exit_code == 2
    expect run_command("--help").stdout.contains("usage")
  })
}

test "a reader that goes away ends the tool with 141" with scenarios {
  with_plan(swap_plan, () => {
    process = start_command("plan")
    process.close_output()
    expect process.wait_for_exit(1m) == 141
  })
}

test "writes to the folder, and a wrong plan leaves it as it was" with scenarios {
  with_plan(swap_plan, () => {
    expect run_command("plan out") == run_command("plan")
    write_file("wrong", "zone")
    expect run_command("wrong out").exit_code == 1
    expect read_file("out/hours.csv") is some(hours) and hours.contains(",Bo,4,0,1,1920,32:00")
  })
}

test "doesn't replace a file that it didn't write" with scenarios {
  with_plan(swap_plan, () => {
    write_file("out/hours.csv", "mine")
    expect run_command("plan out") == CommandResult {
      exit_code: 3,
      stderr: "shiftcal: out/hours.csv isn't from an earlier run, so nothing was replaced\n",
    }

    expect read_file("out/hours.csv") == "mine"
  })
}

test "a folder that can't be made is reported, and no summary is printed" with scenarios {
  with_plan(swap_plan, () => {
    result = run_command("plan plan/out")
    expect result.exit_code == 3 and result.stdout == ""
    expect result.stderr.starts_with("shiftcal: the folder may be incomplete: ")
  })
}

test "the summary points out a row with no crew" with scenarios {
  with_plan(swap_plan, () => {
    write_file("plan", swap_plan.replace("two A B", "three A B"))
    expect run_command("plan").stdout.contains("row 2, day 1\n  row 3 has no crew\n")
  })
}

test "two plans written to one folder at once aren't mixed" with scenarios {
  set_time_limit(120s)
  with_plan(swap_plan, () => {
    write_file("other", swap_plan.replace("Bo", "Di").replace("two A B", "two B A"))
    check_concurrent("plan out", "other out")
  })
}

const oakfield: Str = embed "../examples/oakfield.plan"

test "--who needs a known code, a date in the period, both options and no folder" with scenarios {
  (options, message) = each(
    ("--who X --on 2027-03-03", "the plan has no shift X"),
    ("--who E --on 2027-02-28", "outside the plan's period"),
    ("--who E --on 2027-03-06", "outside the plan's period"),
    ("--who E --on 3.3.", "isn't a date"),
    ("--who E", "go together"),
    ("--on 2027-03-03", "go together"),
    ("out --who E --on 2027-03-03", "takes no folder"),
  )
  with_plan(swap_plan, () => {
    result = run_command("plan {options}")
    expect result.exit_code == 2 and result.stdout == "" and result.stderr.contains(message)
    expect read_file("out/hours.csv") is none
  })
}

// A fortnight on three shifts. `lines` start at line 16.
fn three_shift_fortnight(lines: [Str]) -> Text {
  """
    zone Europe/Berlin
    period 2027-03-01 to 2027-03-14
    limit rest 11h
    limit shifts 6
    shift E 06:00-14:00 Early
    shift L 14:00-22:00 Late
    night N 22:00-06:00 Night
    pattern usual
    row E E E E E - -
    row L L L L L - -
    row N N N N N - -
    crew A: Ann Berg, Ali
    crew B: Bo, Bea
    crew C: Cy
    changeover 2027-03-01 usual A B C
    {lines.join("\n")}
    """
}

const fortnight_heading = """
  Shift plan, 2027-03-01 to 2027-03-14

  2027-03-01 changeover to usual
    crew A enters at row 1, day 1
    crew B enters at row 2, day 1
    crew C enters at row 3, day 1
  """

test "a reason with a digit is a mistake, and the message says what to write" with scenarios {
  (keyword, rest) = each(
    ("breakdown", "1400 Power cut"),
    ("breakdown", "15:00 45m power cut"),
    ("shutdown", "2027–03–05"),
  )
  with_plan(swap_plan, () => {
    write_file("plan", three_shift_fortnight(["{keyword} 2027-03-02 {rest}"]))
    result = run_command("plan")
    expect result.exit_code == 1 and result.stdout == ""
    expect result.stderr.starts_with("shiftcal: line 16: ")
    expect result.stderr.contains("{keyword} DATE [HH:MM] [to DATE [HH:MM]]")
    expect result.stderr.contains("straight double quotes")
  })
}

test "a quoted reason may have digits, and the chart shows it without the quotes" with scenarios {
  plan = three_shift_fortnight([
    `breakdown 2027-03-02 15:00 to 2027-03-02 15:45 "Line 2 down for 45m"`,
    `shutdown 2027-03-04 "5-year inspection"`,
    "overtime 2027-03-02 2h Ali",
    "overtime 2027-03-02 1h Bo",
    "overtime 2027-03-02 1h Cy",
    "overtime 2027-03-04 1h Ali",
  ])
  with_plan(swap_plan, () => {
    write_file("plan", plan)
    expect run_command("plan out") == CommandResult {
      stdout: """
        {fortnight_heading}

        No bridging days are needed.

        Overtime
          2027-03-02 Ali: until 15:00
          2027-03-02 Bo: refused, stopped
          2027-03-02 Cy: until 07:00
          2027-03-04 Ali: refused, no shift

        Shifts uncovered: 0. Short-handed: 0.

        """,
    }

    chart = read_file("out/charts/2027-03.html") else panic("the run writes the chart")
    expect chart.contains("Tue 2 Mar 15:00 to Tue 2 Mar 15:45: breakdown (Line 2 down for 45m)")
    expect chart.contains("Thu 4 Mar 00:00 to Fri 5 Mar 00:00: shutdown (5-year inspection)")
  })
}

test "a mark before a breakdown's time takes away no hours" with scenarios {
  with_plan(swap_plan, () => {
    write_file("plan", three_shift_fortnight(["breakdown 2027-03-02 \u{200e}15:00 Power cut"]))
    expect run_command("plan out").exit_code == 0
    hours = read_file("out/hours.csv") else panic("the run writes the hours")
    totals = hours.lines().map(row => row.split(',').list()).map(row => "{row[3]} {row[8]}")
    expect ["Ali 80:00", "Bo 73:00", "Cy 72:00"].all(total => totals.has(total))
  })
}

test "invisible characters are gone from keywords, times and names" with scenarios {
  plan = three_shift_fortnight([
    "breakdown 2027-03-02 \u{200e}15:00 Power cut",
    "\u{200b}sick 2027-03-03 Ann\u{200b} Berg",
    "crew C\u{2060}: Di",
    "overtime 2027-03-02 2h Ali",
    "overtime 2027-03-02 1h Bo",
    "overtime 2027-03-02 1h Cy",
  ])
  with_plan(swap_plan, () => {
    write_file("plan", plan.replace("Bo, Bea", "Bo\u{200e}, Bea"))
    expect run_command("plan") == CommandResult {
      stdout: """
        {fortnight_heading}

        No bridging days are needed.

        Overtime
          2027-03-02 Ali: until 15:00
          2027-03-02 Bo: refused, stopped
          2027-03-02 Cy: refused, no shift

        Shifts uncovered: 0. Short-handed: 1.

        """,
    }
  })
}

test "an invisible character doesn't let a worker be in two crews" with scenarios {
  with_plan(swap_plan, () => {
    write_file("plan", three_shift_fortnight(["crew C: Ann\u{200b} Berg"]))
    expect run_command("plan") == CommandResult {
      exit_code: 1,
      stderr: "shiftcal: line 16: 'Ann Berg' can't be told apart from 'Ann Berg'\n",
    }
  })
}

test "--who gives the same answer with an invisible character in its code or date" with scenarios {
  mark = each("\u{200e}", "\u{200b}", "\u{ad}")
  (code, date) = each(
    ("{mark}E", "2027-03-02"),
    ("E{mark}", "2027-03-02"),
    ("E", "{mark}2027-03-02"),
    ("E", "2027-{mark}03-02{mark}"),
  )
  with_plan(swap_plan, () => {
    expect run_command("plan --who {code} --on {date}") == CommandResult { stdout: "Cy, crew C\n" }
  })
}

test "--who offers neither a starter before they start nor a leaver" with scenarios {
  plan = three_shift_fortnight([
    "crew Spare: Ray",
    "crew Outside: Di Lund",
    "leave 2027-03-01 to 2027-03-10 Di Lund",
    "transfer 2027-03-11 Di Lund to B",
    "transfer 2027-03-03 Ali to Outside",
    "leave 2027-03-03 to 2099-12-31 Ali",
  ])
  with_plan(swap_plan, () => {
    write_file("plan", plan)
    expect run_command("plan --who E --on 2027-03-09")
      == CommandResult { stdout: "Ray, crew Spare\n" }
  })
}

// These are README.md's lines for someone who starts, and for someone who leaves.
const starter_and_leaver = """
  crew Outside: Di Lund
  leave 2027-03-01 to 2027-04-25 Di Lund
  transfer 2027-04-26 Di Lund to B
  transfer 2027-04-28 Ali Demir to Outside
  leave 2027-04-28 to 2099-12-31 Ali Demir
  """

test "a new name in a crew changes Bo's March, and a transfer into it doesn't" with scenarios {
  (lines, nights) = each(("", 4), ("crew B: Di Lund", 2), (starter_and_leaver, 4))
  with_plan(swap_plan, () => {
    write_file("plan", "{oakfield}{lines}")
    expect run_command("plan out").exit_code == 0
    hours = read_file("out/hours.csv") else panic("the run writes the hours")
    row = hours.lines().first_where(each => each.contains("Bo Lind")) else panic("he has a row")
    expect row.split(',').get(5)?.to_int() == nights
  })
}
