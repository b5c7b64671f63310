// Text that could be misread: a time in a stoppage's reason, and invisible characters.
import server/scenarios { run_command }
import ../main { with_plan }
import ./helpers {
  Sample, expect_mistake_in_last_line, expect_summary, three_shift_fortnight, written,
}

test "a reason with a digit is a mistake, and the message says what to write" with scenarios {
  (keyword, rest) = each(
    ("breakdown", "1400 Power cut"),
    ("breakdown", "15:00 45m power cut"),
    ("shutdown", "2027–03–05"),
  )
  plan = Sample { ..three_shift_fortnight, lines: ["{keyword} 2027-03-02 {rest}"] }
  with_plan(plan.text(), () => {
    result = run_command("plan")
    expect result.exit_code == 1 and result.stdout == ""
    expect result.stderr.starts_with("shiftcal: line 16: ")
    expect result.stderr.contains("{keyword} DATE [HH:MM] [to DATE [HH:MM]]")
    expect result.stderr.contains("straight double quotes")
  })
}

test "a quoted reason may have digits, and the chart shows it without the quotes" with scenarios {
  plan = Sample {
    ..three_shift_fortnight,
    lines: [
      `breakdown 2027-03-02 15:00 to 2027-03-02 15:45 "Line 2 down for 45m"`,
      `shutdown 2027-03-04 "5-year inspection"`,
      "overtime 2027-03-02 2h Ali",
      "overtime 2027-03-02 1h Bo",
      "overtime 2027-03-02 1h Cy",
      "overtime 2027-03-04 1h Ali",
    ],
  }

  with_plan(plan.text(), () => {
    expect run_command("plan out") == plan.summary("""

      No bridging days are needed.

      Overtime
        2027-03-02 Ali: until 15:00
        2027-03-02 Bo: refused, stopped
        2027-03-02 Cy: until 07:00
        2027-03-04 Ali: refused, no shift

      Shifts uncovered: 0. Short-handed: 0.
      """)

    chart = written("charts/2027-03.html")
    expect chart.contains("Tue 2 Mar 15:00 to Tue 2 Mar 15:45: breakdown (Line 2 down for 45m)")
    expect chart.contains("Thu 4 Mar 00:00 to Fri 5 Mar 00:00: shutdown (5-year inspection)")
  })
}

test "a mark before a breakdown's time takes away no hours" with scenarios {
  plan = Sample { ..three_shift_fortnight, lines: ["breakdown 2027-03-02 \u{200e}15:00 Power cut"] }
  with_plan(plan.text(), () => {
    expect run_command("plan out").exit_code == 0
    hours = written("hours.csv")
    totals = hours.lines().map(row => row.split(',').list()).map(row => "{row[3]} {row[8]}")
    expect ["Ali 80:00", "Bo 73:00", "Cy 72:00"].all(total => totals.has(total))
  })
}

test "invisible characters are gone from keywords, times and names" with scenarios {
  plan = Sample {
    ..three_shift_fortnight,
    crews: ["A: Ann Berg, Ali", "B: Bo\u{200e}, Bea", "C: Cy"],
    lines: [
      "breakdown 2027-03-02 \u{200e}15:00 Power cut",
      "\u{200b}sick 2027-03-03 Ann\u{200b} Berg",
      "crew C\u{2060}: Di",
      "overtime 2027-03-02 2h Ali",
      "overtime 2027-03-02 1h Bo",
      "overtime 2027-03-02 1h Cy",
    ],
  }

  expect_summary(plan, """

    No bridging days are needed.

    Overtime
      2027-03-02 Ali: until 15:00
      2027-03-02 Bo: refused, stopped
      2027-03-02 Cy: refused, no shift

    Shifts uncovered: 0. Short-handed: 1.
    """)
}

test "an invisible character doesn't let a worker be in two crews" with scenarios {
  expect_mistake_in_last_line(
    Sample { ..three_shift_fortnight, lines: ["crew C: Ann\u{200b} Berg"] },
    "'Ann Berg' can't be told apart from 'Ann Berg'",
  )
}
