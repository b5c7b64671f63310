// Where crews enter a pattern, and the bridging days after a transfer.
import server/scenarios { run_command }
import ../main { with_plan }
import ./helpers { Sample, earlies, expect_summary, lates, nights, written }

test "the summary points out a row with no crew" with scenarios {
  with_plan(Sample { rows: [earlies, nights, lates] }.text(), () => {
    expect run_command("plan").stdout.contains("row 2, day 1\n  row 3 has no crew\n")
  })
}

test "nights in two crews count toward one limit on nights in a row" with scenarios {
  plan = Sample {
    rows: ["N N N N - - -", "- N N N N - -"],
    crews: ["A: Ann, Ali", "B: Bo"],
    lines: ["limit nights 4", "transfer 2027-03-05 Ann to B"],
  }

  expect_summary(plan, """

    Bridging days
      2027-03-05 Ann, in place of Night, which would mean too many nights in a row

    Shifts uncovered: 0. Short-handed: 1.
    """)
}

test "naming the same six-week pattern again doesn't delay the lates" with scenarios {
  plan = Sample {
    last: "2027-04-30",
    rows: ["{earlies} ".repeat(6), "{lates} ".repeat(6)],
    crews: ["A: Ann", "B: Bo, Bea"],
    lines: ["changeover 2027-03-08 usual A B"],
  }

  with_plan(plan.text(), () => {
    expect run_command("plan out") == plan.summary("""
      2027-03-08 changeover to usual
        crew A enters at row 1, day 8
        crew B enters at row 2, day 8

      No bridging days are needed.

      Shifts uncovered: 0. Short-handed: 0.
      """)
    expect written("calendars/ann.html").cut_text(" <b>Late").0.ends_with("<div>12</div>")
  })
}

test "entries allow for a shutdown only if it starts by 00:00 on their date" with scenarios {
  (shutdown, first, second) = each(
    ("", "B", "A"),
    ("shutdown 2027-03-06 Breakdown", "B", "A"),
    ("shutdown 2027-03-03 15:00 to 2027-03-04 22:00 Power cut", "B", "A"),
    ("shutdown 2027-03-03 00:01 Retooling", "B", "A"),
    ("shutdown 2027-03-03 Retooling", "A", "B"),
    ("shutdown 2027-03-02 22:00 to 2027-03-04 Retooling", "A", "B"),
  )
  plan = Sample {
    last: "2027-03-14",
    shifts_in_a_row: 5,
    rows: [earlies],
    crews: ["A: Ann, Al"],
    lines: [
      "crew B: Bo, Bea",
      "pattern rush\nrow - E E E E E -\nrow - - N N N - -",
      "changeover 2027-03-03 rush A B",
      shutdown,
    ],
  }

  expect_summary(plan, """
      crew B is stood down, with 2 workers still in it
    2027-03-03 changeover to rush
      crew {first} enters at row 1, day 3
      crew {second} enters at row 2, day 3

    No bridging days are needed.

    Shifts uncovered: 0. Short-handed: 0.
    """)
}

test "entries allow for the rest that a breakdown gave the evening before" with scenarios {
  plan = Sample {
    rows: ["D D D D D - -", lates],
    crews: ["A: Ann", "B: Bo, Bea"],
    lines: [
      "shift D 07:00-19:00 Day",
      "pattern mornings\nrow D D D D D - -\nrow {earlies}",
      "changeover 2027-03-03 mornings A B",
      "breakdown 2027-03-02 20:00 to 2027-03-02 21:00",
    ],
  }

  expect_summary(plan, """
    2027-03-03 changeover to mornings
      crew B enters at row 1, day 3
      crew A enters at row 2, day 3

    No bridging days are needed.

    Shifts uncovered: 0. Short-handed: 0.
    """)
}

test "cover doesn't move a crew's entry" with scenarios {
  plan = Sample {
    crews: ["A: Ann"],
    lines: ["changeover 2027-03-03 usual A", "cover 2027-03-02 L Ann"],
  }

  expect_summary(plan, """
    2027-03-03 changeover to usual
      crew A enters at row 1, day 3
      row 2 has no crew

    Bridging days
      2027-03-03 Ann, in place of Early, which would mean too little rest

    Cover
      2027-03-02 Ann, Late: accepted

    Shifts uncovered: 6. Short-handed: 0.
    """)
}
