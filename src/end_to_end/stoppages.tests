// Shutdowns and breakdowns: what's left of a shift, and the rest that they give.
import server/scenarios { CommandResult, run_command, write_file }
import ../main { with_plan }
import ./helpers {
  Sample, earlies, expect_mistake_in_last_line, expect_summary, lates, nights, oakfield, written,
}

test "the night crew keep what they worked before a power cut, and Bo his rest" with scenarios {
  plan = Sample {
    rows: [earlies, nights],
    lines: [
      "transfer 2027-03-03 Bo to A",
      "breakdown 2027-03-03 05:30 to 2027-03-03 05:45 Power cut",
    ],
  }

  with_plan(plan.text(), () => {
    expect run_command("plan out") == plan.summary("""

      Bridging days
        2027-03-03 Bo, in place of Early, which would mean too little rest

      Shifts uncovered: 0. Short-handed: 1.
      """)

    hours = written("hours.csv")
    expect hours.contains(",Bo,4,2,1,1890,31:30") and hours.contains(",Bea,5,5,0,2370,39:30")
    expect written("calendars/bo.html").contains("22:00–05:30<br>crew B, 7:30 h")
    expect written("calendars/bo.ics")
      .contains("DTSTART:20270302T210000Z\r\nDTEND:20270303T043000Z")
  })
}

test "rest counts from the minute at which people were sent home" with scenarios {
  // Bo's late starts eleven hours after 03:00.
  bridge = "  2027-03-03 Bo, in place of Late, which would mean too little rest"
  (time, bridges, short) =
    each(("03:00", "No bridging days are needed.", 0), ("03:01", "Bridging days\n{bridge}", 1))
  plan = Sample {
    rows: [lates, nights],
    lines: ["transfer 2027-03-03 Bo to A", "breakdown 2027-03-03 {time} to 2027-03-03 06:00"],
  }

  expect_summary(plan, "\n{bridges}\n\nShifts uncovered: 0. Short-handed: {short}.")
}

test "a shift of one minute counts toward the shifts in a row" with scenarios {
  plan = Sample {
    shifts_in_a_row: 5,
    rows: [earlies, "- - - L L L -", "- - L - - - -"],
    crews: ["A: Ann", "B: Bo, Bea"],
    lines: [
      "transfer 2027-03-06 Ann to B",
      "breakdown 2027-03-03 06:01 to 2027-03-03 14:30 Fire alarm",
    ],
  }

  expect_summary(plan, """

    Bridging days
      2027-03-06 Ann, in place of Late, which would mean too many shifts in a row

    Shifts uncovered: 0. Short-handed: 1.
    """)
}

test "a shutdown for repairs leaves the hour that was worked before the breakdown" with scenarios {
  plan = Sample {
    rows: [earlies, nights, "- N - - - - -"],
    lines: [
      "transfer 2027-03-03 Bo to A",
      "breakdown 2027-03-02 23:00 to 2027-03-02 23:30 Burst pipe",
      "shutdown 2027-03-03 00:00 to 2027-03-03 06:00 Repairs",
    ],
  }

  expect_summary(plan, """

    Bridging days
      2027-03-03 Bo, in place of Early, which would mean too little rest

    Shifts uncovered: 1. Short-handed: 1.
    """)
}

test "a breakdown that takes no time is refused" with scenarios {
  expect_mistake_in_last_line(
    Sample { lines: ["breakdown 2027-03-03 05:30 to 2027-03-03 05:30"] },
    "the breakdown has to end after it starts",
  )
}

fn oakfield_summary(april_bridge: Str, uncovered: Int) -> Text {
  """
    Oakfield Furniture, 2027-03-01 to 2027-04-30

    2027-03-01 changeover to two-shift
      crew A enters at row 1, day 1
      crew B enters at row 2, day 1
      crew C is stood down, with 1 worker still in it
    2027-03-17 changeover to three-shift
      crew A enters at row 1, day 3
      crew B enters at row 2, day 3
      crew C enters at row 3, day 3
    2027-04-22 changeover to two-shift
      crew B enters at row 1, day 4
      crew A enters at row 2, day 4

    Bridging days{april_bridge}
      2027-04-22 Astrid Vogel, in place of Late, which would mean too little rest
      2027-04-22 Bea Kranz, in place of Early, which would mean too little rest
      2027-04-22 Cy Okafor, in place of Late, which would mean too little rest
      2027-04-23 Astrid Vogel, in place of Late, which would mean too little rest after nights
      2027-04-23 Bea Kranz, in place of Early, which would mean too little rest after nights
      2027-04-23 Cy Okafor, in place of Late, which would mean too little rest after nights

    Shifts uncovered: {uncovered}. Short-handed: 4.

    """
}

// Returns March's chart, totals and calendar pages, as they are in the folder out.
fn march_at_oakfield() -> List<Text> {
  names: List<Str> = [
    "charts/2027-03.html", "hours.csv", "calendars/bo-lind.html", "calendars/cy-okafor.html",
  ]
  names.map(name => {
    text = written(name)
    copy text.cut_text(if name == "hours.csv" { "2027-04" } else { "April" }).0
  })
}

test "a breakdown in April leaves March as it was worked" with scenarios {
  with_plan(oakfield, () => {
    bridge = "\n  2027-04-03 crew B, in place of Early, which would mean too many shifts in a row"
    expect run_command("plan out") == CommandResult { stdout: oakfield_summary(bridge, 1) }
    march = march_at_oakfield()

    write_file("plan", "{oakfield}shutdown 2027-04-02 Breakdown\n")
    expect run_command("plan out") == CommandResult { stdout: oakfield_summary("", 0) }
    expect march_at_oakfield() == march
  })
}
