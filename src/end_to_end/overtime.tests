// Overtime: when it ends, when it's refused, and the rest after it.
import server/scenarios
import ./helpers { Sample, expect_mistake_in_last_line, expect_summary, three_shift_fortnight }

test "the summary lists the period's overtime by date, and then by worker" with scenarios {
  plan = Sample {
    lines: [
      "overtime 2027-03-05 8h Ali",
      "overtime 2027-03-02 45m Bo",
      "overtime 2027-03-02 1m Ali",
      "overtime 2027-03-02 1h30m ann berg",
      "overtime 2027-03-05 2h Bea",
      "overtime 2027-03-08 1h Ali",
    ],
  }

  expect_summary(plan, """

    No bridging days are needed.

    Overtime
      2027-03-02 Ann Berg: until 15:30
      2027-03-02 Ali: until 14:01
      2027-03-02 Bo: until 22:45
      2027-03-05 Ali: until 22:00
      2027-03-05 Bea: until 00:00

    Shifts uncovered: 0. Short-handed: 0.
    """)
}

test "overtime that leaves too little rest is worked, and the next shift is bridged"
    with scenarios {
  plan = Sample {
    ..three_shift_fortnight,
    lines: ["overtime 2027-03-02 5h Ann Berg", "overtime 2027-03-02 5h1m Ali"],
  }

  expect_summary(plan, """

    Bridging days
      2027-03-03 Ali, in place of Early, which would mean too little rest

    Overtime
      2027-03-02 Ann Berg: until 19:00
      2027-03-02 Ali: until 19:01

    Shifts uncovered: 0. Short-handed: 1.
    """)
}

test "overtime is refused on a sick day, a canceled shift and a day off" with scenarios {
  plan = Sample {
    lines: [
      "sick 2027-03-03 Bo",
      "shutdown 2027-03-04 00:00 to 2027-03-05 00:00",
      "overtime 2027-03-03 2h Ann Berg",
      "overtime 2027-03-03 1h Bo",
      "overtime 2027-03-04 1h Ali",
      "overtime 2027-03-06 1h Bea",
    ],
  }

  expect_summary(plan, """

    No bridging days are needed.

    Overtime
      2027-03-03 Ann Berg: until 16:00
      2027-03-03 Bo: refused, no shift
      2027-03-04 Ali: refused, no shift
      2027-03-06 Bea: refused, no shift

    Shifts uncovered: 0. Short-handed: 1.
    """)
}

test "overtime follows cover, or their own shift if the cover is refused" with scenarios {
  plan = Sample {
    lines: [
      "leave 2027-03-05 Bea",
      "cover 2027-03-05 L Ali",
      "cover 2027-03-05 N Ann Berg",
      "overtime 2027-03-05 1h Ali",
      "overtime 2027-03-05 1h Ann Berg",
    ],
  }

  expect_summary(plan, """

    No bridging days are needed.

    Cover
      2027-03-05 Ann Berg, Night: refused, no such shift
      2027-03-05 Ali, Late: accepted

    Overtime
      2027-03-05 Ann Berg: until 15:00
      2027-03-05 Ali: until 23:00

    Shifts uncovered: 0. Short-handed: 1.
    """)
}

test "a stoppage ends overtime, or stops it from starting" with scenarios {
  plan = Sample {
    lines: [
      "breakdown 2027-03-01 15:00 to 2027-03-01 15:10",
      "overtime 2027-03-01 2h Ann Berg",
      "overtime 2027-03-01 30m Ali",
      "overtime 2027-03-01 1h Bo",
      "shutdown 2027-03-03 22:00 to 2027-03-04 06:00",
      "overtime 2027-03-03 1h Bea",
      "shutdown 2027-03-05 23:00 to 2027-03-08 00:00",
      "overtime 2027-03-05 3h Bo",
    ],
  }

  expect_summary(plan, """

    No bridging days are needed.

    Overtime
      2027-03-01 Ann Berg: until 15:00
      2027-03-01 Ali: until 14:30
      2027-03-01 Bo: refused, stopped
      2027-03-03 Bea: refused, stopped
      2027-03-05 Bo: until 23:00

    Shifts uncovered: 0. Short-handed: 0.
    """)
}

test "overtime is in real time when the clocks change" with scenarios {
  plan = Sample {
    first: "2027-03-22",
    last: "2027-03-27",
    rows: ["- - - L L L -", "- - - N N N -"],
    crews: ["A: Ann", "B: Bo"],
    lines: [
      "overtime 2027-03-27 5h Ann",
      "overtime 2027-03-27 2h Bo",
      "overtime 2027-03-25 30m Bo",
    ],
  }

  expect_summary(plan, """

    No bridging days are needed.

    Overtime
      2027-03-25 Bo: until 06:30
      2027-03-27 Ann: until 04:00
      2027-03-27 Bo: until 08:00

    Shifts uncovered: 0. Short-handed: 0.
    """)
}

test "a second overtime line, a wrong length and an unknown worker are mistakes" with scenarios {
  (first, second, message) = each(
    (
      "overtime 2027-03-02 1h Ann Berg",
      "overtime 2027-03-02 30m ann berg",
      "'ann berg' already has an overtime line on 2027-03-02",
    ),
    (
      "overtime 2027-03-05 1h Ali",
      "overtime 2027-03-05 8h1m Bo",
      "'8h1m' isn't a length from 1m to 8h, such as 45m or 1h30m",
    ),
    ("overtime 2027-03-02 1h Ali", "overtime 2027-03-02 1h Cy", "no crew has 'Cy'"),
  )
  expect_mistake_in_last_line(Sample { lines: [first, second] }, message)
}
