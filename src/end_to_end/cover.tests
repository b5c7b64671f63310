// Leave, sickness and cover, and who is free to cover a shift.
import server/scenarios { CommandResult, run_command }
import ../main { with_plan }
import ./helpers {
  Sample, earlies, expect_mistake_in_last_line, expect_summary, lates, nights, written,
}

test "a stand-in takes a shift off the list, and only the period's cover is shown" with scenarios {
  plan = Sample {
    lines: [
      "crew R: Ray",
      "leave 2027-03-01 to 2027-03-03 Ann Berg",
      "sick 2027-03-03 Ali",
      "leave 2027-03-05 to 2027-03-12 Bo",
      "sick 2027-03-05 Bea",
      "cover 2027-03-03 E Ray",
      "cover 2027-03-01 E Ray",
      "cover 2027-03-08 E Ray",
    ],
  }

  expect_summary(plan, """
      crew R is stood down, with 1 worker still in it

    No bridging days are needed.

    Cover
      2027-03-01 Ray, Early: accepted
      2027-03-03 Ray, Early: accepted

    Shifts uncovered: 1. Short-handed: 2.
    """)
}

test "two cover lines make a swap, and the bridging day after it stays in leave" with scenarios {
  plan = Sample {
    crews: ["A: Ann", "B: Bo"],
    lines: [
      "cover 2027-03-01 E Bo",
      "cover 2027-03-01 L Ann",
      "leave 2027-03-02 to 2027-03-03 Ann",
    ],
  }

  expect_summary(plan, """

    Bridging days
      2027-03-02 Ann, in place of Early, which would mean too little rest

    Cover
      2027-03-01 Ann, Late: accepted
      2027-03-01 Bo, Early: accepted

    Shifts uncovered: 2. Short-handed: 0.
    """)
}

test "one stand-in fills one place, and a day of leave ends a run of shifts" with scenarios {
  plan = Sample {
    shifts_in_a_row: 5,
    rows: [earlies, "- - - E E E -"],
    crews: ["A: Ann, Ali, Amy", "B: Bo"],
    lines: [
      "crew R: Ray",
      "leave 2027-03-04 Ann",
      "sick 2027-03-04 to 2027-03-06 Bo",
      "cover 2027-03-04 E Ray",
      "cover 2027-03-06 E Ali",
      "cover 2027-03-06 E Ann",
    ],
  }

  expect_summary(plan, """
      crew R is stood down, with 1 worker still in it

    No bridging days are needed.

    Cover
      2027-03-04 Ray, Early: accepted
      2027-03-06 Ann, Early: accepted
      2027-03-06 Ali, Early: refused, too many shifts in a row

    Shifts uncovered: 2. Short-handed: 0.
    No shifts in this period for: Bo
    """)
}

test "cover that's cut is accepted, and cover that's canceled says so" with scenarios {
  plan = Sample {
    crews: ["A: Ann, Ali", "B: Bo"],
    lines: [
      "cover 2027-03-02 L Ann",
      "breakdown 2027-03-02 19:00 to 2027-03-02 20:00 Power cut",
      "cover 2027-03-04 L Ali",
      "shutdown 2027-03-04 14:00 to 2027-03-04 22:00 Repairs",
    ],
  }

  expect_summary(plan, """

    No bridging days are needed.

    Cover
      2027-03-02 Ann, Late: accepted
      2027-03-04 Ali, Late: canceled

    Shifts uncovered: 0. Short-handed: 2.
    """)
}

test "the summary says why cover is refused" with scenarios {
  plan = Sample {
    crews: ["A: Ann, Ali", "B: Bo, Bea"],
    lines: [
      "sick 2027-03-03 to 2027-03-06 Ann",
      "cover 2027-03-03 E Bo",
      "cover 2027-03-03 E Ali",
      "cover 2027-03-04 E Ann",
      "cover 2027-03-06 E Ann",
    ],
  }

  expect_summary(plan, """

    No bridging days are needed.

    Cover
      2027-03-03 Ali, Early: refused, already on it
      2027-03-03 Bo, Early: refused, too little rest
      2027-03-04 Ann, Early: refused, absent
      2027-03-06 Ann, Early: refused, no such shift

    Shifts uncovered: 0. Short-handed: 3.
    """)
}

test "cover that's refused isn't blamed for a bridging day" with scenarios {
  plan = Sample {
    last: "2027-03-14",
    rows: [nights, earlies, "- - - - - N -", "- - - - - - -"],
    crews: ["A: Ann, Ali"],
    lines: ["limit rest-after-nights 48h", "overtime 2027-03-05 6h Ann", "cover 2027-03-06 N Ann"],
  }

  with_plan(plan.text(), () => {
    expect run_command("plan out") == plan.summary("""

      Bridging days
        2027-03-08 Ann, in place of Early, which would mean too little rest after nights

      Cover
        2027-03-06 Ann, Night: refused, too little rest

      Overtime
        2027-03-05 Ann: until 12:00

      Shifts uncovered: 12. Short-handed: 1.
      """)
    expect written("uncovered.csv").lines().filter(row => row.contains("Ann")) == [
      "2027-03-08,Early,2027-03-08 06:00,2027-03-08 14:00,A,short-handed,1,Ann,bridging day after overtime",
    ]
  })
}

test "two cover lines for one worker and date are a mistake" with scenarios {
  expect_mistake_in_last_line(
    Sample { lines: ["cover 2027-03-02 L Ann Berg", "cover 2027-03-02 E ann berg"] },
    "'ann berg' already has a cover line on 2027-03-02",
  )
}

test "--who prints only who is free, and looks past the end of the period" with scenarios {
  plan = Sample {
    rows: [lates, earlies, "- - - - - - L"],
    crews: ["A: Ann, Ali", "B: Bo, Bea", "C: Cy, Cat"],
    lines: [
      "crew R: Ray, Rita",
      "sick 2027-03-07 Cy",
      "leave 2027-03-08 Ali",
      "leave 2027-03-06 to 2027-03-07 Bea",
      "cover 2027-03-07 E Rita",
    ],
  }

  with_plan(plan.text(), () => {
    expect run_command("plan --who L --on 2027-03-07")
      == CommandResult { stdout: "Ali, crew A\nBo, crew B\nRay, crew R\n" }
    expect run_command("--on 2027-03-07 --who E plan")
      == CommandResult { stdout: "Nobody is free.\n" }
  })
}
