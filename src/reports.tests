import ./samples { factory_with }

fn hours_of_ann(lines: [Str]) -> List<Text> {
  plan = factory_with(lines)
  hours(plan, rosters.build(plan)).lines().filter(row => row.contains("Ann")).map(row => copy row)
}

test "the spring night has seven hours, and the autumn night nine" {
  nights = "changeover 2027-03-01 weekend-nights A"
  expect hours_of_ann(["period 2027-03-27 to 2027-03-27", nights])
    == ["2027-03,2027-03-27,2027-03-27,Ann,1,1,0,420,7:00,0,0,0,0"]
  expect hours_of_ann(["period 2027-10-30 to 2027-10-30", nights])
    == ["2027-10,2027-10-30,2027-10-30,Ann,1,1,0,540,9:00,0,0,0,0"]
}

test "a night that crosses the end of a month counts once, and a bridging day adds nothing" {
  expect hours_of_ann([
    "period 2027-03-29 to 2027-04-06",
    "changeover 2027-03-29 weekend-nights A",
    "changeover 2027-04-05 earlies A",
  ])
    == [
      "2027-03,2027-03-29,2027-03-31,Ann,1,1,0,480,8:00,0,0,0,0",
      "2027-04,2027-04-01,2027-04-06,Ann,5,4,1,2400,40:00,0,0,0,0",
    ]
}

test "leave days and sick days count the shifts that they replace, and add no minutes" {
  expect hours_of_ann([
    "period 2027-03-29 to 2027-04-06",
    "changeover 2027-03-29 earlies A",
    "leave 2027-03-30 to 2027-04-05 Ann",
    "sick 2027-04-02 to 2027-04-04 Ann",
  ])
    == [
      "2027-03,2027-03-29,2027-03-31,Ann,1,0,0,480,8:00,2,0,0,0",
      "2027-04,2027-04-01,2027-04-06,Ann,1,0,0,480,8:00,2,1,0,0",
    ]
}

test "cover counts in the totals if it's worked, and not if it's canceled or refused" {
  plan = factory_with([
    "period 2027-03-01 to 2027-03-07",
    "changeover 2027-03-01 three A B",
    "cover 2027-03-01 L Cy",
    "cover 2027-03-02 N Cy",
    "breakdown 2027-03-02 23:00 to 2027-03-02 23:30",
    "cover 2027-03-03 E Cy",
    "cover 2027-03-05 E Cy",
    "shutdown 2027-03-05",
  ])
  rows = hours(plan, rosters.build(plan)).lines()
  expect rows[0].ends_with(",minutes,hours,leave days,sick days,cover shifts,overtime minutes")
  expect rows[5] == "2027-03,2027-03-01,2027-03-07,Cy,2,1,0,540,9:00,0,0,2,0"
}

test "overtime counts in the hours, toward its shift's date, and only as far as it's worked" {
  expect hours_of_ann([
    "period 2027-03-31 to 2027-04-03",
    "pattern lates\nrow L L L L L - -",
    "changeover 2027-03-29 lates A",
    "overtime 2027-03-30 1h Ann",
    "overtime 2027-03-31 2h30m Ann",
    "overtime 2027-04-01 2h Ann",
    "shutdown 2027-04-01 22:45 to 2027-04-01 23:00",
    "overtime 2027-04-02 1h Ann",
    "breakdown 2027-04-02 21:00",
    "overtime 2027-04-03 1h Ann",
  ])
    == [
      "2027-03,2027-03-31,2027-03-31,Ann,1,0,0,630,10:30,0,0,0,150",
      "2027-04,2027-04-01,2027-04-03,Ann,2,0,0,945,15:45,0,0,0,45",
    ]
}

// Returns the uncovered list's columns from the crew on.
fn gaps_on_wednesday(lines: [Str]) -> List<Text> {
  plan = factory_with(["period 2027-03-03 to 2027-03-03"] + lines)
  csv.rows(uncovered(plan, rosters.build(plan)), ',')[1..].map(row => row[4..].join("|"))
}

test "the reason gives each cause once" {
  expect gaps_on_wednesday([
    "changeover 2027-03-01 two A B",
    "crew A: Amy, Abe",
    "transfer 2027-03-03 Bo to A",
    "leave 2027-03-03 Ann",
    "sick 2027-03-03 Al",
    "leave 2027-03-03 Amy",
  ]) == ["A|short-handed|1|Ann, Al, Bo, Amy|leave; sickness; bridging day after a transfer"]
}

test "stand-ins fill places in the order of the list, and count as working" {
  (helpers, expected) = each(
    (0, "A|uncovered|0|Ann, Al|leave; sickness\n|uncovered|0||no crew has this row of the pattern"),
    (
      1,
      "A|short-handed|1|Ann, Al|leave; sickness\n|uncovered|0||no crew has this row of the pattern",
    ),
    (2, "|uncovered|0||no crew has this row of the pattern"),
    (3, ""),
    (4, ""),
  )
  expect gaps_on_wednesday([
    "pattern doubled\nrow E E E E E - -\nrow E E E E E - -",
    "changeover 2027-03-01 doubled A",
    "crew R: r0, r1, r2, r3",
    "leave 2027-03-03 Ann",
    "sick 2027-03-03 Al",
    List.filled_by(helpers, number => "cover 2027-03-03 E r{number}").join("\n"),
  ]).join("\n") == expected
}

test "a stand-in leaves a place on their own shift, even if the cover is canceled" {
  expect gaps_on_wednesday([
    "changeover 2027-03-01 two A B",
    "cover 2027-03-03 L Ann",
    each("", "shutdown 2027-03-03 14:00"),
  ]) == ["A|short-handed|1|Ann|covering"]
}

test "someone who stands in for their own crew fills one place, and isn't missing" {
  expect gaps_on_wednesday([
    "changeover 2027-03-01 two B A",
    "changeover 2027-03-03 earlies A",
    "transfer 2027-03-03 Cy to A",
    "cover 2027-03-03 E Cy",
  ]) == ["A|short-handed|1|Ann, Al|bridging day for the crew, to avoid too little rest"]
}

test "a transfer is blamed only for a bridging day that they'd have without their cover" {
  (lines, cause) = each(
    ("transfer 2027-03-03 Bo to A\ncover 2027-03-01 E Bo", "a transfer"),
    ("transfer 2027-03-03 Bo to A\ncover 2027-03-02 N Bo", "a transfer"),
    ("transfer 2027-03-01 Bo to A\ncover 2027-03-02 L Bo", "cover"),
    ("transfer 2027-03-01 Bo to C\ntransfer 2027-03-03 Bo to A\ncover 2027-03-02 L Bo", "cover"),
    ("transfer 2027-03-01 Bo to A\ncover 2027-03-02 L Bo\nleave 2027-03-03 Bo", "cover"),
  )
  expect gaps_on_wednesday(["changeover 2027-03-01 two A B", lines])
    == ["A|short-handed|2|Bo|bridging day after {cause}"]
}

test "overtime is blamed only for a bridging day that they wouldn't have without it" {
  (lines, cause) = each(
    ("transfer 2027-03-01 Bo to A", "overtime"),
    ("transfer 2027-03-01 Bo to C\ntransfer 2027-03-03 Bo to A\ncover 2027-03-02 E Bo", "overtime"),
    ("transfer 2027-03-01 Bo to A\ncover 2027-03-02 L Bo", "cover"),
    ("transfer 2027-03-03 Bo to A", "a transfer"),
  )
  expect gaps_on_wednesday(["changeover 2027-03-01 two A B", "overtime 2027-03-02 6h Bo", lines])
    == ["A|short-handed|2|Bo|bridging day after {cause}"]
}

test "cover is blamed if leave would have given the rest that a transfer needs" {
  plan = factory_with([
    "period 2027-03-04 to 2027-03-04",
    "limit rest-after-nights 48h",
    "changeover 2027-03-01 three A B C",
    "leave 2027-03-02 Bo",
    "transfer 2027-03-03 Bo to A",
    "cover 2027-03-03 N Bo",
  ])
  expect rosters.build(plan).gaps.map(gap => gap.causes) == [[:bridging_after_cover]]
}

test "cover is blamed for a bridging day that comes days later" {
  // Bo's Sunday makes Friday his sixth shift in a row.
  plan = factory_with([
    "period 2027-03-12 to 2027-03-12",
    "pattern sundays\nrow - - - - - - E",
    "changeover 2027-03-01 sundays A",
    "changeover 2027-03-08 earlies B",
    "cover 2027-03-07 E Bo",
  ])
  expect rosters.build(plan).gaps.map(gap => (gap.missing, gap.causes))
    == [([2], [:bridging_after_cover])]
}

test "uncovered shifts are listed in order of time, with who is missing and why" {
  plan = factory_with([
    "period 2027-03-03 to 2027-03-03",
    "changeover 2027-03-01 three A B",
    "transfer 2027-03-03 Bo to A",
  ])
  sheet = uncovered(plan, rosters.build(plan))
  expect sheet.starts_with("\u{feff}")
  expect sheet.lines() == [
    "date,shift,start,end,crew,status,working,missing,reason",
    "2027-03-03,Early,2027-03-03 06:00,2027-03-03 14:00,A,short-handed,2,Bo,bridging day after a transfer",
    "2027-03-03,Late,2027-03-03 14:00,2027-03-03 22:00,,uncovered,0,,no crew has this row of the pattern",
  ]
}

test "a cut shift stays on the list, with its real end" {
  plan = factory_with([
    "period 2027-03-03 to 2027-03-03",
    "changeover 2027-03-01 three A B",
    "transfer 2027-03-03 Bo to A",
    "breakdown 2027-03-03 09:15 to 2027-03-03 10:00",
    "breakdown 2027-03-03 14:01 to 2027-03-03 15:00",
  ])
  expect uncovered(plan, rosters.build(plan)).lines()[1..] == [
    "2027-03-03,Early,2027-03-03 06:00,2027-03-03 09:15,A,short-handed,2,Bo,bridging day after a transfer",
    "2027-03-03,Late,2027-03-03 14:00,2027-03-03 14:01,,uncovered,0,,no crew has this row of the pattern",
  ]
}

test "a name can't become a spreadsheet formula" {
  expect hours_of_ann([
    "period 2027-03-01 to 2027-03-01",
    "changeover 2027-03-01 two A B",
    "crew C: =SUM(Ann)",
  ])[1].contains(`,"'=SUM(Ann)",`)
}
