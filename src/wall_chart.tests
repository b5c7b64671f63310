import ./samples { chart_rows, factory_with }

fn chart_of(lines: [Str]) -> Text {
  plan = factory_with(lines)
  render(plan, rosters.build(plan), plan.period)
}

test "a transferred worker is under both crews, and gaps are at the foot" {
  chart = chart_of([
    "period 2027-03-01 to 2027-03-06",
    "changeover 2027-03-01 three A B",
    "transfer 2027-03-03 Bo to A",
    "shutdown 2027-03-05 06:00",
  ])
  expect chart_rows(chart).map(cells => cells.join("|")) == [
    "Crew A|E|E|E|E|×||",
    "Ann|E|E|E|E|×||32:00",
    "Al|E|E|E|E|×||32:00",
    "Bo|→B|→B|◇|E|×||24:00",
    "Crew B|N|N|N|N|×||",
    "Bo|N|N|→A|→A|→A|→A|24:00",
    "Bea|N|N|N|N|×||32:00",
    "Crew C|||||||",
    "Cy|||||||0:00",
    "Uncovered|L|L|L|L|||",
    "Short-handed|||E||||",
  ]
}

test "a cut shift has a star in crews' and workers' rows, which the key explains" {
  chart = chart_of([
    "period 2027-03-02 to 2027-03-04",
    "changeover 2027-03-01 three A B",
    "breakdown 2027-03-03 05:30 to 2027-03-03 06:30",
    "breakdown 2027-03-04 15:00 to 2027-03-04 16:00",
  ])
  expect chart_rows(chart).map(cells => cells.join("|")) == [
    "Crew A|E|×|E|",
    "Ann|E|×|E|16:00",
    "Al|E|×|E|16:00",
    "Crew B|N*|N|N|",
    "Bo|N*|N|N|23:30",
    "Bea|N*|N|N|23:30",
    "Crew C||||",
    "Cy||||0:00",
    "Uncovered|L|L|L|",
    "Short-handed||||",
  ]
  expect chart.contains(">*</span> Cut short by a breakdown</li>")
}

test "leave and sickness look alike, even in the page's source, and not in the crew's row" {
  charts = ["leave", "sick"].map(word => chart_of([
    "period 2027-03-04 to 2027-03-06",
    "changeover 2027-03-01 earlies A",
    "{word} 2027-03-05 to 2027-03-06 Ann",
  ]))
  expect charts[0] == charts[1]
  expect chart_rows(charts[0])[..3].map(cells => cells.join("|"))
    == ["Crew A|E|E||", "Ann|E|△||8:00", "Al|E|E||16:00"]
  expect charts[0].contains(">△</span> Away</li>")
}

test "cover has a plus in the worker's own row, and a star too if it's cut" {
  chart = chart_of([
    "period 2027-03-01 to 2027-03-03",
    "changeover 2027-03-01 two A B",
    "cover 2027-03-01 E Bo",
    "cover 2027-03-02 E Bo",
    "breakdown 2027-03-02 07:00 to 2027-03-02 08:00",
    "cover 2027-03-03 E Bo",
    "shutdown 2027-03-03 07:00 to 2027-03-03 08:00",
  ])
  expect chart_rows(chart)[3..6].map(cells => cells.join("|"))
    == ["Crew B|L|L|L|", "Bo|+E|+E*|×|9:00", "Bea|L|L|L|24:00"]
  expect chart.contains(">+</span> Cover</li>")
}

test "overtime that's worked is marked in the worker's own row, and is in their hours" {
  chart = chart_of([
    "period 2027-03-01 to 2027-03-04",
    "changeover 2027-03-01 two A B",
    "cover 2027-03-01 E Bo",
    "overtime 2027-03-01 1h Bo",
    "overtime 2027-03-02 2h Bo",
    "breakdown 2027-03-02 22:30 to 2027-03-02 23:00",
    "overtime 2027-03-03 1h Bo",
    "shutdown 2027-03-03 22:00 to 2027-03-03 23:00",
    "overtime 2027-03-04 1h Bo",
    "breakdown 2027-03-04 21:00",
  ])
  expect chart_rows(chart)[3..6].map(cells => cells.join("|"))
    == ["Crew B|L|L|L|L*|", "Bo|+E»|L»|L|L*|32:30", "Bea|L|L|L|L*|31:00"]
  expect chart.contains(">»</span> Overtime</li>")
}

test "the Hours column has real minutes, whatever a shift's length and the clocks do" {
  (weekend, expected) = each(
    ("2027-03-20 to 2027-03-21", "Ann|N|S|12:20"),
    ("2027-03-27 to 2027-03-28", "Ann|N|S|11:20"),
    ("2027-10-30 to 2027-10-31", "Ann|N|S|13:20"),
  )
  chart = chart_of([
    "period {weekend}",
    "shift S 18:00-22:20 Short",
    "pattern weekends\nrow - - - - - N S",
    "changeover 2027-03-01 weekends A",
  ])
  expect chart_rows(chart)[1].join("|") == expected
}

test "the notes give changeovers, shutdowns, breakdowns and clock changes in order" {
  chart = chart_of([
    "period 2027-03-01 to 2027-03-31",
    "changeover 2027-02-01 two A B",
    "changeover 2027-03-29 three A B C",
    "shutdown 2027-03-26 Good Friday",
    "shutdown 2027-02-28",
    "breakdown 2027-03-03 05:30 to 2027-03-03 05:45 Power cut",
    "breakdown 2027-02-27",
  ])
  expect chart.contains("""
    <ul>
    <li>Wed 3 Mar 05:30 to Wed 3 Mar 05:45: breakdown (Power cut)</li>
    <li>Fri 26 Mar 00:00 to Sat 27 Mar 00:00: shutdown (Good Friday)</li>
    <li>Sun 28 Mar: the clocks change to 03:00 CEST</li>
    <li>Mon 29 Mar: changeover to three</li>
    </ul>
    """)
}

test "names can't add markup" {
  chart = chart_of([
    "title <b>",
    "period 2027-03-01 to 2027-03-01",
    "changeover 2027-03-01 two A B",
    "crew <b>: <b>Di",
  ])
  expect not chart.contains("<b>") and chart.contains("&lt;b&gt;Di")
}
