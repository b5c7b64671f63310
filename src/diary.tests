import ./samples { offer }

const usual = Limits { rest: 11 * 60, shifts: 3 }

// An eight-hour shift that starts at `hour` on `day`. It's a night if it starts at 22:00.
fn duty_at(day: Day, hour: Int) -> Duty {
  start = (day * 24 + hour) * 60
  Duty { day, shift: 0, start, end: start + 8 * 60, is_night: hour == 22 }
}

// Offers a shift for each E, L or N in `days`, and returns the limits that refused any.
fn breaches(limits: Limits, days: Str) -> List<(Int, Breach)> {
  var diary = Diary(limits), found = List<(Int, Breach)>()
  for day, code in days.bytes {
    if code == '-' { continue }
    hour = if code == 'E' { 6 } else if code == 'L' { 14 } else { 22 }
    if offer(edit diary, duty_at(day, hour)) is some(breach) { found.push((day, breach)) }
  }

  found
}

test "exactly the least rest is enough, and a minute less isn't" {
  expect breaches(Limits { ..usual, rest: 8 * 60 }, "LE") == []
  expect breaches(Limits { ..usual, rest: 8 * 60 + 1 }, "LE") == [(1, :rest)]
}

test "a refused shift is a day off for the shifts after it" {
  expect breaches(usual, "NEEEEE") == [(1, :rest), (5, :shifts)]
}

test "a free date ends a run only if its rest is long enough" {
  expect breaches(Limits { ..usual, day_off: 32 * 60 }, "LLL-E") == []
  expect breaches(Limits { ..usual, day_off: 35 * 60 }, "LLL-EE") == [(4, :shifts)]
}

test "nights have limits of their own" {
  expect breaches(Limits { ..usual, nights: 2 }, "NNNNN") == [(2, :nights)]
  expect breaches(Limits { ..usual, nights: 2 }, "LNN") == []

  limits = Limits { ..usual, rest_after_nights: 48 * 60 }
  expect breaches(limits, "NN-EE") == [(3, :rest_after_nights)]
  expect breaches(limits, "NN-N") == []
}
