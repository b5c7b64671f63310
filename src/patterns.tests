import tzdata

const shifts = [
  Shift { code: "E", name: "Early", start: 6 * 60, end: 14 * 60, is_night: false },
  Shift { code: "L", name: "Late", start: 14 * 60, end: 22 * 60, is_night: false },
  Shift { code: "N", name: "Night", start: 22 * 60, end: 6 * 60, is_night: true },
  Shift { code: "X", name: "Skipped", start: 2 * 60, end: 3 * 60, is_night: true },
]

fn pattern_of(rows: [Str]) -> Pattern {
  cycle: List<Size?> = rows.join("").bytes.map(code => "ELN".find(code))
  Pattern { name: "test", width: rows[0].size, cycle }
}

fn day_of(date: Str) -> Day { dates.parse_day(date) else panic("that's a date") }

fn minutes_of(shift: Size, zone_name: Str, date: Str) -> Int? {
  clocks = tzdata.load(zone_name) else panic("that's a zone")
  duty_on(shifts, shift, clocks, day_of(date)).map(duty => duty.end - duty.start)
}

test "a night is shorter or longer when the clocks change" {
  expect minutes_of(2, "Europe/Berlin", "2027-03-26") == 480
  expect minutes_of(2, "Europe/Berlin", "2027-03-27") == 420
  expect minutes_of(2, "Europe/Berlin", "2027-10-30") == 540
  expect minutes_of(2, "Australia/Lord_Howe", "2027-10-02") == 450
  expect minutes_of(3, "Europe/Berlin", "2027-03-28") is none
}

test "a crew works down the rows, and then starts again" {
  pattern = pattern_of(["EE-", "LL-"])
  due = List.filled_by(6, days => pattern.shift_after(Place { row: 1, column: 1 }, days))
  expect due == [1, none, 0, 0, none, 1]
}

test "only rows of whole weeks are tied to the weekday" {
  wednesday = day_of("2027-03-03")
  expect pattern_of(["EEEEE--"]).columns_for(wednesday) == [2]
  expect pattern_of(["EEEEE--LLLLL--"]).columns_for(wednesday) == [2, 9]
  expect pattern_of(["EE-"]).columns_for(wednesday) == [0, 1, 2]
}

test "a pattern is checked against the limits, even where it wraps around" {
  limits = Limits { rest: 11 * 60, shifts: 5 }
  expect pattern_of(["EEEEE--", "NNNNN--"]).first_breach(shifts, limits) is none
  expect pattern_of(["EE-", "-NN"]).first_breach(shifts, limits)
    == (Place { row: 0, column: 0 }, :rest)
  expect pattern_of(["EEE-", "-EEE"]).first_breach(shifts, limits)
    == (Place { row: 0, column: 2 }, :shifts)
  expect pattern_of(["E"]).first_breach(shifts, limits) == (Place { row: 0, column: 0 }, :shifts)
}
