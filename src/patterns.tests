import tzdata
import ./samples

const shifts = [
  Shift { code: "E", name: "Early", start: 6 * 60, end: 14 * 60, is_night: false },
  Shift { code: "L", name: "Late", start: 14 * 60, end: 22 * 60, is_night: false },
  Shift { code: "N", name: "Night", start: 22 * 60, end: 6 * 60, is_night: true },
  Shift { code: "X", name: "Skipped", start: 2 * 60, end: 3 * 60, is_night: true },
]

fn pattern_of(rows: [Str]) -> Pattern {
  cycle: List<Size?> = rows.join("").bytes.map(code => "ELN".find(code))
  Pattern { name: "test", width: rows[0].size, cycle }
}

fn day_of(date: Str) -> Day { dates.parse_day(date) else panic("that's a date") }

fn minutes_of(shift: Size, zone_name: Str, date: Str) -> Int? {
  clocks = tzdata.load(zone_name) else panic("that's a zone")
  duty_on(shifts, shift, clocks, day_of(date)).map(duty => duty.end - duty.start)
}

test "a night is shorter or longer when the clocks change" {
  expect minutes_of(2, "Europe/Berlin", "2027-03-26") == 480
  expect minutes_of(2, "Europe/Berlin", "2027-03-27") == 420
  expect minutes_of(2, "Europe/Berlin", "2027-10-30") == 540
  expect minutes_of(2, "Australia/Lord_Howe", "2027-10-02") == 450
  expect minutes_of(3, "Europe/Berlin", "2027-03-28") is none
}

test "a crew works down the rows, and then starts again" {
  pattern = pattern_of(["EE-", "LL-"])
  due = List.filled_by(6, days => pattern.shift_after(Place { row: 1, column: 1 }, days))
  expect due == [1, none, 0, 0, none, 1]
}

test "only rows of whole weeks are tied to the weekday" {
  wednesday = day_of("2027-03-03")
  expect pattern_of(["EEEEE--"]).columns_for(wednesday) == [2]
  expect pattern_of(["EEEEE--LLLLL--"]).columns_for(wednesday) == [2, 9]
  expect pattern_of(["EE-"]).columns_for(wednesday) == [0, 1, 2]
}

test "a pattern is checked against the limits, even where it wraps around" {
  limits = Limits { rest: 11 * 60, shifts: 5 }
  expect pattern_of(["EEEEE--", "NNNNN--"]).first_breach(shifts, limits) is none
  expect pattern_of(["EE-", "-NN"]).first_breach(shifts, limits)
    == (Place { row: 0, column: 0 }, :rest)
  expect pattern_of(["EEE-", "-EEE"]).first_breach(shifts, limits)
    == (Place { row: 0, column: 2 }, :shifts)
  expect pattern_of(["E"]).first_breach(shifts, limits) == (Place { row: 0, column: 0 }, :shifts)
}

type ShiftIndex = Int where 0 <= it < 3
type Cycle = List<ShiftIndex?> where 1 <= it.size <= 12
type Count = Int where 1 <= it <= 8
type Hours = Int where 0 <= it <= 64

test "a pattern is refused just when working it for long enough breaks a limit" (
  days: Cycle,
  most_shifts: Count,
  most_nights: Count?,
  after_nights: Hours,
  day_off: Hours,
) {
  agreed = Limits {
    rest: each(8, 11) * 60,
    shifts: most_shifts,
    nights: most_nights.map(most => most),
    rest_after_nights: after_nights * 60,
    day_off: day_off * 60,
  }

  pattern = Pattern {
    name: "test",
    width: days.size,
    cycle: days.map(day => day.map(shift => shift)),
  }

  var duties = List<Duty>()
  for day in 0..10 * days.size {
    shift = days[day % days.size] else continue
    start = day * 24 * 60 + shifts[shift].start
    duties.push(Duty { day, shift, start, end: start + 8 * 60, is_night: shifts[shift].is_night })
  }

  expect (pattern.first_breach(shifts, agreed) is none) == samples.is_allowed(agreed, duties)
}

// Between them, these have changes of half an hour, two hours and a whole date, at odd offsets, and
// just before, at and after midnight.
table OddZone | id: Str {
  berlin      | "Europe/Berlin"
  lord_howe   | "Australia/Lord_Howe"
  chatham     | "Pacific/Chatham"
  troll       | "Antarctica/Troll"
  apia        | "Pacific/Apia"
  nuuk        | "America/Nuuk"
  santiago    | "America/Santiago"
  havana      | "America/Havana"
  st_johns    | "America/St_Johns"
}

// Watches the clocks a minute at a time, until they show `wall` minutes after 1970 or later.
fn first_minute_showing(clocks: Zone, wall: Int) -> Int {
  var minute = wall - 15 * 60
  while minute + clocks.offset_at(Moment.from_seconds(minute * 60)).seconds / 60 < wall {
    minute += 1
  }

  minute
}

type Nearby = Int where -150 <= it <= 150
type Length = Int where 0 < it < 24 * 60

test "a shift that starts or ends near a clock change runs as the clocks show it" (
  place: OddZone,
  nearby: Nearby,
  length: Length,
) {
  clocks = tzdata.load(place.id) else panic("that's a zone")

  // Apia skipped December 30, 2011, and Nuuk now skips the last hour of a Saturday.
  after = day_of(each("2010-06-01", "2011-12-01", "2027-01-01", "2027-07-01", "9998-01-01"))
  change = clocks.next_change(Moment.from_seconds(after * 24 * 60 * 60)) else return
  wall = (change.seconds() + clocks.offset_at(change - 1s).seconds) / 60 + nearby
  from = each(wall, wall - length)
  shift = Shift { ..shifts[0], start: from % (24 * 60), end: (from + length) % (24 * 60) }

  (start, end) = (first_minute_showing(clocks, from), first_minute_showing(clocks, from + length))
  found = duty_on([shift], 0, clocks, from / (24 * 60)).map(duty => (duty.start, duty.end))
  if start == end { expect found is none } else { expect found == (start, end) }
}
