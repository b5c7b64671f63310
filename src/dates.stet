// Converts between dates and times as the factory's clocks show them, and real minutes.
import time
import zone { Zone }
import ./limits { Day, Minute }

// Since 1973 every zone has been a whole number of minutes from UTC. The last year leaves room to
// look some weeks ahead of any date.
pub const first_year = 1973
pub const last_year = 9998

pub const minutes_per_day = 24 * 60

// A time on the clock, as minutes after midnight.
pub type ClockTime = Int where 0 <= it < minutes_per_day

// Reads a date such as 2027-03-01.
pub fn parse_day(text: Str) -> Day? {
  date = try time.Date.parse(text)
  if first_year <= date.year <= last_year { Day.of(date.day_number()) } else { none }
}

// Reads a time such as 06:00.
pub fn parse_clock_time(text: Str) -> ClockTime? {
  if text.size != "06:00".size { return none }
  clock = try time.TimeOfDay.parse(text)
  clock.hour * 60 + clock.minute
}

pub fn date_of(day: Day) -> time.Date { time.Date.from_day_number(day) }

pub fn moment_of(minute: Minute) -> Moment { Moment.from_seconds(minute * 60) }

// Returns the first instant at which the clocks show `clock` on `day`, or have jumped past it. So a
// later time never gives an earlier instant, and a shift still ends just as the next one starts.
pub fn minute_at(clocks: Zone, day: Day, clock: ClockTime) -> Minute {
  wall = zone.LocalTime {
    date: date_of(day),
    time: time.TimeOfDay.of(clock / 60, clock % 60, 0) else panic("a ClockTime is within a day"),
  }

  moment = match clocks.to_moment(wall) {
    :unique(only) => only
    :ambiguous(first, _) => first
    :skipped(before, _) => clocks.next_change(before) else panic("only a change skips a time")
  }

  moment.seconds() / 60
}

// Formats an instant as the clocks show it, with a strftime pattern.
pub fn format(clocks: Zone, pattern: Str, minute: Minute) -> Text {
  clocks.format(pattern, moment_of(minute))
}

// Formats a length of time, as in 7:05 or 168:00.
pub fn hours_text(minutes: Int) -> Text { "{minutes / 60}:{(minutes % 60).zero_pad(2)}" }

pub fn clock_text(clock: ClockTime) -> Text {
  "{(clock / 60).zero_pad(2)}:{(clock % 60).zero_pad(2)}"
}

// Returns the instants from `start` until `end` at which the clocks change.
pub fn clock_changes(clocks: Zone, start: Minute, end: Minute) -> List<Minute> {
  var changes = List<Minute>(), after = moment_of(start) - 1s
  while clocks.next_change(after) is some(change) and change < moment_of(end) {
    changes.push(change.seconds() / 60)
    after = change
  }

  changes
}
