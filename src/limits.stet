// The agreed limits on work and rest, and the one rule that decides whether a shift may be worked.

// A date, as the number of days since 1970-01-01.
pub type Day = Int where 0 <= it <= 3_000_000

// An instant, as the number of real minutes since 1970-01-01 00:00 UTC.
pub type Minute = Int where 0 <= it <= 5_000_000_000

pub const max_overtime = 8 * 60

// How many minutes someone stays on after a shift.
pub type Overtime = u16 where it <= max_overtime

// One shift on one date. It belongs to the date on which it starts.
pub data Duty {
  day: Day,
  shift: Size,
  start: Minute,
  end: Minute,  // after any overtime, so that the limits and the hours count that too
  is_night: Bool,
  uncut_end: Minute? = none,     // when it would have ended, if a breakdown cut it short
  is_cover: Bool = false,        // whether it's a stand-in's, and not a crew's
  overtime: Overtime = 0,        // how many of its last minutes are overtime
  overtime_asked: Overtime = 0,  // more than that if a stoppage ended it or kept it from starting
} where start < end - overtime, overtime <= overtime_asked

pub fn Duty.without_overtime(self) -> Duty {
  claim result.start == @start and result.end + @overtime == @end

  Duty { ..self, end: @end - @overtime, overtime: 0, overtime_asked: 0 }
}

// Every length of time is in real minutes.
pub data Limits {
  rest: Size,                   // the least rest between any two shifts
  shifts: Size,                 // the most shifts between days off
  nights: Size? = none,         // the most night shifts between days off
  rest_after_nights: Size = 0,  // the least rest between a night shift and one that isn't
  day_off: Size = 0,            // the least rest that counts as a day off
}

pub table Breach    | reason: Str {
  rest              | "too little rest"
  rest_after_nights | "too little rest after nights"
  shifts            | "too many shifts in a row"
  nights            | "too many nights in a row"
}

// All that the limits need to know about someone's past: their latest shift, and how many shifts
// and nights they had worked by then since a day off.
pub data Fatigue { last: Duty? = none, shifts: Size = 0, nights: Size = 0 }

// Returns the limit that working `duty` next would break.
pub fn Fatigue.breach(self, limits: Limits, duty: Duty) -> Breach? {
  if @last is some(last) {
    rest = duty.start - last.end
    if rest < limits.rest { return :rest }
    if last.is_night and not duty.is_night and rest < limits.rest_after_nights {
      return :rest_after_nights
    }
  }

  next = @after(limits, duty)
  if next.shifts > limits.shifts { return :shifts }
  if limits.nights is some(most) and next.nights > most { return :nights }
  none
}

pub fn Fatigue.after(self, limits: Limits, duty: Duty) -> Fatigue {
  night = if duty.is_night { 1 } else { 0 }
  if @last is some(last) and not has_day_off(limits, last, duty) {
    return Fatigue { last: duty, shifts: @shifts + 1, nights: @nights + night }
  }

  Fatigue { last: duty, shifts: 1, nights: night }
}

// Works `duty` if the limits allow it. Otherwise changes nothing, and returns the limit in the way.
pub fn Fatigue.offer(edit self, limits: Limits, duty: Duty) -> Breach? {
  breach = @breach(limits, duty)
  if breach is none { self = @after(limits, duty) }
  breach
}

fn has_day_off(limits: Limits, earlier: Duty, later: Duty) -> Bool {
  later.day > earlier.day + 1 and later.start - earlier.end >= limits.day_off
}
