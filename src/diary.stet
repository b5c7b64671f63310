// The shifts that one crew or one worker works. A shift gets in only through `add`, whose callers
// have to prove that the limits allow it. So no Diary can break its limits.
import ./limits { Breach, Day, Duty, Fatigue, Limits }

pub type Diary {
  pub readonly limits: Limits,
  pub readonly duties: List<Duty> = [],
  pub readonly fatigue: Fatigue = Fatigue {},
}
  claim every i in 0..@duties.size {
    every j in i + 1..@duties.size { @duties[i].day < @duties[j].day }
  }
  claim has_enough_rest(@limits, @duties)
  claim has_short_runs(@limits, @duties)
  // However a day off is defined, nobody works on more dates in a row than the limit.
  claim every i in @limits.shifts..@duties.size {
    @duties[i].day - @duties[i - @limits.shifts].day > @limits.shifts
  }
  claim @fatigue.last == @duties.last()
  claim @fatigue.shifts == shifts_in_run(@limits, @duties, @duties.size)
  claim @fatigue.nights == nights_in_run(@limits, @duties, @duties.size)

pub fn Diary.new(limits: Limits) -> Diary {
  claim result.limits == limits and result.duties.is_empty()

  Diary { limits }
}

// Returns the limit that working `duty` next would break.
pub fn Diary.breach(self, duty: Duty) -> Breach? {
  require if @duties.last() is some(last) { last.day < duty.day }

  // A shift is refused only if working it would break a limit.
  claim (result is none) == keeps_limits(@limits, @duties + [duty])
  claim (result is none) == @allowed(duty)

  @fatigue.breach(@limits, duty)
}

pub fn Diary.add(edit self, duty: Duty) {
  require if @duties.last() is some(last) { last.day < duty.day }
  proved require @breach(duty) is none

  claim @duties == old @duties + [duty]
  claim @limits == old @limits
  claim every other: Duty {
    if other.day <= duty.day { @allowed(other) == (old self).allowed(other) }
  }

  @fatigue = @fatigue.after(@limits, duty)
  @duties.push(duty)
  proof unbroken_dates_are_one_run(@limits, @duties, @duties.size - 1, @limits.shifts)
}

// Whether `duty` keeps the limits, given the shifts of earlier dates.
pub spec fn Diary.allowed(self, duty: Duty) -> Bool {
  opaque
  keeps_limits(@limits, @duties.filter(earlier => earlier.day < duty.day) + [duty])
}

spec fn keeps_limits(limits: Limits, duties: [Duty]) -> Bool {
  has_enough_rest(limits, duties) and has_short_runs(limits, duties)
}

// This is about any two shifts, and not only neighbors.
spec fn has_enough_rest(limits: Limits, duties: [Duty]) -> Bool {
  every i in 0..duties.size {
    every j in i + 1..duties.size { is_rested(limits, duties[i], duties[j]) }
  }
}

spec fn is_rested(limits: Limits, earlier: Duty, later: Duty) -> Bool {
  earlier.end + limits.rest <= later.start
    and if earlier.is_night and not later.is_night {
      earlier.end + limits.rest_after_nights <= later.start
    }
}

spec fn has_short_runs(limits: Limits, duties: [Duty]) -> Bool {
  every count in 0..=duties.size {
    shifts_in_run(limits, duties, count) <= limits.shifts
      and if limits.nights is some(most) { nights_in_run(limits, duties, count) <= most }
  }
}

// How many of the first `count` duties come after the last day off among them.
spec fn shifts_in_run(limits: Limits, duties: [Duty], count: Int) -> Int {
  claim result >= 0

  if not (0 < count <= duties.size) { return 0 }
  1
    + (if starts_run(limits, duties, count - 1) {
      0
    } else {
      shifts_in_run(limits, duties, count - 1)
    })
}

spec fn nights_in_run(limits: Limits, duties: [Duty], count: Int) -> Int {
  if not (0 < count <= duties.size) { return 0 }
  earlier = if starts_run(limits, duties, count - 1) {
    0
  } else {
    nights_in_run(limits, duties, count - 1)
  }

  if duties[count - 1].is_night { earlier + 1 } else { earlier }
}

// A day off is a date on which no shift starts, within a long enough rest.
spec fn starts_run(limits: Limits, duties: [Duty], at: Int) -> Bool {
  if not (0 < at < duties.size) { return true }
  duties[at].day - duties[at - 1].day >= 2
    and duties[at - 1].end + limits.day_off <= duties[at].start
}

// If the duty at `last` and the `back` duties before it skip no date, they're all in one run.
proof fn unbroken_dates_are_one_run(limits: Limits, duties: [Duty], last: Int, back: Int) {
  require 0 <= last < duties.size and back >= 0
  require every i in 1..duties.size { duties[i - 1].day < duties[i].day }
  claim if back <= last {
    dates = duties[last].day - duties[last - back].day
    dates > back or (dates == back and shifts_in_run(limits, duties, last + 1) > back)
  }

  if 0 < back <= last {
    unbroken_dates_are_one_run(limits, duties, last - 1, back - 1)
  }
}
