// What one crew or one worker does on each date. Charts, calendars and totals are all read from
// here, which is why they agree.
part hindsight

import ./diary { Diary }
import ./limits { Breach, Day, Duty, Fatigue, Limits, Minute, Overtime }
import ./patterns { Shift }
import ./plans { AwayKind, Period }

// A day off that takes the place of the shift `missed`.
pub data Bridge { missed: Duty, breach: Breach, is_for_crew: Bool }

pub fn Bridge.explanation(self, shifts: [Shift]) -> Text {
  "in place of {shifts[@missed.shift].name}, which would mean {@breach.reason}"
}

// Why a shift that was due isn't worked.
pub type Absence = bridging(Bridge) | canceled(Cancellation) | away(AwayKind, missed: Duty)

fn Absence.day(self) -> Day {
  match self {
    :bridging(bridge) => bridge.missed.day
    :canceled(canceled) => canceled.duty.day
    :away(_, missed) => missed.day
  }
}

pub type Entry = work(Duty) | absent(Absence) | off

// Whether this is a turn at `duty`, with or without overtime after it.
pub fn Entry.works(self, duty: Duty) -> Bool {
  self is :work(own) and own.without_overtime() == duty
}

// The date as it would be if the worker had no overtime line for it.
pub spec fn Entry.without_overtime(self) -> Entry {
  match self {
    :work(duty) => :work(duty.without_overtime())
    :absent(:bridging(bridge)) =>
      :absent(:bridging(Bridge { ..bridge, missed: bridge.missed.without_overtime() }))
    :absent(:canceled(canceled)) =>
      :absent(:canceled(Cancellation { ..canceled, duty: canceled.duty.without_overtime() }))
    :absent(:away(kind, missed)) => :absent(:away(kind, missed.without_overtime()))
    :off => :off
  }
}

// The shift that's worked, or that would have been.
pub spec fn Entry.duty(self) -> Duty? {
  match self {
    :work(duty) | :absent(:away(_, duty)) => duty
    :absent(:bridging(bridge)) => bridge.missed
    :absent(:canceled(canceled)) => canceled.duty
    :off => none
  }
}

pub spec fn Entry.is_free_of_overtime(self) -> Bool {
  if @duty() is some(duty) { duty.overtime_asked == 0 }
}

// Dates are filled in order, and one that's filled never changes.
pub type Schedule {
  pub readonly diary: Diary,
  pub readonly is_for_crew: Bool,
  pub readonly next_day: Int = 0,  // the first date that can still be filled
  absences: Map<Day, Absence> = Map(),
  last_canceled: Cancellation? = none,  // the latest that they'd have worked; see hindsight.stet
}
  // Every bridging day is needed, except that a worker also has those of their crew.
  claim every _, absence in @absences {
    if absence is :bridging(bridge) and bridge.is_for_crew == @is_for_crew {
      not @diary.allowed(bridge.missed)
        or lay_inside_canceled_shift(@diary, @absences, bridge.missed)
    }
  }
  // Leave and sickness replace only a worker's shift, and only one that the limits allowed.
  claim every _, absence in @absences {
    if absence is :away(_, missed) { not @is_for_crew and @diary.allowed(missed) }
  }
  claim every _, absence in @absences {
    if @is_for_crew and absence is :bridging(bridge) { bridge.is_for_crew }
  }
  // A crew's own record has no overtime.
  claim if @is_for_crew {
    (every duty in @diary.duties { duty.overtime_asked == 0 })
      and every _, absence in @absences { Entry.absent(absence).is_free_of_overtime() }
  }
  claim every duty in @diary.duties { duty.day < @next_day }
  claim every day, absence in @absences { day == absence.day() and day < @next_day }
  claim if @last_canceled is some(canceled) {
    @absences.get(canceled.duty.day) == :canceled(canceled) and @diary.allowed(canceled.duty)
  }

// Whether an earlier date's shift, which the limits allowed, was still running when `duty` ended,
// and was only canceled then or later.
spec fn lay_inside_canceled_shift(worked: Diary, absences: Map<Day, Absence>, duty: Duty) -> Bool {
  any day, absence in absences {
    absence is :canceled(earlier)
      and day < duty.day
      and worked.allowed(earlier.duty)
      and duty.end <= earlier.at < earlier.duty.end
  }
}

pub spec fn Schedule.entry(self, day: Day) -> Entry {
  claim if day >= @next_day { result is :off }
  claim if @is_for_crew { result.is_free_of_overtime() }

  if @diary.duties.first_where(duty => duty.day == day) is some(duty) { return :work(duty) }
  if @absences.get(day) is some(absence) { :absent(absence) } else { :off }
}

// Whether `duty` is worked, or else has a bridging day of this schedule's own in its place.
pub spec fn was_offered(entry: Entry, duty: Duty, is_for_crew: Bool) -> Bool {
  entry == :work(duty)
    or (entry is :absent(:bridging(bridge))
      and bridge.missed == duty
      and bridge.is_for_crew == is_for_crew)
}

// Whether this is `earlier` with `day` filled in, and nothing else changed.
pub spec fn Schedule.fills(self, earlier: Schedule, day: Day) -> Bool {
  @diary.limits == earlier.diary.limits
    and @is_for_crew == earlier.is_for_crew
    and earlier.next_day <= day
    and @next_day == day + 1
    and every other: Day { other == day or @entry(other) == earlier.entry(other) }
}

pub fn Schedule.new(limits: Limits, is_for_crew: Bool) -> Schedule {
  claim result.diary.limits == limits and result.is_for_crew == is_for_crew
  claim result.next_day == 0

  Schedule { diary: Diary(limits), is_for_crew }
}

// Returns the limit that working `duty` next would break.
fn Schedule.breach(self, duty: Duty) -> Breach? {
  if @is_inside_canceled_shift(duty) { :rest } else { @diary.breach(duty) }
}

// Works `duty` if the limits allow it, and otherwise takes a bridging day.
pub fn Schedule.offer(edit self, duty: Duty) {
  require @next_day <= duty.day
  proved require if @is_for_crew { duty.overtime_asked == 0 }

  claim @fills(old self, duty.day)
  claim was_offered(@entry(duty.day), duty, @is_for_crew)

  @next_day = duty.day + 1
  if @breach(duty) is some(breach) {
    @absences[duty.day] = :bridging(Bridge { missed: duty, breach, is_for_crew: @is_for_crew })
  } else {
    @diary.add(duty)
  }
}

// Records an absence other than a bridging day of this schedule's own.
fn Schedule.excuse(edit self, absence: Absence) {
  require @next_day <= absence.day()
  require if absence is :bridging(bridge) { bridge.is_for_crew and not @is_for_crew }
  proved require if absence is :away(_, missed) { not @is_for_crew and @diary.allowed(missed) }
  proved require if @is_for_crew { Entry.absent(absence).is_free_of_overtime() }

  claim @fills(old self, absence.day())
  claim @entry(absence.day()) == :absent(absence)

  @next_day = absence.day() + 1
  @absences[absence.day()] = absence
}

// Fills in a worker's date from their crew's. Their own past may differ after a transfer.
pub fn Schedule.follow(edit self, of_crew: Entry, day: Day, away: AwayKind? = none) {
  proved require not @is_for_crew and is_a_crews(of_crew, day)
  require @next_day <= day

  claim @fills(old self, day)
  claim follows_crew(@entry(day), of_crew, away)

  match of_crew {
    :work(duty) if away is some(kind) and @breach(duty) is none => @excuse(:away(kind, duty))
    :work(duty) => @offer(duty)
    :absent(:canceled(canceled)) if away is none => @cancel(canceled)
    :absent(absence) => @excuse(absence)
    :off => @next_day = day + 1
  }
}

// Takes `duty` in place of what the worker's crew has, even if it's canceled. If it would break a
// limit, this changes nothing and returns that limit.
pub fn Schedule.cover(edit self, duty: Duty, canceled_at: Minute?, of_crew: Entry) -> Breach? {
  proved require not @is_for_crew
  require @next_day <= duty.day

  claim if result is none {
    @fills(old self, duty.day) and is_taken_or_canceled(@entry(duty.day), duty, canceled_at)
  } else {
    identical(self, old self)
  }

  if @breach(duty) is some(breach) { return breach }
  if @breach_before_stoppage(duty, of_crew) is some(breach) { return breach }

  if canceled_at is some(at) {
    @cancel(Cancellation { duty, at, was_going_ahead: true })
  } else {
    @offer(duty)
  }

  none
}

spec fn is_taken_or_canceled(entry: Entry, duty: Duty, canceled_at: Minute?) -> Bool {
  if canceled_at is none { return entry == :work(duty) }
  entry is :absent(:canceled(canceled)) and canceled.duty == duty
}

// Whether a crew could have `entry` on `day`.
pub spec fn is_a_crews(entry: Entry, day: Day) -> Bool {
  match entry {
    :work(duty) => duty.day == day
    :absent(:bridging(bridge)) => bridge.missed.day == day and bridge.is_for_crew
    :absent(:canceled(canceled)) => canceled.duty.day == day
    :absent(:away(_, _)) => false
    :off => true
  }
}

// A worker is offered each shift that their crew works, and shares its other days. If they're away,
// that takes the place of the shift, but not of a bridging day.
pub spec fn follows_crew(own: Entry, of_crew: Entry, away: AwayKind?) -> Bool {
  :work(duty) = of_crew else return own == of_crew
  kind = away else return was_offered(own, duty, false)
  own == :absent(:away(kind, duty)) or (own is :absent(_) and was_offered(own, duty, false))
}

pub fn Schedule.on(self, day: Day) -> Entry {
  claim result == @entry(day)
  claim if @is_for_crew { is_a_crews(result, day) }

  // It shows no shift that isn't in the diary, and hides none that is.
  claim if result is :work(duty) { duty.day == day and @diary.duties.has(duty) }
  claim every duty in @diary.duties {
    if duty.day == day { result == :work(duty) }
  }

  at = @diary.duties.partition_point(duty => duty.day < day)
  if @diary.duties.get(at) is some(duty) and duty.day == day { return :work(duty) }
  if @absences.get(day) is some(absence) { :absent(absence) } else { :off }
}

// This is much quicker than `on`, since most dates have no absence.
pub fn Schedule.is_absent(self, day: Day) -> Bool {
  claim if @entry(day) is :absent(_) { result }

  @absences.has(day)
}

pub fn Schedule.duties_in(self, period: Period) -> [Duty] {
  claim result == @diary.duties.filter(duty => period.first <= duty.day <= period.last)

  from = @diary.duties.partition_point(duty => duty.day < period.first)
  to = @diary.duties.partition_point(duty => duty.day <= period.last)
  @diary.duties[from..to]
}

// A shift counts in full toward the date on which it starts.
pub fn Schedule.minutes_in(self, period: Period) -> Int {
  claim result == @diary.duties
    .filter(duty => period.first <= duty.day <= period.last)
    .sum(duty => duty.end - duty.start)

  @duties_in(period).sum(duty => duty.end - duty.start)
}

pub fn Schedule.bridges(self, period: Period) -> List<Bridge> {
  @absences.filter_map((day, absence) => {
    if absence is :bridging(bridge) and period.has(day) { bridge } else { none }
  })
}

// Counts the shifts that leave, or sickness, took the place of.
pub fn Schedule.days_away(self, kind: AwayKind, period: Period) -> Int {
  @absences.count((day, absence) => absence is :away(why, _) and why == kind and period.has(day))
}
