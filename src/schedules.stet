// What one crew or one worker does on each date. Charts, calendars and totals are all read from
// here, which is why they agree.
import ./diary { Diary }
import ./limits { Breach, Day, Duty, Fatigue, Limits, Minute }
import ./patterns { Shift }
import ./plans { Period }

// A day off that takes the place of the shift `missed`.
pub data Bridge { missed: Duty, breach: Breach, is_for_crew: Bool }

pub fn Bridge.explanation(self, shifts: [Shift]) -> Text {
  "in place of {shifts[@missed.shift].name}, which would mean {@breach.reason}"
}

// Why a shift that was due isn't worked.
pub type Absence = bridging(Bridge) | shut_down

pub type Entry = work(Duty) | absent(Absence) | off

// A shift that would have been worked, but for the shutdown that starts at `at`.
pub data Cancellation { duty: Duty, at: Minute }

pub data Schedule {
  diary: Diary,
  absences: Map<Day, Absence> = Map(),
  last_canceled: Cancellation? = none,
}

pub fn Schedule.new(limits: Limits) -> Schedule { Schedule { diary: Diary(limits) } }

// Works `duty` if the limits allow it, and otherwise takes a bridging day, which it returns.
pub fn Schedule.offer(edit self, duty: Duty, is_for_crew: Bool) -> Bridge? {
  // If it's over before a shutdown cancels the night before, they were on that night at the time.
  is_during_night = @last_canceled is some(canceled) and duty.end <= canceled.at
  breach = if is_during_night { Breach.rest } else { try @diary.offer(duty) }
  bridge = Bridge { missed: duty, breach, is_for_crew }
  @absences[duty.day] = :bridging(bridge)
  bridge
}

// Records that `duty` is canceled, and returns whether the limits would have allowed it.
pub fn Schedule.cancel(edit self, duty: Duty, at: Minute) -> Bool {
  if @diary.fatigue.breach(@diary.limits, duty) is not none { return false }
  @last_canceled = Cancellation { duty, at }
  true
}

// A night that runs into a shutdown never gets into the diary, but it counts until that starts.
pub fn Schedule.fatigue_at(self, now: Minute) -> Fatigue {
  if @last_canceled is some(canceled) and now < canceled.at {
    return @diary.fatigue.after(@diary.limits, canceled.duty)
  }

  @diary.fatigue
}

pub fn Schedule.on(self, day: Day) -> Entry {
  // It shows no shift that isn't in the diary, and hides none that is.
  claim if result is :work(duty) { duty.day == day and @diary.duties.has(duty) }
  claim every duty in @diary.duties {
    if duty.day == day { result == :work(duty) }
  }

  at = @diary.duties.partition_point(duty => duty.day < day)
  if @diary.duties.get(at) is some(duty) and duty.day == day { return :work(duty) }
  if @absences.get(day) is some(absence) { :absent(absence) } else { :off }
}

pub fn Schedule.duties_in(self, period: Period) -> [Duty] {
  claim result == @diary.duties.filter(duty => period.first <= duty.day <= period.last)

  from = @diary.duties.partition_point(duty => duty.day < period.first)
  to = @diary.duties.partition_point(duty => duty.day <= period.last)
  @diary.duties[from..to]
}

// A shift counts in full toward the date on which it starts.
pub fn Schedule.minutes_in(self, period: Period) -> Int {
  claim result == @diary.duties
    .filter(duty => period.first <= duty.day <= period.last)
    .sum(duty => duty.end - duty.start)

  @duties_in(period).sum(duty => duty.end - duty.start)
}

pub fn Schedule.bridges(self, period: Period) -> List<Bridge> {
  @absences.filter_map((day, absence) => {
    if absence is :bridging(bridge) and period.has(day) { bridge } else { none }
  })
}
