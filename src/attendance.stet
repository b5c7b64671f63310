// One worker's dates, with their leave, sickness, cover and overtime. This only reads the
// baseline's crews and seatings, so those lines can't change a crew's record or anybody else's.
import ./limits { Breach, Day, Duty }
import ./patterns { Place }
import ./plans { Plan, Worker }
import ./schedules { Entry, Schedule, follows_crew }
import ./seating { Seating }

// What came of a cover line. The last four are refusals, in the order in which they're tried.
pub type Outcome = accepted | canceled | no_such_shift | away | already_on_it | breaks(Breach)

pub data Attendance { schedule: Schedule, outcomes: Map<Day, Outcome> = Map() }

pub fn of(plan: Plan, crews: [Schedule], seatings: [Seating], worker: Worker) -> Attendance {
  proved require every crew in crews { crew.is_for_crew }

  claim result.schedule.diary.limits == plan.limits and not result.schedule.is_for_crew
  claim every day: Day {
    if plan.is_planned(day) {
      attends(plan, crews, worker, day, result.schedule.entry(day), result.outcomes.get(day))
    } else {
      result.schedule.entry(day) is :off and not result.outcomes.has(day)
    }
  }

  var schedule = Schedule(plan.limits, is_for_crew: false), outcomes = Map<Day, Outcome>()
  for day in plan.changeovers[0].day..plan.period.last + 1 {
    invariant schedule.diary.limits == plan.limits and not schedule.is_for_crew
    invariant every other: Day {
      if plan.is_planned(other) and other < day {
        attends(plan, crews, worker, other, schedule.entry(other), outcomes.get(other))
      } else {
        schedule.entry(other) is :off and not outcomes.has(other)
      }
    }

    of_crew = crews[worker.crew_on(day)].on(day)
    away = worker.away_on(day)
    if worker.covers.get(day) is some(shift) {
      wanted = cover_duty(plan, seatings, shift, day).map(duty => with_overtime(plan, worker, duty))
      outcome = try_cover(edit schedule, plan, wanted, of_crew, is_away: away is not none)
      outcomes[day] = outcome
      if outcome is :accepted | :canceled { continue }
    }

    schedule.follow(offered(plan, worker, of_crew), day, away)
  }

  Attendance { schedule, outcomes }
}

// Returns the crew's date as it's put to the worker, with their own overtime.
fn offered(plan: Plan, worker: Worker, of_crew: Entry) -> Entry {
  match of_crew {
    :work(duty) => :work(with_overtime(plan, worker, duty))
    :absent(:canceled(canceled)) if worker.overtime.get(canceled.duty.day) is some(asked) =>
      :absent(:canceled(canceled.with_overtime(asked)))
    else => of_crew
  }
}

fn with_overtime(plan: Plan, worker: Worker, duty: Duty) -> Duty {
  if worker.overtime.get(duty.day) is some(asked) { plan.stay_on(duty, asked) } else { duty }
}

// Returns a stand-in's shift, up to any breakdown, or none if no row has that shift on `day`.
fn cover_duty(plan: Plan, seatings: [Seating], shift: Size, day: Day) -> Duty? {
  claim if result is some(duty) {
    is_cover_for(duty, plan, shift, day) and plan.is_canceled(duty) == plan.is_called_off(duty)
  }

  seats = try seatings.last_where(each => each.changeover.day <= day)
  pattern = plan.patterns[seats.changeover.pattern]
  for row in 0..seats.crews_by_row.size {
    place = Place { row, column: seats.column }
    if pattern.shift_after(place, day - seats.changeover.day) != shift { continue }
    whole = try patterns.duty_on(plan.shifts, shift, plan.clocks, day)
    return plan.cut_short(Duty { ..whole, is_cover: true })
  }

  none
}

// Fills in the date with the shift `wanted`, unless that's refused.
fn try_cover(
  edit schedule: Schedule,
  plan: Plan,
  wanted: Duty?,
  of_crew: Entry,
  is_away: Bool,
) -> Outcome {
  proved require not schedule.is_for_crew

  duty = wanted else return :no_such_shift
  if is_away { return :away }
  if of_crew is :work(own) and own.shift == duty.shift { return :already_on_it }

  canceled_at = plan.canceled_at(duty)
  if schedule.cover(duty, canceled_at, of_crew) is some(breach) { return :breaks(breach) }
  if canceled_at is none { :accepted } else { :canceled }
}

// Whether `own` and `outcome` are right for the worker on `day`.
pub spec fn attends(
  plan: Plan,
  crews: [Schedule],
  worker: Worker,
  day: Day,
  own: Entry,
  outcome: Outcome?,
) -> Bool {
  opaque
  has_right_shift(plan, crews, worker, day, own.without_overtime(), outcome)
    and if own is :work(duty) { plan.has_overtime(duty, worker.overtime.get(day) else 0) }
}

// Cover that isn't refused takes the date, and otherwise they follow their crew.
spec fn has_right_shift(
  plan: Plan,
  crews: [Schedule],
  worker: Worker,
  day: Day,
  own: Entry,
  outcome: Outcome?,
) -> Bool {
  crew = crews.get(worker.crew_on(day)) else return false
  if outcome is some(:accepted | :canceled) {
    shift = worker.covers.get(day) else return false
    not worker.is_away_on(day)
      and not (crew.entry(day) is :work(usual) and usual.shift == shift)
      and match own {
        :work(duty) => outcome == :accepted
          and is_cover_for(duty, plan, shift, day)
          and not plan.is_canceled(duty)
        :absent(:canceled(canceled)) => outcome == :canceled
          and is_cover_for(canceled.duty, plan, shift, day)
          and plan.is_called_off(canceled.duty)
        else => false
      }
  } else {
    (outcome is not none) == worker.covers.has(day)
      and follows_crew(own, crew.entry(day), worker.away_on(day))
  }
}

// Whether `duty` is a stand-in's turn at that shift on that date, up to any breakdown.
spec fn is_cover_for(duty: Duty, plan: Plan, shift: Size, day: Day) -> Bool {
  duty.day == day
    and duty.shift == shift
    and duty.is_cover
    and patterns.duty_on(plan.shifts, shift, plan.clocks, day) is some(whole)
    and duty == plan.cut_short(Duty { ..whole, is_cover: true })
}
