// Works through a plan a date at a time, and decides who works each shift.
import ./limits { Breach, Day, Duty }
import ./patterns { Place }
import ./plans { Plan }
import ./schedules { Cancellation, Schedule }
import ./seating { Seating }

// A shift that the pattern calls for, and that isn't worked by a whole crew.
pub data Gap {
  duty: Duty,
  crew: Size?,
  cause: Cause,
  working: Size = 0,
  missing: List<Size> = [],  // the workers who have a bridging day
}

// Otherwise it's only short-handed.
pub fn Gap.is_uncovered(self) -> Bool { @working == 0 }

pub type Cause = no_crew | empty_crew | crew_bridging(Breach) | workers_bridging

// The schedules go back to the first changeover, and are in the order of the plan's lists. The gaps
// are only those in the plan's period.
pub data Roster {
  crews: List<Schedule>,
  workers: List<Schedule>,
  seatings: List<Seating> = [],
  gaps: List<Gap> = [],
}

pub fn build(plan: Plan) -> Roster {
  // Every crew and every worker has a diary, and it's held to the plan's own limits.
  claim is_held_to(result, plan)

  var roster = Roster {
    crews: List.filled(plan.crews.size, Schedule(plan.limits, is_for_crew: true)),
    workers: List.filled(plan.workers.size, Schedule(plan.limits, is_for_crew: false)),
  }

  for index, changeover in plan.changeovers {
    if changeover.day > plan.period.last { break }
    seats = if roster.seatings.last() is some(previous) {
      seating.choose(plan, changeover, previous, roster.crews, roster.workers)
    } else {
      seating.as_written(plan, changeover)
    }

    end = min(plan.changeovers.get(index + 1)?.day else Int.max_value(), plan.period.last + 1)
    for day in changeover.day..end { roster.add_day(plan, seats, day) }
    roster.seatings.push(seats)
  }

  roster
}

spec fn is_held_to(roster: Roster, plan: Plan) -> Bool {
  roster.crews.size == plan.crews.size
    and roster.workers.size == plan.workers.size
    and (every schedule in roster.crews { schedule.diary.limits == plan.limits })
    and (every schedule in roster.workers { schedule.diary.limits == plan.limits })
}

fn Roster.add_day(edit self, plan: Plan, seats: Seating, day: Day) {
  claim if is_held_to(old self, plan) { is_held_to(self, plan) }

  pattern = plan.patterns[seats.changeover.pattern]
  members = plan.members_on(day)
  for row, seated in seats.crews_by_row {
    place = Place { row, column: seats.column }
    shift = pattern.shift_after(place, day - seats.changeover.day) else continue
    duty = patterns.duty_on(plan.shifts, shift, plan.clocks, day) else continue
    if plan.canceled_at(duty) is some(at) {
      if seated is some(crew) {
        @cancel_shift(crew, members[crew], Cancellation { duty, at })
      }

      continue
    }

    gap = if seated is some(crew) {
      @staff_shift(crew, members[crew], duty)
    } else {
      Gap { duty, crew: none, cause: :no_crew }
    }

    if gap is some(found) and plan.period.has(day) { @gaps.push(found) }
  }
}

// Offers the shift to the crew, and if the crew may work it, to each member, whose own past may
// differ from the crew's after a transfer.
fn Roster.staff_shift(edit self, crew: Size, members: [Size], duty: Duty) -> Gap? {
  if members.is_empty() { return Gap { duty, crew, cause: :empty_crew } }
  if @crews[crew].offer(duty) is some(bridge) {
    for worker in members { @workers[worker].excuse(:bridging(bridge)) }
    return Gap { duty, crew, cause: :crew_bridging(bridge.breach), missing: members }
  }

  var missing = List<Size>()
  for worker in members {
    if @workers[worker].offer(duty) is not none { missing.push(worker) }
  }

  if missing.is_empty() { return none }
  Gap { duty, crew, cause: :workers_bridging, working: members.size - missing.size, missing }
}

// As in `staff_shift`, a member would have worked the shift only if their crew would have.
fn Roster.cancel_shift(edit self, crew: Size, members: [Size], canceled: Cancellation) {
  if members.is_empty() { return @crews[crew].excuse(:shut_down(canceled)) }
  was_due = @crews[crew].cancel(canceled)
  for worker in members {
    if was_due {
      _ = @workers[worker].cancel(canceled)
    } else {
      @workers[worker].excuse(:shut_down(canceled))
    }
  }
}
