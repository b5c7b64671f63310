// The baseline is who would work when if nobody had leave, sickness, cover or overtime. This works
// through a plan a date at a time, and decides each crew's entries and shifts. rosters.stet then
// adds the workers' own lines.
part baseline_rules

import ./limits { Day, Duty, Minute }
import ./patterns { Place }
import ./plans { Plan }
import ./schedules { Entry, Schedule, follows_crew, was_offered }
import ./seating { Seating }

// A shift that the pattern calls for and that isn't canceled, with its crew's workers on that date.
pub data Due { duty: Duty, crew: Size?, members: List<Size> }

// The schedules go back to the first changeover, and are in the order of the plan's lists. The
// shifts that are due are only those in the plan's period, by date and then by row.
pub data Baseline {
  crews: List<Schedule>,
  workers: List<Schedule>,
  seatings: List<Seating> = [],
  due: List<Due> = [],
}

pub fn build(plan: Plan) -> Baseline {
  claim is_held_to(result, plan)

  // Each shift that's due is offered to its crew and its workers, and is listed.
  claim every index, changeover in plan.changeovers {
    if changeover.day <= plan.period.last { follows_changeover(result, plan, index) }
  }

  // Nobody has anything before the first changeover or after the period.
  claim every day: Day {
    if day > plan.period.last or plan.changeovers.all(changeover => day < changeover.day) {
      is_blank_on(result, day)
    }
  }

  claim every day: Day {
    if plan.is_planned(day) { has_known_crews(plan, day) }
  }

  claim hangs_together(plan, result.crews, result.workers, result.due)

  var baseline = Baseline {
    crews: List.filled(plan.crews.size, Schedule(plan.limits, is_for_crew: true)),
    workers: List.filled(plan.workers.size, Schedule(plan.limits, is_for_crew: false)),
  }

  for index, changeover in plan.changeovers {
    invariant is_held_to(baseline, plan)
    invariant baseline.seatings.size == index
    invariant every done in 0..index { follows_changeover(baseline, plan, done) }
    invariant every day: Day {
      if not (any done in 0..index { is_in_force(plan, done, day) }) { is_blank_on(baseline, day) }
    }

    invariant every day: Day {
      if plan.is_planned(day) and plan.changeovers[index..].all(later => day < later.day) {
        has_known_crews(plan, day)
      }
    }

    if changeover.day > plan.period.last { break }
    seats = if baseline.seatings.last() is some(previous) {
      seating.choose(plan, changeover, previous, baseline.crews, baseline.workers)
    } else {
      seating.as_written(plan, changeover)
    }

    end = min(plan.changeovers.get(index + 1)?.day else Int.max_value(), plan.period.last + 1)
    spec before = baseline
    baseline.add_days(plan, seats, end)
    prove every day: Day {
      if changeover.day <= day < end { has_known_crews(plan, day) }
    }

    spec filled = baseline
    baseline.seatings.push(seats)

    // The dates of earlier changeovers are left alone.
    prove every done in 0..index { follows_changeover(baseline, plan, done) } by {
      prove every day: Day {
        if is_in_force(plan, done, day) {
          day < changeover.day and is_same_on(baseline, before, day)
        }
      }

      prove baseline.seatings[done] == before.seatings[done]
        and follows_changeover(before, plan, done)
    }

    // Adding the seating changes none of the dates that were just filled in.
    prove every day: Day { is_same_on(baseline, filled, day) }
    prove follows_changeover(baseline, plan, index)
  }

  baseline
}

// Fills in the dates from the changeover until `end`.
fn Baseline.add_days(edit self, plan: Plan, seats: Seating, end: Int) {
  proved require hangs_together(plan, @crews, @workers, @due)
  proved require is_held_to(self, plan)
  proved require every day: Day {
    if seats.changeover.day <= day { is_blank_on(self, day) }
  }

  claim hangs_together(plan, @crews, @workers, @due)
  claim is_held_to(self, plan) and @seatings == old @seatings
  claim every day: Day {
    if seats.changeover.day <= day < end {
      follows_on(self, plan, seats, day)
    } else {
      is_same_on(self, old self, day)
    }
  }

  for day in seats.changeover.day..end {
    invariant hangs_together(plan, @crews, @workers, @due)

    // The dates so far are done, and no other has been touched.
    invariant every other: Day {
      if seats.changeover.day <= other < day {
        follows_on(self, plan, seats, other)
      } else {
        is_same_on(self, old self, other)
      }
    }

    @add_day(plan, seats, day)
  }
}

fn Baseline.add_day(edit self, plan: Plan, seats: Seating, day: Day) {
  proved require hangs_together(plan, @crews, @workers, @due)
  proved require is_held_to(self, plan) and is_blank_on(self, day)
  proved require seats.changeover.day <= day

  claim hangs_together(plan, @crews, @workers, @due)
  claim is_held_to(self, plan) and @seatings == old @seatings
  claim follows_on(self, plan, seats, day)
  claim every other: Day { other == day or is_same_on(self, old self, other) }

  pattern = plan.patterns[seats.changeover.pattern]
  members = plan.members_on(day)
  for row, seated in seats.crews_by_row {
    invariant hangs_together(plan, @crews, @workers, @due)
    invariant is_held_to(self, plan) and @seatings == old @seatings
    invariant every other: Day { other == day or is_same_on(self, old self, other) }
    invariant workers_follow_crews(self, plan, day)
    invariant every crew, schedule in @crews {
      if not seats.crews_by_row[..row].any(each => each == crew) { schedule.entry(day) is :off }
    }

    invariant every done in 0..row {
      follows_row(self, plan, seats.crews_by_row[done], due_on(plan, seats, done, day), day)
    }

    place = Place { row, column: seats.column }
    shift = pattern.shift_after(place, day - seats.changeover.day) else continue
    whole = patterns.duty_on(plan.shifts, shift, plan.clocks, day) else continue
    duty = plan.cut_short(whole)
    prove due_on(plan, seats, row, day) == duty
    prove if seated is some(crew) {
      every done in 0..row { seats.crews_by_row[done] != crew }
    }

    @add_shift(plan, members, seated, duty)
  }
}

// Cancels or staffs one row's shift. `members` has each crew's workers on its date.
fn Baseline.add_shift(edit self, plan: Plan, members: [List<Size>], seated: Size?, duty: Duty) {
  proved require hangs_together(plan, @crews, @workers, @due)
  proved require is_held_to(self, plan) and workers_follow_crews(self, plan, duty.day)
  proved require plan.is_canceled(duty) == plan.is_called_off(duty) and not duty.is_cover
  proved require duty.overtime_asked == 0
  proved require members.size == plan.crews.size
  proved require every crew, own in members { plan.are_members(own, crew, duty.day) }
  proved require every crew, schedule in @crews {
    if seated == crew { schedule.entry(duty.day) is :off }
  }

  claim hangs_together(plan, @crews, @workers, @due)
  claim is_held_to(self, plan) and @seatings == old @seatings
  claim workers_follow_crews(self, plan, duty.day)
  claim follows_row(self, plan, seated, duty, duty.day)
  claim every other: Day { other == duty.day or is_same_on(self, old self, other) }
  claim changes_only(self, old self, plan, seated, duty.day)

  canceled_at = plan.canceled_at(duty)
  if seated is some(crew) { @staff_shift(crew, members[crew], duty, canceled_at) }
  if canceled_at is none and plan.period.has(duty.day) {
    due = Due { duty, crew: seated, members: if seated is some(crew) { members[crew] } else { [] } }
    prove describes(due, plan, seated, duty)
    @due.push(due)
  }
}

// Whether this is `earlier`, with `day` filled in for the crew and its members and no one else.
spec fn Baseline.fills(self, earlier: Baseline, crew: Size, members: [Size], day: Day) -> Bool {
  @crews.size == earlier.crews.size
    and @workers.size == earlier.workers.size
    and @due == earlier.due
    and @seatings == earlier.seatings
    and (every index, schedule in @crews {
      if index == crew {
        schedule.fills(earlier.crews[index], day)
      } else {
        identical(schedule, earlier.crews[index])
      }
    })
    and every index, schedule in @workers {
      if members.any(member => member == index) {
        schedule.fills(earlier.workers[index], day)
      } else {
        identical(schedule, earlier.workers[index])
      }
    }
}

// Cancels the shift or offers it to the crew, and has each member follow.
fn Baseline.staff_shift(edit self, crew: Size, members: [Size], duty: Duty, canceled_at: Minute?) {
  proved require crew < @crews.size and @crews[crew].is_for_crew and duty.overtime_asked == 0
  proved require every member in members {
    member < @workers.size and not @workers[member].is_for_crew
  }

  claim if members.is_empty() and canceled_at is none {
    identical(self, old self)
  } else {
    @fills(old self, crew, members, duty.day)
  }

  claim if canceled_at is some(at) {
    @crews[crew].entry(duty.day) is :absent(:canceled(canceled))
      and canceled.duty == duty
      and canceled.at == at
  } else {
    members.is_empty() or was_offered(@crews[crew].entry(duty.day), duty, true)
  }

  claim every member in members {
    follows_crew(@workers[member].entry(duty.day), @crews[crew].entry(duty.day), none)
  }

  if canceled_at is some(at) {
    canceled = @crews[crew].cancellation(duty, at, has_workers: not members.is_empty())
    @crews[crew].cancel(canceled)
  } else if not members.is_empty() {
    @crews[crew].offer(duty)
  }

  of_crew = @crews[crew].on(duty.day)
  for worker in members { @workers[worker].follow(of_crew, duty.day) }
}
