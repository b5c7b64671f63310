// What a baseline has to say, given its plan and where the crews entered each pattern. None of this
// runs. baselines.stet is proved to meet it.
part of baselines

// Every crew and every worker has a diary, and it's held to the plan's own limits.
spec fn is_held_to(baseline: Baseline, plan: Plan) -> Bool {
  baseline.crews.size == plan.crews.size
    and baseline.workers.size == plan.workers.size
    and (every crew in baseline.crews { crew.is_for_crew and crew.diary.limits == plan.limits })
    and (every own in baseline.workers { not own.is_for_crew and own.diary.limits == plan.limits })
}

// Whether the changeover at `index` has a seating, and that's followed on each of its dates.
spec fn follows_changeover(baseline: Baseline, plan: Plan, index: Int) -> Bool {
  0 <= index < min(baseline.seatings.size, plan.changeovers.size)
    and baseline.seatings[index].is_for(plan, plan.changeovers[index])
    and every day: Day {
      if is_in_force(plan, index, day) { follows_on(baseline, plan, baseline.seatings[index], day) }
    }
}

spec fn is_in_force(plan: Plan, index: Int, day: Day) -> Bool {
  plan.changeovers.get(index) is some(changeover)
    and changeover.day <= day <= plan.period.last
    and if plan.changeovers.get(index + 1) is some(next) { day < next.day }
}

// Crews with a row follow it, the others are off, and workers follow their crews.
spec fn follows_on(baseline: Baseline, plan: Plan, seats: Seating, day: Day) -> Bool {
  opaque
  (every row, seated in seats.crews_by_row {
    follows_row(baseline, plan, seated, due_on(plan, seats, row, day), day)
  })
    and (every crew, schedule in baseline.crews {
      if not seats.crews_by_row.any(seated => seated == crew) { schedule.entry(day) is :off }
    })
    and workers_follow_crews(baseline, plan, day)
}

// The shift that the pattern has on `day` for the crew that entered at `row`, up to any breakdown.
spec fn due_on(plan: Plan, seats: Seating, row: Int, day: Day) -> Duty? {
  claim if result is some(duty) { duty.day == day }

  pattern = try plan.patterns.get(seats.changeover.pattern)
  position = row * pattern.width + seats.column + (day - seats.changeover.day)
  shift = try (try pattern.cycle.get(position % pattern.cycle.size))
  plan.cut_short(try patterns.duty_on(plan.shifts, shift, plan.clocks, day))
}

// The row's crew, if it has one, gets the shift that's due, and the shift is listed.
spec fn follows_row(baseline: Baseline, plan: Plan, seated: Size?, due: Duty?, day: Day) -> Bool {
  opaque
  (if seated is some(crew) {
    if crew < baseline.crews.size {
      is_crews_day(baseline.crews[crew].entry(day), plan, crew, due)
    }
  })
    and if due is some(duty)
        and plan.period.first <= day <= plan.period.last
        and not plan.is_called_off(duty) {
          any listed in baseline.due { describes(listed, plan, seated, duty) }
        }
}

// A crew is offered the shift that's due, unless it's canceled or the crew has no workers.
spec fn is_crews_day(entry: Entry, plan: Plan, crew: Size, due: Duty?) -> Bool {
  duty = due else return entry is :off
  if plan.is_called_off(duty) {
    entry is :absent(:canceled(canceled))
      and canceled.duty == duty
      and plan.is_canceled_at(duty, canceled.at)
  } else if has_workers(plan, crew, duty.day) {
    was_offered(entry, duty, true)
  } else {
    entry is :off
  }
}

spec fn workers_follow_crews(baseline: Baseline, plan: Plan, day: Day) -> Bool {
  every index, worker in plan.workers {
    index < baseline.workers.size
      and worker.crew_on(day) < baseline.crews.size
      and follows_crew(
        baseline.workers[index].entry(day),
        baseline.crews[worker.crew_on(day)].entry(day),
        none,
      )
  }
}

spec fn describes(listed: Due, plan: Plan, seated: Size?, duty: Duty) -> Bool {
  listed.duty == duty
    and listed.crew == seated
    and if seated is some(crew) {
      plan.are_members(listed.members, crew, duty.day)
    } else {
      listed.members.is_empty()
    }
}

spec fn has_workers(plan: Plan, seated: Size?, day: Day) -> Bool {
  any worker in plan.workers { seated == worker.crew_on(day) }
}

// What holds of every date, whichever changeover is in force. Workers' own lines build on this.
spec fn hangs_together(plan: Plan, crews: [Schedule], workers: [Schedule], due: [Due]) -> Bool {
  opaque
  (every schedule in crews {
    every day: Day {
      if schedule.entry(day) is :work(duty) { not duty.is_cover and not plan.is_canceled(duty) }
    }
  })
    and (every index, worker in plan.workers {
      every day: Day {
        if index < workers.size and worker.crew_on(day) < crews.size {
          follows_crew(workers[index].entry(day), crews[worker.crew_on(day)].entry(day), none)
        }
      }
    })
    and every listed in due { was_put_to_its_crew(plan, crews, listed) }
}

spec fn was_put_to_its_crew(plan: Plan, crews: [Schedule], listed: Due) -> Bool {
  every member in listed.members {
    member < plan.workers.size
      and listed.crew is some(crew)
      and crew == plan.workers[member].crew_on(listed.duty.day)
      and crew < crews.size
      and was_offered(crews[crew].entry(listed.duty.day), listed.duty, true)
  }
}

spec fn has_known_crews(plan: Plan, day: Day) -> Bool {
  every worker in plan.workers { worker.crew_on(day) < plan.crews.size }
}

spec fn is_blank_on(baseline: Baseline, day: Day) -> Bool {
  (every schedule in baseline.crews { schedule.entry(day) is :off })
    and every schedule in baseline.workers { schedule.entry(day) is :off }
}

// The rest is only for the proof.

// Whether `baseline` says all that `earlier` did about `day`.
spec fn is_same_on(baseline: Baseline, earlier: Baseline, day: Day) -> Bool {
  baseline.crews.size == earlier.crews.size
    and baseline.workers.size == earlier.workers.size
    and (every crew, schedule in baseline.crews {
      schedule.entry(day) == earlier.crews[crew].entry(day)
    })
    and (every index, own in baseline.workers {
      own.entry(day) == earlier.workers[index].entry(day)
    })
    and earlier.due.is_prefix_of(baseline.due)
}

proof fn still_follows(
  baseline: Baseline,
  earlier: Baseline,
  plan: Plan,
  seats: Seating,
  day: Day,
) {
  about is_same_on(baseline, earlier, day), follows_on(earlier, plan, seats, day)

  require is_same_on(baseline, earlier, day), follows_on(earlier, plan, seats, day)

  claim follows_on(baseline, plan, seats, day)
}

// Whether `day` is as it was in `earlier`, except for the crew `seated` and its workers.
spec fn changes_only(
  baseline: Baseline,
  earlier: Baseline,
  plan: Plan,
  seated: Size?,
  day: Day,
) -> Bool {
  is_held_to(baseline, plan)
    and is_held_to(earlier, plan)
    and (every crew, schedule in baseline.crews {
      seated == crew or schedule.entry(day) == earlier.crews[crew].entry(day)
    })
    and (every index, own in baseline.workers {
      seated == plan.workers[index].crew_on(day)
        or own.entry(day) == earlier.workers[index].entry(day)
    })
    and earlier.due.is_prefix_of(baseline.due)
}

proof fn other_rows_still_follow(
  baseline: Baseline,
  earlier: Baseline,
  plan: Plan,
  changed: Size?,
  seated: Size?,
  due: Duty?,
  day: Day,
) {
  about changes_only(baseline, earlier, plan, changed, day),
    follows_row(earlier, plan, seated, due, day)

  require changes_only(baseline, earlier, plan, changed, day),
    follows_row(earlier, plan, seated, due, day)
  require seated is none or seated != changed
  require if due is some(duty) { duty.day == day }

  claim follows_row(baseline, plan, seated, due, day)
}
