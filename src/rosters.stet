// The roster is who really works each shift: the baseline, with each worker's leave, sickness,
// cover and overtime. It also says which shifts are short. All the files are written from it.
part roster_rules

import ./attendance { Outcome, attends }
import ./baselines { Baseline, Due }
import ./blame { Blame, Cause }
import ./limits { Day, Duty }
import ./plans { Plan, Worker }
import ./schedules { Schedule }
import ./seating { Seating }

// A shift that the pattern calls for, and that still has an open place.
pub data Gap {
  duty: Duty,
  crew: Size?,
  causes: List<Cause>,
  working: Size,        // with stand-ins
  missing: List<Size>,  // the crew's workers who don't work it
}

// Otherwise it's only short-handed.
pub fn Gap.is_uncovered(self) -> Bool { @working == 0 }

// The schedules go back to the first changeover, and are in the order of the plan's lists. The gaps
// are only those in the plan's period.
pub data Roster {
  crews: List<Schedule>,
  workers: List<Schedule>,
  seatings: List<Seating>,
  outcomes: List<Map<Day, Outcome>>,  // of each worker's cover lines
  gaps: List<Gap>,
}

pub fn build(plan: Plan) -> Roster {
  // The crews' entries and records are the baseline's.
  claim identical(result.crews, baselines.build(plan).crews)
  claim result.seatings == baselines.build(plan).seatings

  claim all_attend(plan, result.crews, result.workers, result.outcomes)
  claim every due in baselines.build(plan).due {
    is_accounted_for(due, result.workers, result.gaps)
  }

  // Nobody is told to come in while they're away, or while the factory is shut.
  claim every index, schedule in result.workers {
    every duty in schedule.diary.duties {
      not plan.workers[index].is_away_on(duty.day) and not plan.is_canceled(duty)
    }
  }

  // Nobody stays on for longer than their own overtime line asks, or without one.
  claim every index, schedule in result.workers {
    every duty in schedule.diary.duties {
      duty.overtime <= (plan.workers[index].overtime.get(duty.day) else 0)
    }
  }

  // A worker with no lines of their own keeps the schedule that they have in the baseline.
  Baseline { crews, workers: usual, seatings, due } = baselines.build(plan)
  spec before = usual
  var workers = usual, outcomes = List.filled(plan.workers.size, Map<Day, Outcome>())
  for index, worker in plan.workers {
    invariant workers.size == plan.workers.size and outcomes.size == workers.size
    invariant every done in 0..index {
      has_right_dates(plan, crews, plan.workers[done], workers[done], outcomes[done])
    }

    invariant every later in index..workers.size {
      identical(workers[later], before[later]) and outcomes[later].is_empty()
    }

    if worker.away.is_empty() and worker.covers.is_empty() and worker.overtime.is_empty() {
      continue
    }

    own = attendance.of(plan, crews, seatings, worker)
    workers[index] = own.schedule
    outcomes[index] = own.outcomes
  }

  // Each shift in a diary is its date's entry, so `attends` gives its overtime.
  prove every index, schedule in workers {
    every duty in schedule.diary.duties {
      plan.has_overtime(duty, plan.workers[index].overtime.get(duty.day) else 0)
    }
  } by {
    prove schedule.entry(duty.day) == :work(duty) and plan.is_planned(duty.day)
  }

  gaps = find_gaps(plan, due, workers, Blame(plan, crews, seatings, workers, outcomes))
  Roster { crews, workers, seatings, outcomes, gaps }
}

// Who works cover on each date and shift.
type StandIns = Map<(Day, Size), List<Size>>

fn stand_ins(plan: Plan, workers: [Schedule]) -> StandIns {
  proved require workers.size == plan.workers.size

  claim are_real(result, workers)

  var found: StandIns = Map()
  for index, worker in plan.workers {
    invariant are_real(found, workers[..index])

    for day, _ in worker.covers {
      invariant every (other, shift), listed in found {
        are_stand_ins(
          listed,
          workers[..if _rest.has(other) { index } else { index + 1 }],
          other,
          shift,
        )
      }

      if workers[index].on(day) is :work(duty) and duty.is_cover {
        found.get_or_insert((day, duty.shift), []).push(index)
      }
    }
  }

  found
}

// Rows that have the same shift get its stand-ins in turn, in the order in which they're listed.
fn find_gaps(plan: Plan, all_due: [Due], workers: [Schedule], blamed: Blame) -> List<Gap> {
  proved require workers.size == plan.workers.size
  proved require every due in all_due { is_missed_only_for_a_reason(plan, due, workers) }

  claim every due in all_due { is_accounted_for(due, workers, result) }

  var spare = stand_ins(plan, workers), gaps = List<Gap>()
  for at, due in all_due {
    invariant every done in all_due[..at] { is_accounted_for(done, workers, gaps) }

    if gap_in(plan, due, workers, blamed, edit spare) is some(gap) { gaps.push(gap) }
  }

  gaps
}

// Fills the shift's open places from the stand-ins who are `spare`, and returns none if that's all.
fn gap_in(plan: Plan, due: Due, workers: [Schedule], blamed: Blame, edit spare: StandIns) -> Gap? {
  proved require is_missed_only_for_a_reason(plan, due, workers) and are_real(spare, workers)

  claim are_real(spare, workers)
  claim if result is some(gap) {
    describes(gap, due, workers)
  } else {
    is_fully_staffed(due, workers)
  }

  missing = missing_from(plan, due, workers)
  places = if due.members.is_empty() { 1 } else { missing.size }
  var placed = List<Size>()
  if edit spare.get((due.duty.day, due.duty.shift)) is some(waiting) {
    placed = copy waiting.first_items(places)
    waiting.remove_range(0, placed.size)
  }

  if placed.size == places { return none }

  // Someone who's rested can stand in for their own crew on its bridging day.
  still_missing = missing.filter(worker => not placed.has(worker))
  Gap {
    duty: due.duty,
    crew: due.crew,
    causes: blamed.causes_of(due, still_missing),
    working: due.members.size - missing.size + placed.size,
    missing: still_missing,
  }
}

// Returns the members who don't work the shift with their crew.
fn missing_from(plan: Plan, due: Due, workers: [Schedule]) -> List<Size> {
  proved require is_missed_only_for_a_reason(plan, due, workers)

  claim result == due.members.filter(member => misses(workers, member, due.duty))

  due.members.filter(member => {
    may_miss =
      workers[member].is_absent(due.duty.day) or plan.workers[member].covers.has(due.duty.day)
    may_miss and not workers[member].on(due.duty.day).works(due.duty)
  })
}
