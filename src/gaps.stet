// Places the stand-ins, and lists the shifts that are still short of workers.
part gap_rules

import ./baselines { Due }
import ./blame { Blame, Cause }
import ./limits { Day, Duty }
import ./plans { Plan }
import ./schedules { Schedule }

// A shift that the pattern calls for, and that still has an open place.
pub data Gap {
  duty: Duty,
  crew: Size?,
  causes: List<Cause>,
  working: Size,        // with stand-ins
  missing: List<Size>,  // the crew's workers who don't work it
}

// Otherwise it's only short-handed.
pub fn Gap.is_uncovered(self) -> Bool { @working == 0 }

// Rows that have the same shift get its stand-ins in turn, in the order in which they're listed.
pub fn find(plan: Plan, all_due: [Due], workers: [Schedule], blamed: Blame) -> List<Gap> {
  proved require workers.size == plan.workers.size
  proved require every due in all_due { is_missed_only_for_a_reason(plan, due, workers) }

  claim every due in all_due { is_accounted_for(due, workers, result) }

  var spare = stand_ins(plan, workers), found = List<Gap>()
  for at, due in all_due {
    invariant every done in all_due[..at] { is_accounted_for(done, workers, found) }

    if gap_in(plan, due, workers, blamed, edit spare) is some(gap) { found.push(gap) }
  }

  found
}

// Fills the shift's open places from the stand-ins who are `spare`, and returns none if that's all.
fn gap_in(plan: Plan, due: Due, workers: [Schedule], blamed: Blame, edit spare: StandIns) -> Gap? {
  proved require is_missed_only_for_a_reason(plan, due, workers) and are_real(spare, workers)

  claim are_real(spare, workers)
  claim if result is some(gap) {
    describes(gap, due, workers)
  } else {
    is_fully_staffed(due, workers)
  }

  missing = missing_from(plan, due, workers)
  places = if due.members.is_empty() { 1 } else { missing.size }
  var placed = List<Size>()
  if edit spare.get(DatedShift { day: due.duty.day, shift: due.duty.shift }) is some(waiting) {
    placed = copy waiting.first_items(places)
    waiting.remove_range(0, placed.size)
  }

  if placed.size == places { return none }

  // Someone who's rested can stand in for their own crew on its bridging day.
  still_missing = missing.filter(worker => not placed.has(worker))
  Gap {
    duty: due.duty,
    crew: due.crew,
    causes: blamed.causes_of(due, still_missing),
    working: due.members.size - missing.size + placed.size,
    missing: still_missing,
  }
}

// Returns the members who don't work the shift with their crew.
fn missing_from(plan: Plan, due: Due, workers: [Schedule]) -> List<Size> {
  proved require is_missed_only_for_a_reason(plan, due, workers)

  claim result == due.members.filter(member => misses(workers, member, due.duty))

  due.members.filter(member => {
    may_miss =
      workers[member].is_absent(due.duty.day) or plan.workers[member].covers.has(due.duty.day)
    may_miss and not workers[member].on(due.duty.day).works(due.duty)
  })
}

data DatedShift { day: Day, shift: Size }

// The workers who cover each shift.
type StandIns = Map<DatedShift, List<Size>>

fn stand_ins(plan: Plan, workers: [Schedule]) -> StandIns {
  proved require workers.size == plan.workers.size

  claim are_real(result, workers)

  var found: StandIns = Map()
  for index, worker in plan.workers {
    invariant are_real(found, workers[..index])

    for day, _ in worker.covers {
      invariant every dated, listed in found {
        are_stand_ins(
          listed,
          workers[..if _rest.has(dated.day) { index } else { index + 1 }],
          dated,
        )
      }

      if workers[index].on(day) is :work(duty) and duty.is_cover {
        found.get_or_insert(DatedShift { day, shift: duty.shift }, []).push(index)
      }
    }
  }

  found
}
