// Says why a shift is short of workers.
import ./attendance { Outcome }
import ./baselines { Due }
import ./limits { Breach, Day }
import ./plans { AwayKind, Plan, Worker }
import ./schedules { Schedule }
import ./seating { Seating }

pub type Cause =
  | no_crew
  | empty_crew
  | crew_bridging(Breach)
  | bridging_after_transfer
  | bridging_after_cover
  | bridging_after_overtime
  | away(AwayKind)
  | covering

pub type Blame {
  crews: [Schedule],
  workers: [Schedule],
  own_lines: List<Map<Day, Cause>>,  // each worker's bridging days that their own lines caused
}

pub fn Blame.new(
  plan: Plan,
  crews: [Schedule],
  seatings: [Seating],
  workers: [Schedule],
  outcomes: [Map<Day, Outcome>],
) -> Blame {
  proved require every crew in crews { crew.is_for_crew }

  var own_lines = List.filled(workers.size, Map<Day, Cause>())
  for index, worker in plan.workers {
    for (cause, with_fewer_lines) in trials(worker, outcomes[index]) {
      without = attendance.of(plan, crews, seatings, with_fewer_lines).schedule
      for bridge in workers[index].bridges(plan.period) {
        day = bridge.missed.day
        if without.on(day) is :absent(:bridging(_)) or own_lines[index].has(day) { continue }
        own_lines[index][day] = cause
      }
    }
  }

  Blame { crews, workers, own_lines }
}

// Takes away a worker's overtime, and then their cover too. A bridging day gets the cause of the
// first trial in which it's gone.
fn trials(worker: Worker, outcomes: Map<Day, Outcome>) -> List<(Cause, Worker)> {
  // Refused cover is left out from the start, as it might be accepted once the overtime is gone.
  var covers = copy worker.covers
  covers.retain((day, _) => outcomes.get(day) is some(:accepted | :canceled))

  var found = List<(Cause, Worker)>()
  if not worker.overtime.is_empty() {
    found.push((:bridging_after_overtime, Worker { ..worker, overtime: Map(), covers }))
  }

  if not covers.is_empty() {
    found.push((:bridging_after_cover, Worker { ..worker, overtime: Map(), covers: Map() }))
  }

  found
}

// Gives each cause once. `missing` has the crew's workers who don't work the shift.
pub fn Blame.causes_of(self, due: Due, missing: [Size]) -> List<Cause> {
  crew = due.crew else return [:no_crew]
  if due.members.is_empty() { return [:empty_crew] }

  day = due.duty.day
  var causes = List<Cause>()
  if @crews[crew].on(day) is :absent(:bridging(bridge)) {
    causes.push(:crew_bridging(bridge.breach))
  }

  for worker in missing {
    causes.push_unique(match @workers[worker].on(day) {
      :absent(:bridging(bridge)) if bridge.is_for_crew => :crew_bridging(bridge.breach)
      :absent(:bridging(_)) => @own_lines[worker].get(day) else :bridging_after_transfer
      :absent(:away(kind, _)) => :away(kind)
      :work(_) | :absent(:canceled(_)) => :covering
      :off => panic("a worker has something on each date that their crew is due")
    })
  }

  causes
}
