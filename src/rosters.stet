// Who works each shift, and which shifts are short. All the files are written from this.
import ./attendance { Outcome }
import ./limits { Breach, Day, Duty }
import ./plans { AwayKind, Plan }
import ./rotas { Due }
import ./schedules { Schedule }
import ./seating { Seating }

// A shift that the pattern calls for, and that isn't worked by a whole crew.
pub data Gap {
  duty: Duty,
  crew: Size?,
  causes: List<Cause>,
  working: Size = 0,
  missing: List<Size> = [],  // the crew's workers who don't work it
}

// Otherwise it's only short-handed.
pub fn Gap.is_uncovered(self) -> Bool { @working == 0 }

pub type Cause =
  | no_crew
  | empty_crew
  | crew_bridging(Breach)
  | workers_bridging
  | away(AwayKind)
  | covering

// The schedules go back to the first changeover, and are in the order of the plan's lists. The gaps
// are only those in the plan's period.
pub data Roster {
  crews: List<Schedule>,
  workers: List<Schedule>,
  seatings: List<Seating>,
  outcomes: List<Map<Day, Outcome>>,  // of each worker's cover lines
  gaps: List<Gap>,
}

pub fn build(plan: Plan) -> Roster {
  var rota = rotas.build(plan)
  var workers = replace(edit rota.workers, [])
  var outcomes = List.filled(workers.size, Map<Day, Outcome>())
  for index, worker in plan.workers {
    if worker.away.is_empty() and worker.covers.is_empty() { continue }
    own = attendance.of(plan, rota, worker)
    workers[index] = own.schedule
    outcomes[index] = own.outcomes
  }

  gaps = rota.due.filter_map(due => gap_in(plan, due, rota.crews, workers))
  Roster { crews: rota.crews, workers, seatings: rota.seatings, outcomes, gaps }
}

fn gap_in(plan: Plan, due: Due, crews: [Schedule], workers: [Schedule]) -> Gap? {
  proved require every member in due.members {
    workers[member].is_absent(due.duty.day)
      or plan.workers[member].covers.has(due.duty.day)
      or workers[member].entry(due.duty.day) == :work(due.duty)
  }

  // A shift is listed unless a whole crew works it, with exactly the workers who miss it.
  claim if result is some(gap) {
    gap.duty == due.duty and gap.crew == due.crew and every index: Size {
      gap.missing.has(index)
        == (due.crew is not none
          and due.members.has(index)
          and workers[index].entry(due.duty.day) != :work(due.duty))
    }
  } else {
    not due.members.is_empty()
      and every member in due.members { workers[member].entry(due.duty.day) == :work(due.duty) }
  }

  duty = due.duty
  crew = due.crew else return Gap { duty, crew: none, causes: [:no_crew] }
  if due.members.is_empty() { return Gap { duty, crew, causes: [:empty_crew] } }
  missing = due.members.filter(worker => {
    may_miss = workers[worker].is_absent(duty.day) or plan.workers[worker].covers.has(duty.day)
    may_miss and workers[worker].on(duty.day) != :work(duty)
  })

  if missing.is_empty() { return none }

  var causes = List<Cause>()
  if crews[crew].on(duty.day) is :absent(:bridging(bridge)) {
    causes.push(:crew_bridging(bridge.breach))
  }

  for worker in missing {
    match workers[worker].on(duty.day) {
      :absent(:bridging(bridge)) => if not bridge.is_for_crew {
        causes.push_unique(:workers_bridging)
      }
      :absent(:away(kind, _)) => causes.push_unique(:away(kind))
      :work(_) | :absent(:shut_down(_)) => causes.push_unique(:covering)
      :off => panic("a worker has something on each date that their crew is due")
    }
  }

  Gap { duty, crew, causes, working: due.members.size - missing.size, missing }
}
