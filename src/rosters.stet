// Who works each shift, and which shifts are short. All the files are written from this.
import ./limits { Breach, Duty }
import ./plans { Plan }
import ./rotas { Due }
import ./schedules { Schedule }
import ./seating { Seating }

// A shift that the pattern calls for, and that isn't worked by a whole crew.
pub data Gap {
  duty: Duty,
  crew: Size?,
  cause: Cause,
  working: Size = 0,
  missing: List<Size> = [],  // the workers who have a bridging day
}

// Otherwise it's only short-handed.
pub fn Gap.is_uncovered(self) -> Bool { @working == 0 }

pub type Cause = no_crew | empty_crew | crew_bridging(Breach) | workers_bridging

// The schedules go back to the first changeover, and are in the order of the plan's lists. The gaps
// are only those in the plan's period.
pub data Roster {
  crews: List<Schedule>,
  workers: List<Schedule>,
  seatings: List<Seating>,
  gaps: List<Gap>,
}

pub fn build(plan: Plan) -> Roster {
  rota = rotas.build(plan)
  gaps = rota.due.filter_map(due => gap_in(due, rota.crews, rota.workers))
  Roster { crews: rota.crews, workers: rota.workers, seatings: rota.seatings, gaps }
}

fn gap_in(due: Due, crews: [Schedule], workers: [Schedule]) -> Gap? {
  proved require every member in due.members {
    workers[member].is_absent(due.duty.day)
      == (workers[member].entry(due.duty.day) != :work(due.duty))
  }

  // A shift is listed unless a whole crew works it, with exactly the workers who miss it.
  claim if result is some(gap) {
    gap.duty == due.duty and gap.crew == due.crew and every index: Size {
      gap.missing.has(index)
        == (due.crew is not none
          and due.members.has(index)
          and workers[index].entry(due.duty.day) != :work(due.duty))
    }
  } else {
    not due.members.is_empty()
      and every member in due.members { workers[member].entry(due.duty.day) == :work(due.duty) }
  }

  duty = due.duty
  crew = due.crew else return Gap { duty, crew: none, cause: :no_crew }
  if due.members.is_empty() { return Gap { duty, crew, cause: :empty_crew } }
  missing = due.members.filter(worker => workers[worker].is_absent(duty.day))
  if missing.is_empty() { return none }
  cause: Cause = match crews[crew].on(duty.day) {
    :absent(:bridging(bridge)) => :crew_bridging(bridge.breach)
    else => :workers_bridging
  }

  Gap { duty, crew, cause, working: due.members.size - missing.size, missing }
}
