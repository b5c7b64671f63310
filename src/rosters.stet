// Who works each shift, and which shifts are short. All the files are written from this.
import ./attendance { Outcome }
import ./limits { Breach, Day, Duty }
import ./plans { AwayKind, Plan }
import ./rotas { Due, Rota }
import ./schedules { Schedule }
import ./seating { Seating }

// A shift that the pattern calls for, and that still has an open place.
pub data Gap {
  duty: Duty,
  crew: Size?,
  causes: List<Cause>,
  working: Size,        // with stand-ins
  missing: List<Size>,  // the crew's workers who don't work it
}

// Otherwise it's only short-handed.
pub fn Gap.is_uncovered(self) -> Bool { @working == 0 }

pub type Cause =
  | no_crew
  | empty_crew
  | crew_bridging(Breach)
  | bridging_after_transfer
  | bridging_after_cover
  | away(AwayKind)
  | covering

// The schedules go back to the first changeover, and are in the order of the plan's lists. The gaps
// are only those in the plan's period.
pub data Roster {
  crews: List<Schedule>,
  workers: List<Schedule>,
  seatings: List<Seating>,
  outcomes: List<Map<Day, Outcome>>,  // of each worker's cover lines
  gaps: List<Gap>,
}

pub fn build(plan: Plan) -> Roster {
  var rota = rotas.build(plan)
  var workers = replace(edit rota.workers, [])
  var outcomes = List.filled(workers.size, Map<Day, Outcome>())
  for index, worker in plan.workers {
    if worker.away.is_empty() and worker.covers.is_empty() { continue }
    own = attendance.of(plan, rota, worker)
    workers[index] = own.schedule
    outcomes[index] = own.outcomes
  }

  gaps = find_gaps(plan, rota, workers, outcomes)
  Roster { crews: rota.crews, workers, seatings: rota.seatings, outcomes, gaps }
}

// Returns who works cover on each date and shift.
fn stand_ins(plan: Plan, outcomes: [Map<Day, Outcome>]) -> Map<(Day, Size), List<Size>> {
  var found = Map<(Day, Size), List<Size>>()
  for index, worker in plan.workers {
    for day, outcome in outcomes[index] {
      if outcome is :accepted {
        found.get_or_insert((day, worker.covers[day]), []).push(index)
      }
    }
  }

  found
}

// Rows that have the same shift get its stand-ins in turn, in the order in which they're listed.
fn find_gaps(
  plan: Plan,
  rota: Rota,
  workers: [Schedule],
  outcomes: [Map<Day, Outcome>],
) -> List<Gap> {
  after_cover = bridged_by_cover(plan, rota, workers)
  var spare = stand_ins(plan, outcomes), gaps = List<Gap>()
  for due in rota.due {
    missing = missing_from(plan, due, workers)
    places = if due.members.is_empty() { 1 } else { missing.size }
    var placed = List<Size>()
    if edit spare.get((due.duty.day, due.duty.shift)) is some(waiting) {
      placed = copy waiting.first_items(places)
      waiting.remove_range(0, placed.size)
    }

    if placed.size == places { continue }

    // Someone who's rested can stand in for their own crew on its bridging day.
    still_missing = missing.filter(worker => not placed.has(worker))
    gaps.push(Gap {
      duty: due.duty,
      crew: due.crew,
      causes: causes_of(due, still_missing, rota.crews, workers, after_cover),
      working: due.members.size - missing.size + placed.size,
      missing: still_missing,
    })
  }

  gaps
}

// Returns the members who don't work the shift with their crew.
fn missing_from(plan: Plan, due: Due, workers: [Schedule]) -> List<Size> {
  spec day = due.duty.day
  proved require every member in due.members {
    workers[member].is_absent(day)
      or plan.workers[member].covers.has(day)
      or workers[member].entry(day) == :work(due.duty)
  }

  claim result == due.members.filter(member => workers[member].entry(day) != :work(due.duty))

  due.members.filter(member => {
    may_miss =
      workers[member].is_absent(due.duty.day) or plan.workers[member].covers.has(due.duty.day)
    may_miss and workers[member].on(due.duty.day) != :work(due.duty)
  })
}

// Returns the workers' bridging days that they wouldn't have without their cover lines.
fn bridged_by_cover(plan: Plan, rota: Rota, workers: [Schedule]) -> Set<(Day, Size)> {
  var found = Set<(Day, Size)>()
  for index, worker in plan.workers {
    if worker.covers.is_empty() { continue }
    var never_covers = copy worker
    never_covers.covers.clear()
    without = attendance.of(plan, rota, never_covers).schedule
    for bridge in workers[index].bridges(plan.period) {
      day = bridge.missed.day
      if without.on(day) is not :absent(:bridging(_)) { found.add((day, index)) }
    }
  }

  found
}

fn causes_of(
  due: Due,
  missing: [Size],
  crews: [Schedule],
  workers: [Schedule],
  after_cover: Set<(Day, Size)>,
) -> List<Cause> {
  crew = due.crew else return [:no_crew]
  if due.members.is_empty() { return [:empty_crew] }

  var causes = List<Cause>()
  if crews[crew].on(due.duty.day) is :absent(:bridging(bridge)) {
    causes.push(:crew_bridging(bridge.breach))
  }

  for worker in missing {
    causes.push_unique(match workers[worker].on(due.duty.day) {
      :absent(:bridging(bridge)) if bridge.is_for_crew => :crew_bridging(bridge.breach)
      :absent(:bridging(_)) if after_cover.has((due.duty.day, worker)) => :bridging_after_cover
      :absent(:bridging(_)) => :bridging_after_transfer
      :absent(:away(kind, _)) => :away(kind)
      :work(_) | :absent(:shut_down(_)) => :covering
      :off => panic("a worker has something on each date that their crew is due")
    })
  }

  causes
}
