// Chooses where each crew enters a pattern at a changeover. A poor choice costs bridging days, but
// can't break a limit, since every shift still has to get into a Diary.
import ./assignment
import ./dates
import ./entry_costs { Cost, days_ahead, days_in_a_tie }
import ./limits { Duty, Fatigue, Limits, Minute }
import ./patterns { Pattern, Place }
import ./plans { Changeover, Plan }
import ./schedules { Schedule }

// Where the crews are on the date of the changeover: all in one column, and each in its own row.
pub data Seating { changeover: Changeover, column: Size, crews_by_row: List<Size?> }
  where every crew in changeover.crews { crews_by_row.count(seated => seated == crew) == 1 },
    every seated in crews_by_row {
      if seated is some(crew) { changeover.crews.has(crew) }
    }

pub spec fn Seating.is_for(self, plan: Plan, changeover: Changeover) -> Bool {
  @changeover == changeover
    and changeover.pattern < plan.patterns.size
    and @crews_by_row.size * plan.patterns[changeover.pattern].width
      == plan.patterns[changeover.pattern].cycle.size
}

// Gives the crews the rows in the order that they're named.
pub fn as_written(plan: Plan, changeover: Changeover) -> Seating {
  claim result.is_for(plan, changeover)

  pattern = plan.patterns[changeover.pattern]
  Seating {
    changeover,
    column: pattern.columns_for(changeover.day)[0],
    crews_by_row: List.filled_by(pattern.row_count(), row => changeover.crews.get(row)),
  }
}

// A choice is made at 00:00 on the changeover's date, and knows of no stoppage that starts later.
// hindsight.stet says why.
fn chosen_at(plan: Plan, changeover: Changeover) -> Minute {
  dates.minute_at(plan.clocks, changeover.day, 0)
}

// A crew as it comes to a changeover.
data Arrival {
  crew: Fatigue,
  members: List<Fatigue>,
  expected: List<Size?>,  // the shifts that the old pattern had ahead for it, if it was working one
}

// Returns the seating that loses the fewest workers' shifts to bridging. Among those, it takes the
// one that keeps the crews longest on the shifts that they were expecting, first in `days_ahead`
// and then in `days_in_a_tie`. If that still leaves several columns, it takes the earliest.
pub fn choose(
  plan: Plan,
  changeover: Changeover,
  previous: Seating,
  crews: [Schedule],
  workers: [Schedule],
) -> Seating {
  claim result.is_for(plan, changeover)

  now = chosen_at(plan, changeover)
  members = plan.members_on(changeover.day)
  arrivals = changeover.crews.map(crew => Arrival {
    crew: crews[crew].fatigue_at(now),
    members: members[crew].map(worker => workers[worker].fatigue_at(now)),
    expected: expected_shifts(plan, previous, crew, changeover),
  })

  columns = plan.patterns[changeover.pattern].columns_for(changeover.day)
  candidates = columns.map(column => best_in_column(plan, changeover, arrivals, column))
  (best, _) =
    candidates.min_by(((_, cost)) => cost) else panic("a pattern has a column for any day")
  best
}

fn expected_shifts(plan: Plan, previous: Seating, crew: Size, next: Changeover) -> List<Size?> {
  row = previous.crews_by_row.find_where(seated => seated == crew) else return []
  pattern = plan.patterns[previous.changeover.pattern]
  place = Place { row, column: previous.column }
  elapsed = next.day - previous.changeover.day
  List.filled_by(days_in_a_tie, days => pattern.shift_after(place, elapsed + days))
}

// Returns the cheapest way to give each crew its own row, and what it costs.
fn best_in_column(
  plan: Plan,
  changeover: Changeover,
  arrivals: [Arrival],
  column: Size,
) -> (Seating, Cost) {
  claim result.0.is_for(plan, changeover)

  pattern = plan.patterns[changeover.pattern]
  row_count = pattern.row_count()
  var costs = List<Cost>()
  for row in 0..row_count {
    place = Place { row, column }
    due = List.filled_by(days_ahead, days => pattern.shift_after(place, days))
    duties = open_duties(plan, changeover, due)
    for arrival in arrivals {
      lost = arrival.lost_shifts(plan.limits, duties)
      costs.push(entry_costs.of(lost, arrival.days_as_expected(pattern, place)))
    }
  }

  (best, total) = assignment.cheapest(row_count, arrivals.size, costs)
  crews_by_row = best.map(chosen => chosen.map(arrival => changeover.crews[arrival]))
  (Seating { changeover, column, crews_by_row }, total)
}

// Puts dates to the shifts that are due from the changeover on, leaving out any in a stoppage that
// has started by the time of the choice. Only a later breakdown could cut one of these short.
fn open_duties(plan: Plan, changeover: Changeover, due: [Size?]) -> List<Duty> {
  now = chosen_at(plan, changeover)
  var duties = List<Duty>()
  for days, entry in due {
    shift = entry else continue
    duty = patterns.duty_on(plan.shifts, shift, plan.clocks, changeover.day + days) else continue
    if plan.canceled_at(duty) is some(at) and at <= now { continue }
    duties.push(duty)
  }

  duties
}

// Counts a shift once for each member who would miss it, whether for the crew's sake or their own.
fn Arrival.lost_shifts(self, agreed: Limits, duties: [Duty]) -> Int {
  for_crew = workable(@crew, agreed, duties)
  @members.sum(member => duties.size - workable(member, agreed, for_crew).size)
}

fn workable(at_first: Fatigue, agreed: Limits, duties: [Duty]) -> List<Duty> {
  var fatigue = at_first, worked = List<Duty>()
  for duty in duties {
    if fatigue.offer(agreed, duty) is none { worked.push(duty) }
  }

  worked
}

fn Arrival.days_as_expected(self, pattern: Pattern, place: Place) -> Size {
  var days = 0
  while days < @expected.size and @expected[days] == pattern.shift_after(place, days) { days += 1 }
  days
}
