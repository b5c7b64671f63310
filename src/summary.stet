// Tells the supervisor what was decided.
import ./attendance { Outcome }
import ./dates { date_of }
import ./limits { Day }
import ./plans { Plan, Worker }
import ./rosters { Roster }
import ./schedules { Bridge, Entry }
import ./seating { Seating }

pub fn text(plan: Plan, roster: Roster) -> Text {
  heading = "{plan.title}, {date_of(plan.period.first)} to {date_of(plan.period.last)}\n"
  changeovers = roster.seatings.map(seats => describe_seating(plan, seats)).join("")
  [
    heading,
    changeovers,
    list_bridges(plan, roster) + list_cover(plan, roster) + list_overtime(plan, roster),
    count_gaps(roster) + list_idle(plan, roster),
  ].join("\n")
}

fn describe_seating(plan: Plan, seats: Seating) -> Text {
  changeover = seats.changeover
  var lines = "{date_of(changeover.day)} changeover to {plan.patterns[changeover.pattern].name}\n"
  for row, seated in seats.crews_by_row {
    lines.add(
      if seated is some(crew) {
        "  crew {plan.crews[crew]} enters at row {row + 1}, day {seats.column + 1}\n"
      } else {
        "  row {row + 1} has no crew\n"
      }
    )
  }

  for crew, members in plan.members_on(changeover.day) {
    if changeover.crews.has(crew) or members.is_empty() { continue }
    workers = members.size.with_noun("worker", "workers")
    lines.add("  crew {plan.crews[crew]} is stood down, with {workers} still in it\n")
  }

  lines
}

fn list_bridges(plan: Plan, roster: Roster) -> Text {
  var found = List<(Text, Bridge)>()
  for crew, schedule in roster.crews {
    for bridge in schedule.bridges(plan.period) { found.push(("crew {plan.crews[crew]}", bridge)) }
  }

  for worker, schedule in roster.workers {
    for bridge in schedule.bridges(plan.period) {
      if not bridge.is_for_crew { found.push((plan.workers[worker].name, bridge)) }
    }
  }

  if found.is_empty() { return "No bridging days are needed.\n" }
  found.sort_by(((_, bridge)) => bridge.missed.day)
  var lines = "Bridging days\n"
  for (who, bridge) in found {
    lines.add("  {date_of(bridge.missed.day)} {who}, {bridge.explanation(plan.shifts)}\n")
  }

  lines
}

fn list_cover(plan: Plan, roster: Roster) -> Text {
  dated_section(
    plan,
    "Cover",
    worker => worker.covers.keys(),
    (index, day) => {
      shift = plan.shifts[plan.workers[index].covers[day]]
      "{plan.workers[index].name}, {shift.name}: {describe_outcome(roster.outcomes[index][day])}"
    },
  )
}

fn describe_outcome(outcome: Outcome) -> Text {
  match outcome {
    :accepted => "accepted"
    :canceled => "canceled"
    :no_such_shift => "refused, no such shift"
    :away => "refused, absent"
    :already_on_it => "refused, already on it"
    :breaks(breach) => "refused, {breach.reason}"
  }
}

fn list_overtime(plan: Plan, roster: Roster) -> Text {
  dated_section(
    plan,
    "Overtime",
    worker => worker.overtime.keys(),
    (index, day) => {
      "{plan.workers[index].name}: {describe_overtime(plan, roster.workers[index].on(day))}"
    },
  )
}

// `entry` is the worker's on the date of an overtime line.
fn describe_overtime(plan: Plan, entry: Entry) -> Text {
  match entry {
    :work(duty) if duty.overtime > 0 => "until {dates.format(plan.clocks, "%R", duty.end)}"
    :work(_) => "refused, stopped"
    :absent(_) | :off => "refused, no shift"
  }
}

// Lists the workers' lines of one kind that are in the period, by date and then by worker.
// `describe` takes the worker's index. A section with no lines is left out.
fn dated_section(
  plan: Plan,
  heading: Str,
  dates_of: fn(Worker) -> List<Day>,
  describe: fn(Size, Day) -> Text,
) -> Text {
  var lines = List<(Day, Text)>()
  for index, worker in plan.workers {
    for day in dates_of(worker) {
      if plan.period.has(day) {
        lines.push((day, "  {date_of(day)} {describe(index, day)}\n"))
      }
    }
  }

  if lines.is_empty() { return "" }
  lines.sort_by(((day, _)) => day)
  "\n{heading}\n{lines.map(((_, line)) => line).join("")}"
}

fn count_gaps(roster: Roster) -> Text {
  uncovered = roster.gaps.count(gap => gap.is_uncovered())
  "Shifts uncovered: {uncovered}. Short-handed: {roster.gaps.size - uncovered}.\n"
}

// This is how a misspelled crew, or a worker left in one that's stood down, gets noticed.
fn list_idle(plan: Plan, roster: Roster) -> Text {
  var idle = List<Text>()
  for worker, schedule in roster.workers {
    if schedule.duties_in(plan.period).is_empty() { idle.push(plan.workers[worker].name) }
  }

  if idle.is_empty() { "" } else { "No shifts in this period for: {idle.join(", ")}\n" }
}
