// Finds whom the supervisor could ring to cover a shift.
import ./attendance
import ./baselines { Baseline }
import ./limits { Day }
import ./plans { Period, Plan, Worker }

// Nobody is free if the cover would cost them a shift within this many days after it.
const days_ahead = 28

// Returns a line for each worker who is free, with their crew of that date.
pub fn text(plan: Plan, shift: Size, day: Day) -> Text {
  ahead = Plan { ..plan, period: Period { first: day, last: day + days_ahead } }
  baseline = baselines.build(ahead)
  free = plan.workers.filter(worker => is_free(ahead, baseline, worker, shift, day))
  if free.is_empty() { return "Nobody is free.\n" }
  free.map(worker => "{worker.name}, crew {plan.crews[worker.crew_on(day)]}\n").join("")
}

// Tries the cover line, and compares their shifts in the period with those that they have now.
fn is_free(plan: Plan, baseline: Baseline, worker: Worker, shift: Size, day: Day) -> Bool {
  proved require every crew in baseline.crews { crew.is_for_crew }

  if worker.covers.has(day) { return false }
  now = attendance.of(plan, baseline.crews, baseline.seatings, worker).schedule
  if now.on(day) is :work(_) { return false }

  var asked = copy worker
  asked.covers[day] = shift
  then = attendance.of(plan, baseline.crews, baseline.seatings, asked)
  then.outcomes[day] is :accepted
    and now.duties_in(plan.period).all(duty => then.schedule.on(duty.day) == :work(duty))
}
