// One worker's dates, with their leave, sickness and cover. This only reads the rota, so those
// lines can't change a crew's record or anybody else's.
import ./limits { Breach, Day, Duty }
import ./plans { Plan, Worker }
import ./rotas { Rota }
import ./schedules { Entry, Schedule }

// What came of a cover line. The last four are refusals, in the order in which they're tried.
pub type Outcome = accepted | canceled | no_such_shift | absent | already_on_it | breaks(Breach)

pub data Attendance { schedule: Schedule, outcomes: Map<Day, Outcome> = Map() }

pub fn of(plan: Plan, rota: Rota, worker: Worker) -> Attendance {
  var schedule = Schedule(plan.limits, is_for_crew: false), outcomes = Map<Day, Outcome>()
  for day in plan.changeovers[0].day..plan.period.last + 1 {
    of_crew = rota.crews[worker.crew_on(day)].on(day)
    away = worker.away_on(day)
    if worker.covers.get(day) is some(shift) {
      wanted = rota.cover_duty(plan, shift, day)
      outcome = try_cover(edit schedule, plan, wanted, of_crew, is_away: away is not none)
      outcomes[day] = outcome
      if outcome is :accepted | :canceled { continue }
    }

    schedule.follow(of_crew, day, away)
  }

  Attendance { schedule, outcomes }
}

// Fills in the date with the shift `wanted`, unless that's refused.
fn try_cover(
  edit schedule: Schedule,
  plan: Plan,
  wanted: Duty?,
  of_crew: Entry,
  is_away: Bool,
) -> Outcome {
  duty = wanted else return :no_such_shift
  if is_away { return :absent }
  if of_crew is :work(own) and own.shift == duty.shift { return :already_on_it }

  canceled_at = plan.canceled_at(duty)
  if schedule.cover(duty, canceled_at, of_crew) is some(breach) { return :breaks(breach) }
  if canceled_at is none { :accepted } else { :canceled }
}
