// One worker's dates, with their leave and sickness. This only reads the rota, so those lines can't
// change a crew's record or anybody else's.
import ./plans { Plan, Worker }
import ./rotas { Rota }
import ./schedules { Schedule }

pub fn of(plan: Plan, rota: Rota, worker: Worker) -> Schedule {
  var schedule = Schedule(plan.limits, is_for_crew: false)
  for day in plan.changeovers[0].day..plan.period.last + 1 {
    schedule.follow(rota.crews[worker.crew_on(day)].on(day), day, worker.away_on(day))
  }

  schedule
}
