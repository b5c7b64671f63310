// What a roster has to say, given its plan and its baseline. None of this runs. rosters.stet is
// proved to meet it.
part of rosters

spec fn all_attend(
  plan: Plan,
  crews: [Schedule],
  workers: [Schedule],
  outcomes: [Map<Day, Outcome>],
) -> Bool {
  workers.size == plan.workers.size
    and outcomes.size == workers.size
    and every index, worker in plan.workers {
      has_right_dates(plan, crews, worker, workers[index], outcomes[index])
    }
}

// The worker's diary is held to the plan's own limits, and has nothing but their cover and their
// crew's shifts.
spec fn has_right_dates(
  plan: Plan,
  crews: [Schedule],
  worker: Worker,
  own: Schedule,
  outcomes: Map<Day, Outcome>,
) -> Bool {
  own.diary.limits == plan.limits and not own.is_for_crew and every day: Day {
    if plan.is_planned(day) {
      attends(plan, crews, worker, day, own.entry(day), outcomes.get(day))
    } else {
      own.entry(day) is :off
    }
  }
}
