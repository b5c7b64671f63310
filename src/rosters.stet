// The roster is who really works each shift: the baseline, with each worker's leave, sickness,
// cover and overtime. It also says which shifts are short. All the files are written from it.
part roster_rules

import ./attendance { Outcome, attends }
import ./baselines { Baseline }
import ./blame { Blame }
import ./gaps { Gap, is_accounted_for }
import ./limits { Day }
import ./plans { Plan, Worker }
import ./schedules { Schedule }
import ./seating { Seating }

// The schedules go back to the first changeover, and are in the order of the plan's lists. The gaps
// are only those in the plan's period.
pub data Roster {
  crews: List<Schedule>,
  workers: List<Schedule>,
  seatings: List<Seating>,
  outcomes: List<Map<Day, Outcome>>,  // of each worker's cover lines
  gaps: List<Gap>,
}

pub fn build(plan: Plan) -> Roster {
  // The crews' entries and records are the baseline's.
  claim identical(result.crews, baselines.build(plan).crews)
  claim result.seatings == baselines.build(plan).seatings

  claim all_attend(plan, result.crews, result.workers, result.outcomes)
  claim every due in baselines.build(plan).due {
    is_accounted_for(due, result.workers, result.gaps)
  }

  // Nobody is told to come in while they're away, or while the factory is shut.
  claim every index, schedule in result.workers {
    every duty in schedule.diary.duties {
      not plan.workers[index].is_away_on(duty.day) and not plan.is_canceled(duty)
    }
  }

  // Nobody stays on for longer than their own overtime line asks, or without one.
  claim every index, schedule in result.workers {
    every duty in schedule.diary.duties {
      duty.overtime <= (plan.workers[index].overtime.get(duty.day) else 0)
    }
  }

  // A worker with no lines of their own keeps the schedule that they have in the baseline.
  Baseline { crews, workers: usual, seatings, due } = baselines.build(plan)
  spec before = usual
  var workers = usual, outcomes = List.filled(plan.workers.size, Map<Day, Outcome>())
  for index, worker in plan.workers {
    invariant workers.size == plan.workers.size and outcomes.size == workers.size
    invariant every done in 0..index {
      has_right_dates(plan, crews, plan.workers[done], workers[done], outcomes[done])
    }

    invariant every later in index..workers.size {
      identical(workers[later], before[later]) and outcomes[later].is_empty()
    }

    if worker.away.is_empty() and worker.covers.is_empty() and worker.overtime.is_empty() {
      continue
    }

    own = attendance.of(plan, crews, seatings, worker)
    workers[index] = own.schedule
    outcomes[index] = own.outcomes
  }

  // Each shift in a diary is its date's entry, so `attends` gives its overtime.
  prove every index, schedule in workers {
    every duty in schedule.diary.duties {
      plan.has_overtime(duty, plan.workers[index].overtime.get(duty.day) else 0)
    }
  } by {
    prove schedule.entry(duty.day) == :work(duty) and plan.is_planned(duty.day)
  }

  blamed = Blame(plan, crews, seatings, workers, outcomes)
  short = gaps.find(plan, due, workers, blamed)
  Roster { crews, workers, seatings, outcomes, gaps: short }
}
