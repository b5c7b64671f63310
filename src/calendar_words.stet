// The words that a worker's printed calendar and their calendar file have in common.
import ./limits { Duty }
import ./plans { Plan, Worker }
import ./schedules { Absence }

// Returns what's said beside a shift, such as "crew A".
pub fn role(plan: Plan, worker: Worker, duty: Duty) -> Text {
  if duty.is_cover { "cover" } else { "crew {plan.crews[worker.crew_on(duty.day)]}" }
}

// Returns what's added to the words about a shift.
pub fn remark(duty: Duty) -> Str {
  if duty.overtime > 0 { " with overtime" } else { "" }
}

pub table day_name(absence: Absence) -> Str {
  :bridging(_)        => "Bridging day off"
  :canceled(_)        => "Shutdown"
  :away(:leave, _)    => "Leave day"
  :away(:sickness, _) => "Sick day"
}
