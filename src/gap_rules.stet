// What the list of gaps has to say, given the shifts that are due and the workers' schedules. None
// of this runs. gaps.stet is proved to meet it.
part of gaps

pub spec fn is_accounted_for(due: Due, workers: [Schedule], gaps: [Gap]) -> Bool {
  is_fully_staffed(due, workers) or any gap in gaps { describes(gap, due, workers) }
}

// Whether the shift has at least as many stand-ins as open places.
spec fn is_fully_staffed(due: Due, workers: [Schedule]) -> Bool {
  opaque
  missing = due.members.filter(member => misses(workers, member, due.duty))
  places = if due.members.is_empty() { 1 } else { missing.size }
  places <= workers.count(own => stands_in(own, due.duty.day, due.duty.shift))
}

// A gap names only members who miss the shift, and all of them but any who stand in on it.
spec fn describes(gap: Gap, due: Due, workers: [Schedule]) -> Bool {
  gap.duty == due.duty
    and gap.crew == due.crew
    and (every index in gap.missing { due.members.has(index) and misses(workers, index, due.duty) })
    and every member in due.members {
      if misses(workers, member, due.duty) {
        gap.missing.has(member) or stands_in(workers[member], due.duty.day, due.duty.shift)
      }
    }
}

spec fn misses(workers: [Schedule], index: Size, duty: Duty) -> Bool {
  index < workers.size and workers[index].entry(duty.day).without_overtime() != :work(duty)
}

spec fn stands_in(own: Schedule, day: Day, shift: Size) -> Bool {
  own.entry(day) is :work(duty) and duty.is_cover and duty.shift == shift
}

// The rest is only for the proof.

spec fn are_real(found: StandIns, workers: [Schedule]) -> Bool {
  every dated, listed in found { are_stand_ins(listed, workers, dated) }
}

spec fn are_stand_ins(listed: [Size], workers: [Schedule], dated: DatedShift) -> Bool {
  DatedShift { day, shift } = dated
  listed.size <= workers.count(own => stands_in(own, day, shift)) and every index in listed {
    index < workers.size and stands_in(workers[index], day, shift)
  }
}

// Whether each member who has no absence or cover line on its date works the shift.
spec fn is_missed_only_for_a_reason(plan: Plan, due: Due, workers: [Schedule]) -> Bool {
  every member in due.members {
    member < min(workers.size, plan.workers.size)
      and (workers[member].entry(due.duty.day) is :absent(_)
        or plan.workers[member].covers.has(due.duty.day)
        or workers[member].entry(due.duty.day).without_overtime() == :work(due.duty))
  }
}
