// What the supervisors describe. Its parts refer to each other by index.
import zone { Zone }
import ./dates
import ./limits { Day, Duty, Limits, Minute, Overtime }
import ./patterns { Pattern, Shift }

// The dates from `first` to `last`, including both.
pub data Period { first: Day, last: Day } where first <= last

pub fn Period.has(self, day: Day) -> Bool { @first <= day <= @last }

pub fn Period.days(self) -> List<Day> { List.filled_by(@last - @first + 1, days => @first + days) }

// Splits the period at the start of each month.
pub fn Period.months(self) -> List<Period> {
  months = dates.date_of(@first).year_month().through(dates.date_of(@last).year_month())
  months.map(month => Period {
    first: max(month.first_day().day_number(), @first),
    last: min(month.last_day().day_number(), @last),
  })
}

// From `day` on, `crews` work `pattern`, and every other crew is stood down.
pub data Changeover { day: Day, pattern: Size, crews: List<Size> }

pub data Transfer { day: Day, crew: Size }

pub type AwayKind = leave | sickness

pub data Away { kind: AwayKind, span: Period }

pub data Worker {
  name: Text,
  file_stem: Text,  // no two workers have the same one
  first_crew: Size,
  transfers: List<Transfer> = [],
  away: List<Away> = [],           // in any order, and the spans may overlap
  covers: Map<Day, Size> = Map(),  // the shift that each of their cover lines asks for
  overtime: Map<Day, Overtime> = Map(),
} where every i in 1..transfers.size { transfers[i - 1].day < transfers[i].day }

pub fn Worker.crew_on(self, day: Day) -> Size {
  // A transfer holds from its date until the next one's.
  claim if every transfer in @transfers { day < transfer.day } { result == @first_crew }
  claim every transfer in @transfers {
    if transfer.day <= day and not (any later in @transfers { transfer.day < later.day <= day }) {
      result == transfer.crew
    }
  }

  @transfers.last_where(transfer => transfer.day <= day)?.crew else @first_crew
}

pub fn Worker.away_on(self, day: Day) -> AwayKind? {
  claim (result is not none) == @is_away_on(day)

  // Sickness beats leave.
  claim (result == :sickness) == any away in @away {
    away.kind is :sickness and away.span.first <= day <= away.span.last
  }

  if @away.any(away => away.kind is :sickness and away.span.has(day)) { return :sickness }
  if @away.any(away => away.span.has(day)) { :leave } else { none }
}

pub spec fn Worker.is_away_on(self, day: Day) -> Bool {
  any away in @away { away.span.first <= day <= away.span.last }
}

// A shutdown is work that's called off beforehand. At a breakdown, people are sent home.
pub type StoppageKind = shutdown | breakdown

pub data Stoppage { kind: StoppageKind, start: Minute, end: Minute, reason: Text } where start < end

pub data Plan {
  title: Text,
  clocks: Zone,
  period: Period,  // the dates to write out
  limits: Limits,
  shifts: List<Shift>,
  patterns: List<Pattern>,
  crews: List<Text>,
  workers: List<Worker>,
  changeovers: List<Changeover>,  // the first isn't after the period starts
  stoppages: List<Stoppage>,
} where every i in 1..changeovers.size { changeovers[i - 1].day < changeovers[i].day }

// Whether `day` is from the first changeover to the end of the period.
pub spec fn Plan.is_planned(self, day: Day) -> Bool {
  @changeovers.first() is some(first) and first.day <= day <= @period.last
}

// Returns the part of the shift `whole` that comes before any breakdown that starts during it.
pub fn Plan.cut_short(self, whole: Duty) -> Duty {
  // Only its end moves, and only to the start of a breakdown. That leaves it no overtime.
  claim result == whole
    or (result == Duty { ..whole, end: result.end, uncut_end: whole.end, overtime: 0 }
      and result.end < whole.end
      and @has_breakdown_at(result.end))

  // Nobody works on through a breakdown, and one that comes partway through cancels nothing.
  claim every minute: Minute {
    if result.start < minute < result.end { not @has_breakdown_at(minute) }
  }

  claim @is_canceled(result) == @is_called_off(result)

  cuts = @stoppages.filter_map(stoppage => {
    is_during = whole.start < stoppage.start < whole.end
    if stoppage.kind is :breakdown and is_during { stoppage.start } else { none }
  })

  end = cuts.min() else return whole
  Duty { ..whole, end, uncut_end: whole.end, overtime: 0 }
}

spec fn Plan.has_breakdown_at(self, minute: Minute) -> Bool {
  any stoppage in @stoppages { stoppage.kind is :breakdown and stoppage.start == minute }
}

// Once a shift has been cut short, a stoppage of either kind cancels it by overlapping what's left.
// Returns the start of the first that does. Nothing that's decided before then may depend on it, as
// hindsight.stet explains.
pub fn Plan.canceled_at(self, duty: Duty) -> Minute? {
  claim (result is not none) == @is_canceled(duty)
  claim if result is some(at) { @is_canceled_at(duty, at) }

  @stoppages
    .filter_map(stoppage => {
      if duty.start < stoppage.end and stoppage.start < duty.end { stoppage.start } else { none }
    })
    .min()
}

// Returns `duty` with the overtime that's asked for, up to the first stoppage. So a shift that's
// cut short or canceled gets none.
pub fn Plan.stay_on(self, duty: Duty, asked: Overtime) -> Duty {
  require duty.overtime_asked == 0

  claim result.without_overtime() == duty and @has_overtime(result, asked)

  // Staying on neither cancels the shift nor saves it.
  claim @is_canceled(result) == @is_canceled(duty)

  // A stoppage that would cancel so long a shift only ends the overtime.
  whole = Duty { ..duty, end: duty.end + asked }
  end = max(@canceled_at(whole) else whole.end, duty.end)
  Duty { ..duty, end, overtime: u16(end - duty.end), overtime_asked: asked }
}

// Whether `duty` has all the overtime that's asked for, or as much as comes before work stops.
pub spec fn Plan.has_overtime(self, duty: Duty, asked: Int) -> Bool {
  duty.overtime_asked == asked
    and (duty.overtime == 0 or not @is_canceled(duty))
    and (duty.overtime == asked
      or any stoppage in @stoppages { stoppage.start <= duty.end and duty.start < stoppage.end })
}

// Whether a stoppage of either kind overlaps `duty`.
pub spec fn Plan.is_canceled(self, duty: Duty) -> Bool {
  any stoppage in @stoppages { overlaps(stoppage, duty) }
}

// Whether nobody comes in for `duty`. A breakdown can't call off a shift that has begun. This is
// README.md's rule, and `cut_short` is proved to make `is_canceled` agree with it.
pub spec fn Plan.is_called_off(self, duty: Duty) -> Bool {
  any stoppage in @stoppages {
    match stoppage.kind {
      :shutdown => overlaps(stoppage, duty)
      :breakdown => stoppage.start <= duty.start < stoppage.end
    }
  }
}

pub spec fn Plan.is_canceled_at(self, duty: Duty, at: Minute) -> Bool {
  (any stoppage in @stoppages { overlaps(stoppage, duty) and stoppage.start == at })
    and every stoppage in @stoppages {
      if overlaps(stoppage, duty) { at <= stoppage.start }
    }
}

spec fn overlaps(stoppage: Stoppage, duty: Duty) -> Bool {
  max(stoppage.start, duty.start) < min(stoppage.end, duty.end)
}

// Returns the workers that each crew has on `day`.
pub fn Plan.members_on(self, day: Day) -> List<List<Size>> {
  claim result.size == @crews.size
  claim every crew, members in result { @are_members(members, crew, day) }
  claim every worker in @workers { worker.crew_on(day) < @crews.size }

  var members = List.filled(@crews.size, List<Size>())
  for index, worker in @workers { members[worker.crew_on(day)].push(index) }
  members
}

pub spec fn Plan.are_members(self, members: [Size], crew: Int, day: Day) -> Bool {
  (every index in members {
    index < @workers.size and @workers[index].crew_on(day) == crew
  })
    and every index, worker in @workers {
      if worker.crew_on(day) == crew { members.has(index) }
    }
}
