// Plans and helpers that several modules' tests share.
import ./diary { Diary }
import ./limits { Breach, Day, Duty, Limits, Minute }
import ./patterns { Pattern, Place }
import ./plan_reader
import ./plans { Plan }
import ./rosters
import ./schedules { Schedule }
import ./seating { Seating }

// A factory with no dates. March 1, 2027 is a Monday, and its clocks go forward on March 28.
pub const factory = """
  zone Europe/Berlin
  limit rest 11h
  limit shifts 5
  shift E 06:00-14:00 Early
  shift L 14:00-22:00 Late
  night N 22:00-06:00 Night
  pattern two
  row E E E E E - -
  row L L L L L - -
  pattern three
  row E E E E E - -
  row N N N N N - -
  row L L L L L - -
  pattern earlies
  row E E E E E - -
  pattern weekend-nights
  row - - N N N N N
  crew A: Ann, Al
  crew B: Bo, Bea
  crew C: Cy
  """

pub fn factory_with(lines: [Str]) -> Plan { plan_reader.read_plan("{factory}\n{lines.join("\n")}") }

// Three days for both of Ann's calendars: one of leave, one of sickness and one of cover.
pub fn ann_away_and_covering() -> Plan {
  factory_with([
    "period 2027-03-01 to 2027-03-03",
    "changeover 2027-03-01 two A B",
    "leave 2027-03-01 to 2027-03-02 Ann",
    "sick 2027-03-02 Ann",
    "cover 2027-03-03 L Ann",
  ])
}

// Three more: she works overtime, is stopped from working it, and works it after cover.
pub fn ann_staying_on() -> Plan {
  factory_with([
    "period 2027-03-01 to 2027-03-03",
    "changeover 2027-03-01 two A B",
    "overtime 2027-03-01 1h30m Ann",
    "overtime 2027-03-02 1h Ann",
    "shutdown 2027-03-02 14:00",
    "cover 2027-03-03 L Ann",
    "overtime 2027-03-03 3h Ann",
  ])
}

// Returns what the breakdowns leave of a shift, or none if it's canceled, in the README's words.
pub fn what_is_left(plan: Plan, due: Duty) -> Duty? {
  var left = due
  for breakdown in plan.stoppages.filter(stoppage => stoppage.kind is :breakdown) {
    if breakdown.start <= due.start < breakdown.end { return none }
    if due.start < breakdown.start < left.end {
      left = Duty { ..due, end: breakdown.start, uncut_end: due.end }
    }
  }

  shutdowns = plan.stoppages.filter(stoppage => stoppage.kind is :shutdown)
  if shutdowns.any(shutdown => max(shutdown.start, left.start) < min(shutdown.end, left.end)) {
    return none
  }

  left
}

// Has the worker stay on after `duty` a minute at a time, until they're done or work has stopped.
pub fn stayed_on(plan: Plan, worker: plans.Worker, duty: Duty) -> Duty {
  asked = worker.overtime.get(duty.day) else return duty
  var longer = Duty { ..duty, overtime_asked: asked }
  while longer.overtime < asked and not plan.stoppages.any(each => each.start == longer.end) {
    longer = Duty { ..longer, end: longer.end + 1, overtime: longer.overtime + 1 }
  }

  longer
}

// Adds `duty` if the limits allow it. Otherwise returns the limit that's in the way.
pub fn offer(edit diary: Diary, duty: Duty) -> Breach? {
  breach = diary.breach(duty)
  if breach is none { diary.add(duty) }
  breach
}

// The limits once more, in the words of the README.
pub fn is_allowed(agreed: Limits, duties: [Duty]) -> Bool {
  var run = List<Duty>()
  for duty in duties {
    if run.last() is some(last) {
      rest = duty.start - last.end
      if rest < agreed.rest { return false }
      if last.is_night and not duty.is_night and rest < agreed.rest_after_nights { return false }
      if duty.day - last.day >= 2 and rest >= agreed.day_off { run.clear() }
    }

    run.push(duty)
    if run.size > agreed.shifts { return false }
    if agreed.nights is some(most) and run.count(each => each.is_night) > most { return false }
  }

  true
}

// Returns the dates that a roster covers, which begin before the period if the plan has a history.
pub fn all_days(plan: Plan) -> List<Day> {
  plans.Period { first: plan.changeovers[0].day, last: plan.period.last }.days()
}

// Returns the shifts of a crew that goes along its row from `start`, and then on to the next.
pub fn walk(pattern: Pattern, start: Place, days: Size) -> List<Size?> {
  rows = pattern.cycle.chunks(pattern.width).list()
  var row = start.row, column = start.column, shifts = List<Size?>()
  while shifts.size < days {
    shifts.push(rows[row][column])
    column += 1
    if column == pattern.width {
      column = 0
      row = if row + 1 == rows.size { 0 } else { row + 1 }
    }
  }

  shifts
}

// Returns every way to give each of the crews its own row.
pub fn ways_to_seat(crews: Size, rows: Size) -> List<List<Size>> {
  var ways: List<List<Size>> = [[]]
  for _ in 0..crews {
    var longer = List<List<Size>>()
    for way in ways {
      for row in 0..rows {
        if not way.has(row) { longer.push(way + [row]) }
      }
    }

    ways = longer
  }

  ways
}

// Leaves out the stoppages that start after `now`.
pub fn as_known_at(plan: Plan, now: Minute) -> Plan {
  Plan { ..plan, stoppages: plan.stoppages.filter(stoppage => stoppage.start <= now) }
}

// Leaves out all leave, sickness, cover and overtime.
pub fn without_own_lines(plan: Plan) -> Plan {
  Plan {
    ..plan,
    workers: plan.workers.map(worker => plans.Worker {
      ..worker,
      away: [],
      covers: Map(),
      overtime: Map(),
    }),
  }
}

// Returns each row's crew, and its shift on `day` as it would be with no stoppage.
pub fn rows_on(plan: Plan, seatings: [Seating], day: Day) -> List<(Size?, Duty)> {
  seats = seatings.last_where(each => each.changeover.day <= day) else return []
  days = day - seats.changeover.day
  pattern = plan.patterns[seats.changeover.pattern]
  var rows = List<(Size?, Duty)>()
  for row, seated in seats.crews_by_row {
    shift = walk(pattern, Place { row, column: seats.column }, days + 1)[days] else continue
    rows.push((seated, patterns.duty_on(plan.shifts, shift, plan.clocks, day) else continue))
  }

  rows
}

// Shows each date of the period as a shift's code, b for bridging, x for canceled, l for leave, s
// for sickness or - for off. Cover has a + before its code, and overtime a » after it.
pub fn strip(plan: Plan, schedule: Schedule) -> Text {
  var codes = ""
  for day in plan.period.first..=plan.period.last {
    codes.add(match schedule.on(day) {
      :work(duty) => {
        after = if duty.overtime > 0 { "»" } else { "" }
        "{if duty.is_cover { "+" } else { "" }}{plan.shifts[duty.shift].code}{after}"
      }
      :absent(:bridging(_)) => "b"
      :absent(:canceled(_)) => "x"
      :absent(:away(:leave, _)) => "l"
      :absent(:away(:sickness, _)) => "s"
      :off => "-"
    })
  }

  codes
}

pub fn crew_strips(plan: Plan) -> List<Text> {
  rosters.build(plan).crews.map(each => strip(plan, each))
}

// Returns the text in each of the cells of a line of HTML.
pub fn cell_texts(line: Str) -> List<Text> {
  var cells = List<Text>()
  for piece in line.split('<') {
    (tag, some(text)) = piece.cut('>') else continue
    if tag.starts_with("td") or tag.starts_with("th ") { cells.push("") }
    if not cells.is_empty() { cells[cells.size - 1].add(text) }
  }

  cells
}

// Returns the rows of a wall chart below its heading.
pub fn chart_rows(chart: Str) -> List<List<Text>> {
  chart.lines().filter(line => line.starts_with("<tr")).map(cell_texts)
}
