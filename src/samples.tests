// Plans and helpers that several modules' tests share.
import time
import ./limits { Duty, Minute }
import ./plan_reader
import ./plans { Plan }
import ./schedules { Schedule }

// A factory with no dates. March 1, 2027 is a Monday, and its clocks go forward on March 28.
pub const factory = """
  zone Europe/Berlin
  limit rest 11h
  limit shifts 5
  shift E 06:00-14:00 Early
  shift L 14:00-22:00 Late
  night N 22:00-06:00 Night
  pattern two
  row E E E E E - -
  row L L L L L - -
  pattern three
  row E E E E E - -
  row N N N N N - -
  row L L L L L - -
  pattern earlies
  row E E E E E - -
  pattern weekend-nights
  row - - N N N N N
  crew A: Ann, Al
  crew B: Bo, Bea
  crew C: Cy
  """

pub fn factory_with(lines: [Str]) -> Plan { plan_reader.read_plan("{factory}\n{lines.join("\n")}") }

pub fn is_shut_during(plan: Plan, duty: Duty) -> Bool {
  plan.shutdowns.any(shutdown => max(shutdown.start, duty.start) < min(shutdown.end, duty.end))
}

// Leaves out the shutdowns that start after `now`.
pub fn as_known_at(plan: Plan, now: Minute) -> Plan {
  Plan { ..plan, shutdowns: plan.shutdowns.filter(shutdown => shutdown.start <= now) }
}

// Shows each date of the period as a shift's code, b for bridging, x for a shutdown or - for off.
pub fn strip(plan: Plan, schedule: Schedule) -> Text {
  var codes = ""
  for day in plan.period.first..=plan.period.last {
    codes.add(match schedule.on(day) {
      :work(duty) => plan.shifts[duty.shift].code
      :absent(:bridging(_)) => "b"
      :absent(:shut_down) => "x"
      :off => "-"
    })
  }

  codes
}

// Returns the text in each of the cells of a line of HTML.
pub fn cell_texts(line: Str) -> List<Text> {
  var cells = List<Text>()
  for piece in line.split('<') {
    (tag, some(text)) = piece.cut('>') else continue
    if tag.starts_with("td") or tag.starts_with("th ") { cells.push("") }
    if not cells.is_empty() { cells[cells.size - 1].add(text) }
  }

  cells
}

// Returns the rows of a wall chart below its heading.
pub fn chart_rows(chart: Str) -> List<List<Text>> {
  chart.lines().filter(line => line.starts_with("<tr")).map(cell_texts)
}

// The rest makes random plans. They're crowded into four weeks around a clock change.

pub type Offset = Int where 0 <= it < 28
type CrewIndex = Int where 0 <= it < 3

table Crews | names: Str {
  a         | "A"
  cb        | "C B"
  ab        | "A B"
  abc       | "A B C"
  bac       | "B A C"
}

table Cycle | label: Str {
  three     | "three"
  quick     | "quick"
  twelves   | "twelves"
  watches   | "watches"
}

// The hours of its date that a shutdown takes. A watch is over by dawn, and a night isn't.
table Closure    | start: Str | end: Str {
  all_day        | "00:00"    | ""
  midnight       | "00:00"    | "00:30"
  small_hours    | "00:30"    | "01:00"
  dawn           | "04:00"    | "05:00"
  from_afternoon | "15:00"    | ""
}

type Person = ann | al | bo | bea | cy

// Transfers are hardest on the date of a changeover, so one event can have both.
pub data Event {
  at: Offset,
  changeover: (Cycle, Crews)?,
  transfers: List<(Person, CrewIndex)>,
  shutdown: Closure?,
}

pub data Story { is_autumn: Bool, is_strict: Bool, first: Cycle, events: List<Event> }

pub fn Story.plan(self, last: Offset = 27) -> Plan {
  start = time.Date.parse(if @is_autumn { "2027-10-18" } else { "2027-03-18" })
    else panic("that's a date")
  dates = start.through(start.plus_days(27) else panic("that's a date"))
  var lines: List<Text> = [
    "period {start} to {dates[last]}",
    "shift D 07:00-19:00 Long day\nnight M 19:00-07:00 Long night",
    "pattern quick\nrow E E L L\nrow N - - -\nrow L L - -",
    "pattern twelves\nrow D D D - -\nrow M M M - -\nrow - D D - -",
    "shift K 01:00-04:00 Kiln watch",
    "pattern watches\nrow K K K K K - -\nrow N N N N - - -\nrow - K K K K K -",
    "changeover {start} {@first.label} A B C",
  ]
  if @is_strict {
    lines.push("limit nights 5\nlimit rest-after-nights 48h\nlimit day-off 35h")
  }

  // A plan may have only one changeover on a date, and one transfer for each worker.
  var dated = Map<Text, Text>()
  for event in @events {
    date = dates[event.at]
    if event.shutdown is some(closure) {
      lines.push("shutdown {date} {closure.start} to {date} {closure.end} Repairs")
    }

    if event.changeover is some((cycle, crews)) and date != start {
      dated["changeover {date}"] = "{cycle.label} {crews.names}"
    }

    for (person, crew) in event.transfers {
      dated["transfer {date} {person.name}"] = "to {"ABC"[crew..crew + 1]}"
    }
  }

  for heading, rest in dated { lines.push("{heading} {rest}") }
  plan_reader.read_plan("{factory}\n{lines.join("\n")}")
}
