// Random plans. Each has a period of four weeks, with up to eight weeks of history before it.
import ./dates { date_of }
import ./limits { Day, Limits }
import ./patterns { Pattern, Shift }
import ./plan_reader
import ./plans { AwayKind, Plan }

// Days from the start of the period.
pub type Offset = Int where 0 <= it < 28
pub type EventOffset = Int where -10 <= it < 28

type History = Int where 0 <= it <= 56
type CrewIndex = Int where 0 <= it < 5
type Turn = Int where 0 <= it < 7
type FewDays = Int where 0 <= it < 4
type Stay = Int where 1 <= it <= 480

// Each period crosses the end of a month, and all but the last have a clock change.
table Setting   | zone: Str             | start: Str {
  spring        | "Europe/Berlin"       | "2027-03-18"
  autumn        | "Europe/Berlin"       | "2027-10-18"
  leap_day      | "America/New_York"    | "2028-02-26"
  half_an_hour  | "Australia/Lord_Howe" | "2027-09-28"
  no_midnight   | "America/Santiago"    | "2027-08-29"
  two_midnights | "America/Havana"      | "2027-10-29"
  odd_offset    | "Pacific/Chatham"     | "2027-03-30"
  new_year      | "Asia/Kathmandu"      | "2027-12-20"
}

// The times are in hours.
table Agreement | rest: Size | shifts: Size | nights: Size? | after_nights: Size | day_off: Size {
  usual         | 11         | 5            | none          | 0                  | 0
  strict        | 11         | 5            | 5             | 48                 | 35
  few_nights    | 11         | 6            | 3             | 0                  | 0
  short_turns   | 8          | 7            | 2             | 24                 | 32
  long_rest     | 16         | 4            | none          | 0                  | 48
  short_runs    | 12         | 3            | 4             | 56                 | 0
}

fn Agreement.limits(self) -> Limits {
  Limits {
    rest: @rest * 60,
    shifts: @shifts,
    nights: @nights,
    rest_after_nights: @after_nights * 60,
    day_off: @day_off * 60,
  }
}

// The clocks may skip a check, and a watch fits inside a night.
const shifts_and_crews = """
  shift E 06:00-14:00 Early
  shift L 14:00-22:00 Late
  night N 22:00-06:00 Night
  shift D 07:00-19:00 Long day
  night M 19:00-07:00 Long night
  shift K 01:00-04:00 Kiln watch
  shift S 17:40-00:00 Short
  night C 02:00-02:50 Check
  crew A: Ann, Al
  crew B: Bo, Bea
  crew C: Cy
  crew D: Di, Dan, Dot
  crew E:
  """

type Person = ann | al | bo | bea | cy | di | dan | dot

table Cycle | rows: Str {
  three     | "EEEEE-- NNNNN-- LLLLL--"
  quick     | "EELL N--- LL--"
  twelves   | "DDD-- MMM-- -DD--"
  watches   | "KKKKK-- NNNN--- -KKKKK-"
  single    | "EESSN---"
  checks    | "CC-KKCC -NNN---"
  fortnight | "EEEEE--NNN--SS -LLLLL---EEEE-"
  pitman    | "DD--DDD--DD--- --MM---MM--MMM MM--MMM--MM--- --DD---DD--DDD"
  blocks    | "EEEEE--EEEEE--EEEEE-- NNNN---NNNN---LLLLL--"
  five      | "EELLNN- --EELLN N---EEL LNN---E ELLNN--"
}

// Crews that the pattern has no row for are left out.
table Crews | names: Str {
  a         | "A"
  cb        | "CB"
  ab        | "AB"
  abc       | "ABCDE"
  bac       | "BACD"
  dea       | "DEACB"
}

// The hours of its date that a stoppage takes. A watch is over by dawn, and a night isn't.
table Closure    | start: Str | end: Str {
  all_day        | "00:00"    | ""
  midnight       | "00:00"    | "00:30"
  small_hours    | "00:30"    | "01:00"
  mid_watch      | "03:00"    | "03:30"
  dawn           | "04:00"    | "05:00"
  from_afternoon | "15:00"    | ""
}

// Transfers are hardest on the date of a changeover, so one event can have both. A turn moves all
// of a pattern's shifts that many days earlier. Time away lasts a few days more, and cover is a
// few days later, for one of the shifts that the pattern has on some date. Overtime starts from
// the eve, so that it runs into the event. Those who transfer or cover may stay on that eve too.
pub data Event {
  at: EventOffset,
  changeover: (Cycle, Turn, Crews)?,
  transfers: List<(Person, CrewIndex)>,
  shutdown: Closure?,
  breakdown: Closure?,
  away: List<(Person, AwayKind, FewDays)>,
  covers: List<(Person, FewDays, u8)>,
  overtime: List<(Person, FewDays, Stay)>,
  stay_on_eve: Stay?,
}

pub data Story {
  setting: Setting,
  agreement: Agreement,
  history: History,  // how long before the period the first changeover is
  first: Cycle,
  events: List<Event>,
}

pub fn Story.plan(self, last: Offset = 27) -> Plan {
  start = dates.parse_day(@setting.start) else panic("that's a date")

  // The real limits come later, once the patterns can be fitted to them.
  var lines: List<Text> = [
    "zone {@setting.zone}",
    "period {date_of(start)} to {date_of(start + last)}",
    "limit rest 0m\nlimit shifts 99",
    shifts_and_crews,
  ]

  // A plan may have only one changeover on a date, and one line of each other kind for a worker.
  var changeovers = Map<Day, (Cycle, Turn, Crews)>(), transfers = Map<Text, Text>()
  var covers = Map<(Day, Person), u8>(), overtime = Map<(Day, Person), Stay>()
  changeovers[start - @history] = (@first, 0, :abc)
  for event in @events {
    date = date_of(start + event.at)
    if event.changeover is some(changeover) and event.at > -@history {
      changeovers[start + event.at] = changeover
    }

    for (person, crew) in event.transfers {
      transfers["{date} {person.name}"] = "{"ABCDE"[crew..crew + 1]}"
    }

    for (person, kind, days) in event.away {
      keyword = if kind is :leave { "leave" } else { "sick" }
      lines.push("{keyword} {date} to {date_of(start + event.at + days)} {person.name}")
    }

    for (person, days, choice) in event.covers {
      covers[(start + event.at + days, person)] = choice
    }

    for (person, days, stay) in event.overtime {
      overtime[(start + event.at + days - 1, person)] = stay
    }

    if event.stay_on_eve is some(stay) {
      for (person, _) in event.transfers { overtime[(start + event.at - 1, person)] = stay }
      for (person, days, _) in event.covers {
        overtime[(start + event.at + days - 1, person)] = stay
      }
    }

    // Santiago skips its first hour, and a stoppage that takes no time is refused.
    for (keyword, wanted) in [("shutdown", event.shutdown), ("breakdown", event.breakdown)] {
      closure = wanted else continue
      skips_it = @setting is :no_midnight and "{date}" == "2027-09-05"
      end = if skips_it and closure is :midnight | :small_hours { "01:30" } else { closure.end }
      lines.push("{keyword} {date} {closure.start} to {date} {end} Repairs")
    }
  }

  for who, crew in transfers { lines.push("transfer {who} to {crew}") }
  for (day, person), choice in covers {
    since = changeovers.keys().filter(each => each <= day).max() else start - @history
    kinds = Set.of(changeovers[since].0.rows.char_list().filter(c => c is 'A'..='Z')).keys()
    lines.push("cover {date_of(day)} {kinds[Int(choice) % kinds.size]} {person.name}")
  }

  for (day, person), stay in overtime {
    lines.push("overtime {date_of(day)} {stay}m {person.name}")
  }

  for day, (cycle, turn, crews) in changeovers {
    rows = cycle.turned(turn)
    lines.push("pattern p{day}")
    for row in rows { lines.push("row {spaced(row)}") }
    lines.push("changeover {date_of(day)} p{day} {spaced(crews.names.first_bytes(rows.size))}")
  }

  var plan = plan_reader.read_plan(lines.join("\n"))
  plan.limits = @agreement.limits()
  for edit pattern in plan.patterns { thin_out(edit pattern, plan.shifts, plan.limits) }
  plan
}

fn Cycle.turned(self, turn: Turn) -> List<Text> {
  rows = @rows.words().list()
  days = rows.join("").repeat(2)[turn..]
  width = rows[0].size
  List.filled_by(rows.size, row => copy days[row * width..(row + 1) * width])
}

fn spaced(letters: Str) -> Text { letters.char_list().map(letter => "{letter}").join(" ") }

// Takes shifts out until the pattern is one that the reader would accept under these limits.
fn thin_out(edit pattern: Pattern, shifts: [Shift], agreed: Limits) {
  while pattern.first_breach(shifts, agreed) is some((place, _)) {
    pattern.cycle[place.row * pattern.width + place.column] = none
  }
}
