// One worker's calendar as an iCalendar file (RFC 5545), for a phone or a mail program.
import zone
import ./calendar_words { day_name, remark, role }
import ./dates { date_of }
import ./limits { Day, Duty }
import ./plans { Plan, Worker }
import ./schedules { Absence, Schedule }

const max_line_bytes = 75

// Times are in UTC, which can't be misread on a night when the clocks change.
const utc_format = "%Y%m%dT%H%M%SZ"

// `now` tells a calendar program that these events replace those of an earlier run.
pub fn render(plan: Plan, worker: Worker, schedule: Schedule, now: Moment) -> Text {
  var events = List<(Day, List<Text>)>()
  for day in plan.period.days() {
    match schedule.on(day) {
      :work(duty) => events.push(
        (
          day,
          [
            "DTSTART:{zone.format(utc_format, dates.moment_of(duty.start))}",
            "DTEND:{zone.format(utc_format, dates.moment_of(duty.end))}",
            text_line("SUMMARY", title_of_shift(plan, worker, duty)),
          ],
        )
      )
      :absent(absence) => events.push((day, all_day(day, title_of_absence(plan, absence))))
      :off => {}
    }
  }

  // The format doesn't allow a calendar with no events.
  if events.is_empty() {
    first = plan.period.first
    events.push((first, all_day(first, "No shifts through {date_of(plan.period.last)}")))
  }

  var lines: List<Text> = [
    "BEGIN:VCALENDAR",
    "VERSION:2.0",
    "PRODID:-//shiftcal//EN",
    text_line("X-WR-CALNAME", "{worker.name}: {plan.title}"),
  ]
  stamp = "DTSTAMP:{zone.format(utc_format, now)}"
  for (day, properties) in take events {
    lines.append(["BEGIN:VEVENT", "UID:{date_of(day)}-{worker.file_stem}@shiftcal", stamp])
    lines.append(properties)
    lines.push("END:VEVENT")
  }

  lines.push("END:VCALENDAR")
  lines.map(line => fold(line)).join("")
}

fn title_of_shift(plan: Plan, worker: Worker, duty: Duty) -> Text {
  "{plan.shifts[duty.shift].name} ({role(plan, worker, duty)}){remark(duty)}"
}

fn title_of_absence(plan: Plan, absence: Absence) -> Text {
  :bridging(bridge) = absence else return day_name(absence)
  "{day_name(absence)} {bridge.explanation(plan.shifts)}"
}

fn all_day(day: Day, summary: Str) -> List<Text> {
  date = "{date_of(day)}".replace("-", "")
  ["DTSTART;VALUE=DATE:{date}", text_line("SUMMARY", summary), "TRANSP:TRANSPARENT"]
}

// Nothing in a plan has a line break, so those need no escape.
fn text_line(name: Str, text: Str) -> Text {
  escaped = text.replace(`\`, `\\`).replace(";", `\;`).replace(",", `\,`)
  "{name}:{escaped}"
}

// Ends a line, and continues a long one on lines that begin with a space.
fn fold(line: Str) -> Text {
  var folded = copy line.first_bytes(max_line_bytes)
  var rest = line[folded.size..]
  while not rest.is_empty() {
    piece = rest.first_bytes(max_line_bytes - 1)
    folded.add("\r\n {piece}")
    rest = rest[piece.size..]
  }

  folded + "\r\n"
}
