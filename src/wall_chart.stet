// One month on a printable page: a row for each crew, and below it one for each of its workers.
import markup
import ./dates { date_of }
import ./gaps { Gap }
import ./limits { Day }
import ./pages
import ./plans { Period, Plan }
import ./rosters { Roster }
import ./schedules { Entry }

// These aren't letters or digits, so no shift's code can be mistaken for one.
const bridge_mark = "◇"
const canceled_mark = "×"
const away_mark = "△"  // Everyone reads the chart, so leave and sickness look alike.
const cut_mark = "*"
const cover_mark = "+"
const overtime_mark = "»"

pub fn render(plan: Plan, roster: Roster, month: Period) -> Text {
  headings = month.days().map(day => heading(plan, day))
  crews = List.filled_by(plan.crews.size, crew => crew_rows(plan, roster, month, crew))
  gaps = roster.gaps.filter(gap => month.has(gap.duty.day))
  uncovered = gap_row(plan, month, "Uncovered", gaps.filter(gap => gap.is_uncovered()))
  short = gap_row(plan, month, "Short-handed", gaps.filter(gap => not gap.is_uncovered()))
  pages.page(
    "{plan.title}: {pages.month_title(month)}",
    """
      <table class="chart">
      <thead><tr><td class="name"></td>{headings}<th class="total">Hours</th></tr></thead>
      {crews}<tfoot>
      {uncovered}{short}</tfoot>
      </table>
      {key(plan)}{notes(plan, month)}
      """,
  )
}

fn heading(plan: Plan, day: Day) -> Html {
  date = date_of(day)
  is_changeover = plan.changeovers.any(changeover => changeover.day == day)
  class = if is_changeover { "changeover" } else if date.weekday() > 5 { "weekend" } else { "day" }
  "<th class=\"{class}\">{pages.weekday_names[date.weekday() - 1]}<br>{date.day}</th>"
}

// A worker who's transferred during the month is listed under both crews, with each date's shift
// under the crew that they're in that day. Their hours are the whole month's in both places.
fn crew_rows(plan: Plan, roster: Roster, month: Period, crew: Size) -> Html {
  days = month.days()
  var rows = List<Html>()
  for index, worker in plan.workers {
    if not days.any(day => worker.crew_on(day) == crew) { continue }
    schedule = roster.workers[index]
    cells = days.map(day => {
      own_crew = worker.crew_on(day)
      if own_crew == crew { cell(plan, schedule.on(day)) } else { elsewhere(plan.crews[own_crew]) }
    })

    rows.push(row("worker", worker.name, cells, dates.hours_text(schedule.minutes_in(month))))
  }

  if rows.is_empty() { return "" }
  cells = days.map(day => cell(plan, roster.crews[crew].on(day)))
  "<tbody>\n{row("crew", "Crew {plan.crews[crew]}", cells, "")}{rows}</tbody>\n"
}

fn row(class: Str, name: Str, cells: List<Html>, total: Str) -> Html {
  "<tr class=\"{class}\"><th class=\"name\">{name}</th>{cells}<td class=\"total\">{total}</td></tr>\n"
}

fn cell(plan: Plan, entry: Entry) -> Html {
  mark: Text = match entry {
    :work(duty) => {
      before = if duty.is_cover { cover_mark } else { "" }
      cut = if duty.uncut_end is not none { cut_mark } else { "" }
      overtime = if duty.overtime > 0 { overtime_mark } else { "" }
      "{before}{plan.shifts[duty.shift].code}{cut}{overtime}"
    }
    :absent(:bridging(_)) => bridge_mark
    :absent(:canceled(_)) => canceled_mark
    :absent(:away(_, _)) => away_mark
    :off => ""
  }

  "<td class=\"{pages.class_of(entry)}\">{mark}</td>"
}

fn elsewhere(crew: Str) -> Html { "<td class=\"elsewhere\">→{crew}</td>" }

fn gap_row(plan: Plan, month: Period, name: Str, gaps: [Gap]) -> Html {
  cells: List<Html> = month.days().map(day => {
    codes = gaps.filter(gap => gap.duty.day == day).map(gap => plan.shifts[gap.duty.shift].code)
    "<td class=\"{if codes.is_empty() { "off" } else { "gap" }}\">{codes.join(" ")}</td>"
  })

  row("gaps", name, cells, "")
}

fn key(plan: Plan) -> Html {
  var items = List<Html>()
  for index, shift in plan.shifts {
    times = "{dates.clock_text(shift.start)}–{dates.clock_text(shift.end)}"
    items.push(
      key_item(pages.shift_class(index, shift.is_night), shift.code, "{shift.name} {times}")
    )
  }

  items.push(key_item("cover", cover_mark, "Cover"))
  items.push(key_item("overtime", overtime_mark, "Overtime"))
  items.push(key_item("cut", cut_mark, "Cut short by a breakdown"))
  items.push(key_item("bridge", bridge_mark, "Bridging day off"))
  items.push(key_item("shut", canceled_mark, "Canceled by a shutdown"))
  items.push(key_item("away", away_mark, "Away"))
  items.push(key_item("elsewhere", "→", "With another crew"))
  "<ul class=\"key\">\n{items}</ul>\n"
}

fn key_item(class: Str, mark: Str, meaning: Str) -> Html {
  "<li><span class=\"{class}\">{mark}</span> {meaning}</li>\n"
}

fn notes(plan: Plan, month: Period) -> Html {
  start = dates.minute_at(plan.clocks, month.first, 0)

  // The last night runs into the next date.
  end = dates.minute_at(plan.clocks, month.last + 2, 0)
  var found = List<(Int, Text)>()
  for changeover in plan.changeovers {
    if not month.has(changeover.day) { continue }
    at = dates.minute_at(plan.clocks, changeover.day, 0)
    name = plan.patterns[changeover.pattern].name
    found.push((at, "{dates.format(plan.clocks, "%a %-d %b", at)}: changeover to {name}"))
  }

  for stoppage in plan.stoppages {
    if stoppage.end <= start or end <= stoppage.start { continue }
    times = [stoppage.start, stoppage.end].map(at => dates.format(plan.clocks, "%a %-d %b %R", at))
    reason = if stoppage.reason.is_empty() { "" } else { " ({stoppage.reason})" }
    found.push((stoppage.start, "{times.join(" to ")}: {stoppage.kind.name}{reason}"))
  }

  for change in dates.clock_changes(plan.clocks, start, end) {
    found.push((change, dates.format(plan.clocks, "%a %-d %b: the clocks change to %R %Z", change)))
  }

  items: List<Html> = found.sorted().map(((_, note)) => "<li>{note}</li>\n")
  "<p>Each shift is shown on the date that it starts.</p>\n<ul>\n{items}</ul>\n"
}
