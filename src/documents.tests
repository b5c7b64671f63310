// These read the finished files back, and compare them with each other and with the roster.
import csv
import zone
import ./rosters
import ./samples { Story, cell_texts, chart_rows }

// A shift as someone reading a file would know it: the day of the month, and the shift's name.
type Sighting = (Int, Text)

fn on_chart(plan: Plan, chart: Str, month: Period, name: Str) -> List<Sighting> {
  rows = chart_rows(chart).filter(cells => cells[0] == name)
  var found = List<Sighting>()
  for column, day in month.days() {
    for cells in rows {
      shift = plan.shifts.first_where(each => each.code == cells[column + 1]) else continue
      found.push((dates.date_of(day).day, shift.name))
    }
  }

  found
}

fn on_page(page: Str) -> List<Sighting> {
  page.lines().filter(line => line.contains("<br>crew")).map(line => {
    (day, _) = cell_texts(line)[0].cut(' ')
    (day.to_int() else panic("a cell starts with its day"), copy between(line, "<b>", "</b>"))
  })
}

fn between(text: Str, before: Str, after: Str) -> Str {
  (text.cut_text(before).1 else panic("it has {before}")).cut_text(after).0
}

data Event { month: Text, sighting: Sighting, minutes: Int }

fn files_of(plan: Plan, roster: Roster) -> Map<Text, Text> {
  Map.of(all(plan), each => (each.file_name(plan), each.render(plan, roster, Moment.epoch())))
}

fn month_of(day: Int) -> Text { "{dates.date_of(day).year_month()}" }

// Returns a spreadsheet's rows below its headings.
fn sheet_rows(sheet: Str) -> List<List<Text>> {
  copy csv.rows(sheet.trim_prefix("\u{feff}"), ',')[1..]
}

// Reads a length of time such as 7:05.
fn minutes_from(text: Str) -> Int? {
  (hours, some(minutes)) = text.cut(':') else return none
  if minutes.size != 2 { return none }
  (try hours.to_int()) * 60 + (try minutes.to_int())
}

fn in_file(plan: Plan, file: Str) -> List<Event> {
  file.split_text("BEGIN:VEVENT").filter(event => event.contains("DTEND:")).map(event => {
    (start, end) = (moment_after(event, "DTSTART:"), moment_after(event, "DTEND:"))
    date = plan.clocks.to_local(start).date
    Event {
      month: "{date.year_month()}",
      sighting: (date.day, between(event, "SUMMARY:", " (")),
      minutes: (end - start).seconds() / 60,
    }
  })
}

fn moment_after(event: Str, label: Str) -> Moment {
  zone.parse_iso8601(between(event, label, "\r"))?.moment() else panic("that's a UTC time")
}

test "charts, both calendars and the totals agree shift for shift" (story: Story) {
  plan = story.plan()
  files = files_of(plan, rosters.build(plan))
  for worker in plan.workers {
    events = in_file(plan, files["calendars/{worker.file_stem}.ics"])
    expect on_page(files["calendars/{worker.file_stem}.html"]) == events.map(each => each.sighting)

    for month in plan.period.months() {
      name = "{dates.date_of(month.first).year_month()}"
      in_month = events.filter(event => event.month == name)
      expect on_chart(plan, files["charts/{name}.html"], month, worker.name)
        == in_month.map(event => event.sighting)

      totals = files["hours.csv"].lines()
        .filter(row => row.starts_with(name) and row.contains(",{worker.name},"))
      expect totals.map(row => row.split(',').get(7)?.to_int())
        == [in_month.sum(event => event.minutes)]
    }
  }
}

test "every total of hours is the real length of that month's events" (story: Story) {
  plan = story.plan()
  files = files_of(plan, rosters.build(plan))
  for worker in plan.workers {
    events = in_file(plan, files["calendars/{worker.file_stem}.ics"])
    headings =
      files["calendars/{worker.file_stem}.html"].lines().filter(line => line.starts_with("<h2>"))
    expect headings.size == plan.period.months().size

    for index, month in plan.period.months() {
      name = month_of(month.first)
      minutes = events.filter(event => event.month == name).sum(event => event.minutes)
      expect minutes_from(between(headings[index], ": ", " hours")) == minutes

      rows = chart_rows(files["charts/{name}.html"]).filter(cells => cells[0] == worker.name)
      expect not rows.is_empty()
      for cells in rows { expect minutes_from(cells[cells.size - 1]) == minutes }

      [totals] = sheet_rows(files["hours.csv"])
          .filter(row => row[0] == name and row[3] == worker.name)
        else panic("there's one row for each month and worker")
      expect minutes_from(totals[8]) == minutes
    }
  }
}
