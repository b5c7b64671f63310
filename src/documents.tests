// These read the finished files back, and compare them only with each other.
import zone
import ./rosters
import ./samples { Story, cell_texts, chart_rows }

// A shift as someone reading a file would know it: the day of the month, and the shift's name.
type Sighting = (Int, Text)

fn on_chart(plan: Plan, chart: Str, month: Period, name: Str) -> List<Sighting> {
  rows = chart_rows(chart).filter(cells => cells[0] == name)
  var found = List<Sighting>()
  for column, day in month.days() {
    for cells in rows {
      shift = plan.shifts.first_where(each => each.code == cells[column + 1]) else continue
      found.push((dates.date_of(day).day, shift.name))
    }
  }

  found
}

fn on_page(page: Str) -> List<Sighting> {
  page.lines().filter(line => line.contains("<br>crew")).map(line => {
    (day, _) = cell_texts(line)[0].cut(' ')
    (day.to_int() else panic("a cell starts with its day"), copy between(line, "<b>", "</b>"))
  })
}

fn between(text: Str, before: Str, after: Str) -> Str {
  (text.cut_text(before).1 else panic("it has {before}")).cut_text(after).0
}

data Event { month: Text, sighting: Sighting, minutes: Int }

fn in_file(plan: Plan, file: Str) -> List<Event> {
  file.split_text("BEGIN:VEVENT").filter(event => event.contains("DTEND:")).map(event => {
    (start, end) = (moment_after(event, "DTSTART:"), moment_after(event, "DTEND:"))
    date = plan.clocks.to_local(start).date
    Event {
      month: "{date.year_month()}",
      sighting: (date.day, between(event, "SUMMARY:", " (")),
      minutes: (end - start).seconds() / 60,
    }
  })
}

fn moment_after(event: Str, label: Str) -> Moment {
  zone.parse_iso8601(between(event, label, "\r"))?.moment() else panic("that's a UTC time")
}

test "charts, both calendars and the totals agree shift for shift" (story: Story) {
  plan = story.plan()
  roster = rosters.build(plan)
  files =
    Map.of(all(plan), each => (each.file_name(plan), each.render(plan, roster, Moment.epoch())))
  for worker in plan.workers {
    events = in_file(plan, files["calendars/{worker.file_stem}.ics"])
    expect on_page(files["calendars/{worker.file_stem}.html"]) == events.map(each => each.sighting)

    for month in plan.period.months() {
      name = "{dates.date_of(month.first).year_month()}"
      in_month = events.filter(event => event.month == name)
      expect on_chart(plan, files["charts/{name}.html"], month, worker.name)
        == in_month.map(event => event.sighting)

      totals = files["hours.csv"].lines()
        .filter(row => row.starts_with(name) and row.contains(",{worker.name},"))
      expect totals.map(row => row.split(',').get(7)?.to_int())
        == [in_month.sum(event => event.minutes)]
    }
  }
}
