// These read the finished files back, and compare them with each other and with the roster.
import csv
import zone
import ./patterns
import ./rosters
import ./samples { cell_texts, chart_rows }
import ./schedules { Entry }
import ./stories { Story }
import ./summary

// A shift as someone reading a file would know it: the day of the month, and the shift's name.
type Sighting = (Int, Text)

fn on_chart(plan: Plan, chart: Str, month: Period, name: Str) -> List<Sighting> {
  rows = chart_rows(chart).filter(cells => cells[0] == name)
  var found = List<Sighting>()
  for column, day in month.days() {
    for cells in rows {
      code = cells[column + 1].trim_prefix("+").trim_suffix("*").trim_suffix("»")
      shift = plan.shifts.first_where(each => each.code == code) else continue
      found.push((dates.date_of(day).day, shift.name))
    }
  }

  found
}

fn on_page(page: Str) -> List<Sighting> {
  page.lines().filter(line => line.contains("<br>")).map(line => {
    (day, _) = cell_texts(line)[0].cut(' ')
    (day.to_int() else panic("a cell starts with its day"), copy between(line, "<b>", "</b>"))
  })
}

fn between(text: Str, before: Str, after: Str) -> Str {
  (text.cut_text(before).1 else panic("it has {before}")).cut_text(after).0
}

data Event { month: Text, sighting: Sighting, minutes: Int }

fn files_of(plan: Plan, roster: Roster) -> Map<Text, Text> {
  Map.of(all(plan), each => (each.file_name(plan), each.render(plan, roster, Moment.epoch())))
}

fn month_of(day: Int) -> Text { "{dates.date_of(day).year_month()}" }

// Returns a spreadsheet's rows below its headings.
fn sheet_rows(sheet: Str) -> List<List<Text>> {
  copy csv.rows(sheet.trim_prefix("\u{feff}"), ',')[1..]
}

// Reads a length of time such as 7:05.
fn minutes_from(text: Str) -> Int? {
  (hours, some(minutes)) = text.cut(':') else return none
  if minutes.size != 2 { return none }
  (try hours.to_int()) * 60 + (try minutes.to_int())
}

fn in_file(plan: Plan, file: Str) -> List<Event> {
  file.split_text("BEGIN:VEVENT").filter(event => event.contains("DTEND:")).map(event => {
    (start, end) = (moment_after(event, "DTSTART:"), moment_after(event, "DTEND:"))
    date = plan.clocks.to_local(start).date
    Event {
      month: "{date.year_month()}",
      sighting: (date.day, between(event, "SUMMARY:", " (")),
      minutes: (end - start).seconds() / 60,
    }
  })
}

fn moment_after(event: Str, label: Str) -> Moment {
  zone.parse_iso8601(between(event, label, "\r"))?.moment() else panic("that's a UTC time")
}

test "charts, both calendars and the totals agree shift for shift" (story: Story) {
  plan = story.plan()
  files = files_of(plan, rosters.build(plan))
  for worker in plan.workers {
    events = in_file(plan, files["calendars/{worker.file_stem}.ics"])
    expect on_page(files["calendars/{worker.file_stem}.html"]) == events.map(each => each.sighting)

    for month in plan.period.months() {
      name = "{dates.date_of(month.first).year_month()}"
      in_month = events.filter(event => event.month == name)
      expect on_chart(plan, files["charts/{name}.html"], month, worker.name)
        == in_month.map(event => event.sighting)

      totals = files["hours.csv"].lines()
        .filter(row => row.starts_with(name) and row.contains(",{worker.name},"))
      expect totals.map(row => row.split(',').get(7)?.to_int())
        == [in_month.sum(event => event.minutes)]
    }
  }
}

test "every total of hours is the real length of that month's events" (story: Story) {
  plan = story.plan()
  files = files_of(plan, rosters.build(plan))
  for worker in plan.workers {
    events = in_file(plan, files["calendars/{worker.file_stem}.ics"])
    headings =
      files["calendars/{worker.file_stem}.html"].lines().filter(line => line.starts_with("<h2>"))
    expect headings.size == plan.period.months().size

    for index, month in plan.period.months() {
      name = month_of(month.first)
      minutes = events.filter(event => event.month == name).sum(event => event.minutes)
      expect minutes_from(between(headings[index], ": ", " hours")) == minutes

      rows = chart_rows(files["charts/{name}.html"]).filter(cells => cells[0] == worker.name)
      expect not rows.is_empty()
      for cells in rows { expect minutes_from(cells[cells.size - 1]) == minutes }

      [totals] = sheet_rows(files["hours.csv"])
          .filter(row => row[0] == name and row[3] == worker.name)
        else panic("there's one row for each month and worker")
      expect minutes_from(totals[8]) == minutes
    }
  }
}

// Returns how long after the shift's usual end they leave.
fn overtime_in(plan: Plan, entry: Entry) -> Int {
  :work(duty) = entry else return 0
  whole = patterns.duty_on(plan.shifts, duty.shift, plan.clocks, duty.day) else panic("it's worked")
  max(duty.end - whole.end, 0)
}

fn chart_mark(plan: Plan, entry: Entry) -> Text {
  match entry {
    :work(duty) => {
      whole = patterns.duty_on(plan.shifts, duty.shift, plan.clocks, duty.day)
      after = if whole?.end == duty.end {
        ""
      } else if overtime_in(plan, entry) > 0 {
        "»"
      } else {
        "*"
      }

      "{if duty.is_cover { "+" } else { "" }}{plan.shifts[duty.shift].code}{after}"
    }
    :absent(:bridging(_)) => "◇"
    :absent(:canceled(_)) => "×"
    :absent(:away(_, _)) => "△"
    :off => ""
  }
}

test "the summary, the hours, both calendars and the charts show the same overtime" (story: Story) {
  plan = story.plan()
  roster = rosters.build(plan)
  files = files_of(plan, roster)
  listed = summary.text(plan, roster).lines().filter(line => line.contains(": until "))
  for worker in plan.workers {
    file = files["calendars/{worker.file_stem}.ics"].replace("\r\n ", "")
    var stays = List<(Int, Int)>(), lines = List<Text>(), cells = List<Text>()
    for event in file.split_text("BEGIN:VEVENT").filter(each => each.contains("overtime")) {
      day = dates.parse_day(between(event, "UID:", "-{worker.file_stem}@"))
        else panic("it's a date")
      shift = plan.shifts.find_where(each => each.name == between(event, "SUMMARY:", " ("))
      usual = patterns.duty_on(plan.shifts, shift else panic("it's a shift"), plan.clocks, day)
      end = moment_after(event, "DTEND:").seconds() / 60
      clock = dates.format(plan.clocks, "%R", end)
      stays.push((day, end - (usual?.end else panic("it's worked"))))
      lines.push("  {dates.date_of(day)} {worker.name}: until {clock}")
      cells.push("{dates.date_of(day).day} {clock}")
    }

    expect listed.filter(line => line.contains(" {worker.name}: ")).map(line => copy line) == lines
    expect files["calendars/{worker.file_stem}.html"].lines()
        .filter(line => line.contains("overtime"))
        .map(line => "{between(line, "<div>", "</div>")} {between(line, "–", "<br>")}")
      == cells

    for month in plan.period.months() {
      name = month_of(month.first)
      in_month = stays.filter(((day, _)) => month.has(day))
      rows = chart_rows(files["charts/{name}.html"]).filter(row => row[0] == worker.name)
      expect month.days().filter(day => rows.any(row => row[day - month.first + 1].ends_with("»")))
        == in_month.map(((day, _)) => day)
      expect sheet_rows(files["hours.csv"])
          .filter(row => row[0] == name and row[3] == worker.name)
          .map(row => row[12].to_int())
        == [in_month.sum(((_, minutes)) => minutes)]
    }
  }
}

test "a chart has each crew's and worker's days, and every gap" (story: Story) {
  plan = story.plan()
  roster = rosters.build(plan)
  for month in plan.period.months() {
    days = month.days()
    var expected = List<List<Text>>()
    for crew, name in plan.crews {
      if not plan.workers.any(worker => days.any(day => worker.crew_on(day) == crew)) { continue }
      expected.push(["Crew {name}"] + days.map(day => chart_mark(plan, roster.crews[crew].on(day))))
      for index, worker in plan.workers {
        marks = days.map(day => if worker.crew_on(day) == crew {
          chart_mark(plan, roster.workers[index].on(day))
        } else {
          "→{plan.crews[worker.crew_on(day)]}"
        })

        if not marks.all(mark => mark.starts_with("→")) { expected.push([worker.name] + marks) }
      }
    }

    for (name, is_worked) in [("Uncovered", false), ("Short-handed", true)] {
      expected.push(
        ["{name}"] + days.map(day => {
          gaps = roster.gaps.filter(gap => gap.duty.day == day and (gap.working > 0) == is_worked)
          gaps.map(gap => plan.shifts[gap.duty.shift].code).join(" ")
        })
      )
    }

    rows = chart_rows(Document.chart(month).render(plan, roster, Moment.epoch()))
    expect rows.map(cells => copy cells[..cells.size - 1]) == expected
  }
}

test "both calendars and the totals have each worker's days, crews and times" (story: Story) {
  plan = story.plan()
  roster = rosters.build(plan)
  files = files_of(plan, roster)
  totals = sheet_rows(files["hours.csv"])
  for index, worker in plan.workers {
    schedule = roster.workers[index]
    var cells = List<Text>(), events = List<Text>()
    for day in plan.period.days() {
      date = dates.date_of(day)
      crew = plan.crews[worker.crew_on(day)]
      match schedule.on(day) {
        :work(duty) => {
          name = plan.shifts[duty.shift].name
          (from, to) =
            (dates.format(plan.clocks, "%R", duty.start), dates.format(plan.clocks, "%R", duty.end))
          length = dates.hours_text(duty.end - duty.start)
          role = if roster.outcomes[index].get(day) == :accepted { "cover" } else { "crew {crew}" }
          remark = if overtime_in(plan, :work(duty)) > 0 { " with overtime" } else { "" }
          cells.push("{date.day} {name} {from}–{to}{role}, {length} h{remark}")
          events.push("{date} {name} ({role}){remark}")
        }
        :absent(:bridging(bridge)) => {
          cells.push("{date.day} Bridging day off")
          missed = plan.shifts[bridge.missed.shift].name
          events.push("{date} Bridging day off in place of {missed}")
        }
        :absent(:canceled(_)) => {
          cells.push("{date.day} Shutdown")
          events.push("{date} Shutdown")
        }
        :absent(:away(kind, _)) => {
          name = if kind is :leave { "Leave day" } else { "Sick day" }
          cells.push("{date.day} {name}")
          events.push("{date} {name}")
        }
        :off => cells.push("{date.day} ")
      }
    }

    page = files["calendars/{worker.file_stem}.html"]
    expect page.lines().filter(line => line.starts_with("<td class")).flat_map(cell_texts) == cells

    if events.is_empty() {
      (first, last) = (dates.date_of(plan.period.first), dates.date_of(plan.period.last))
      events.push("{first} No shifts through {last}")
    }

    file = files["calendars/{worker.file_stem}.ics"].replace("\r\n ", "")
    expect file.split_text("BEGIN:VEVENT").list()[1..].map(event => {
      title = between(event, "SUMMARY:", "\r").cut_text(`\, which`).0
      "{between(event, "UID:", "-{worker.file_stem}@")} {title}"
    }) == events

    expect totals.filter(row => row[3] == worker.name).map(row => (row[..7] + row[9..]).join(","))
      == plan.period.months().map(month => {
        entries = month.days().map(day => schedule.on(day))
        shifts = entries.count(entry => entry is :work(_))
        nights = entries.count(entry => entry is :work(duty) and plan.shifts[duty.shift].is_night)
        bridges = entries.count(entry => entry is :absent(:bridging(_)))
        leave = entries.count(entry => entry is :absent(:away(:leave, _)))
        sick = entries.count(entry => entry is :absent(:away(:sickness, _)))
        cover = month.days().count(day => roster.outcomes[index].get(day) == :accepted)
        overtime = entries.sum(entry => overtime_in(plan, entry))
        span = "{dates.date_of(month.first)},{dates.date_of(month.last)}"
        "{month_of(month.first)},{span},{worker.name},{shifts},{nights},{bridges},{leave},{sick},{cover},{overtime}"
      })
  }
}

fn without_refused_cover(plan: Plan) -> Plan {
  roster = rosters.build(plan)
  var fewer = copy plan
  for index, outcomes in roster.outcomes {
    fewer.workers[index].covers.retain((day, _) => outcomes.get(day) is some(:accepted | :canceled))
  }

  fewer
}

fn expect_refused_cover_changes_no_file(plan: Plan) {
  fewer = without_refused_cover(plan)
  expected = files_of(fewer, rosters.build(fewer))
  for name, text in files_of(plan, rosters.build(plan)) { expect text == expected[name] }
}

test "a cover line that's refused changes no file" (story: Story) {
  expect_refused_cover_changes_no_file(story.plan())
}

// Random plans seldom have cover that's refused only because of overtime.
test "nor does any that's refused in the days after overtime" {
  expect_refused_cover_changes_no_file(samples.factory_with([
    "period 2027-03-04 to 2027-03-10",
    each("", "limit rest-after-nights 48h", "limit day-off 48h"),
    "pattern weekends\nrow - N N N N - -\nrow E E E E E - -\nrow - - - - - N -\nrow - - - - - L L\nrow - - - - - - -",
    "changeover 2027-03-01 weekends A",
    each("", "transfer 2027-03-06 Ann to B\ntransfer 2027-03-08 Ann to A"),
    "overtime 2027-03-0{each(4..=6)} {each("1h", "6h", "8h")} Ann",
    "cover 2027-03-0{each(5..=8)} {each("E", "L", "N")} Ann",
  ]))
}

// Takes away the worker's refused cover, their overtime and then their other cover, until they
// aren't bridged on `day`.
fn blame_for(plan: Plan, index: Size, day: Int) -> Text {
  var fewer = without_refused_cover(plan)
  fewer.workers[index].overtime.clear()
  if rosters.build(fewer).workers[index].on(day) is not :absent(:bridging(_)) { return "overtime" }
  fewer.workers[index].covers.clear()
  if rosters.build(fewer).workers[index].on(day) is not :absent(:bridging(_)) { return "cover" }
  "a transfer"
}

test "the list of uncovered shifts and the summary leave nothing out" (story: Story) {
  plan = story.plan()
  roster = rosters.build(plan)
  rows = sheet_rows(reports.uncovered(plan, roster))
  expect rows.map(row => [row[0], row[1], row[4], row[6], row[7]].join("|")).sorted()
    == roster.gaps
      .map(gap => {
        crew = gap.crew.map(crew => plan.crews[crew]) else ""
        missing = gap.missing.map(worker => plan.workers[worker].name).join(", ")
        shift = plan.shifts[gap.duty.shift].name
        "{dates.date_of(gap.duty.day)}|{shift}|{crew}|{gap.working}|{missing}"
      })
      .sorted()
  expect rows.all(row => row[5] == if row[6] == "0" { "uncovered" } else { "short-handed" })

  // The summary names a crew that's bridged as a whole, and otherwise each worker.
  var bridged = List<Text>()
  for day in plan.period.days() {
    for crew, schedule in roster.crews {
      if schedule.on(day) is :absent(:bridging(_)) {
        bridged.push("  {dates.date_of(day)} crew {plan.crews[crew]}")
      }
    }

    for index, worker in plan.workers {
      if roster.workers[index].on(day) is :absent(:bridging(_))
          and roster.crews[worker.crew_on(day)].on(day) is :work(_) {
        bridged.push("  {dates.date_of(day)} {worker.name}")
      }
    }
  }

  for row in rows {
    reasons = row[8].split_text("; ").list()
    expect reasons.any(reason => reason.starts_with("bridging day for the crew"))
      == bridged.has("  {row[0]} crew {row[4]}")

    day = dates.parse_day(row[0]) else panic("that's a date")
    var wanted = Set<Text>()
    for index, worker in plan.workers {
      if not row[7].split_text(", ").has(worker.name) { continue }
      if roster.outcomes[index].get(day) is some(:accepted | :canceled) { wanted.add("covering") }
      if roster.workers[index].on(day) is :absent(:away(kind, _)) { wanted.add(kind.name) }
      if bridged.has("  {row[0]} {worker.name}") {
        wanted.add("bridging day after {blame_for(plan, index, day)}")
      }
    }

    about_workers = reasons.filter(reason => not reason.contains("crew"))
    expect about_workers.map(reason => copy reason).sorted() == wanted.keys().sorted()
  }

  text = summary.text(plan, roster)
  expect text.lines()
      .filter(line => line.contains("in place of"))
      .map(line => copy line.cut(',').0)
      .sorted()
    == bridged.sorted()
  uncovered = rows.count(row => row[5] == "uncovered")
  expect text.contains("Shifts uncovered: {uncovered}. Short-handed: {rows.size - uncovered}.")
}
