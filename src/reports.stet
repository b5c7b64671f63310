// The monthly hour totals and the list of uncovered shifts, as CSV for a spreadsheet.
import csv
import ./blame { Cause }
import ./dates { date_of }
import ./plans { Plan }
import ./rosters { Roster }

pub fn hours(plan: Plan, roster: Roster) -> Text {
  var sheet = new_sheet([
    "month", "from", "to", "worker", "shifts", "nights", "bridging days", "minutes", "hours",
    "leave days", "sick days", "cover shifts", "overtime minutes",
  ])
  for month in plan.period.months() {
    for worker, schedule in roster.workers {
      duties = schedule.duties_in(month)
      minutes = schedule.minutes_in(month)
      sheet.write_row([
        "{date_of(month.first).year_month()}",
        "{date_of(month.first)}",
        "{date_of(month.last)}",
        plan.workers[worker].name,
        "{duties.size}",
        "{duties.count(duty => duty.is_night)}",
        "{schedule.bridges(month).size}",
        "{minutes}",
        dates.hours_text(minutes),
        "{schedule.days_away(:leave, month)}",
        "{schedule.days_away(:sickness, month)}",
        "{duties.count(duty => duty.is_cover)}",
        "{duties.sum(duty => Int(duty.overtime))}",
      ])
    }
  }

  finish(edit sheet)
}

pub fn uncovered(plan: Plan, roster: Roster) -> Text {
  var sheet =
    new_sheet(["date", "shift", "start", "end", "crew", "status", "working", "missing", "reason"])
  for gap in roster.gaps.sorted_by(gap => gap.duty.start) {
    sheet.write_row([
      "{date_of(gap.duty.day)}",
      plan.shifts[gap.duty.shift].name,
      dates.format(plan.clocks, "%F %R", gap.duty.start),
      dates.format(plan.clocks, "%F %R", gap.duty.end),
      gap.crew.map(crew => plan.crews[crew]) else "",
      if gap.is_uncovered() { "uncovered" } else { "short-handed" },
      "{gap.working}",
      gap.missing.map(worker => plan.workers[worker].name).join(", "),
      gap.causes.map(reason).join("; "),
    ])
  }

  finish(edit sheet)
}

fn reason(cause: Cause) -> Text {
  match cause {
    :no_crew => "no crew has this row of the pattern"
    :empty_crew => "the crew has no workers"
    :crew_bridging(breach) => "bridging day for the crew, to avoid {breach.reason}"
    :bridging_after_transfer => "bridging day after a transfer"
    :bridging_after_cover => "bridging day after cover"
    :bridging_after_overtime => "bridging day after overtime"
    :away(kind) => kind.name
    :covering => "covering"
  }
}

fn new_sheet(headings: [Text]) -> csv.Writer {
  var sheet = csv.Writer.for_people(',')
  sheet.write_row(headings)
  sheet
}

// Without the byte-order mark, Excel garbles accented names.
fn finish(edit sheet: csv.Writer) -> Text { "\u{feff}{sheet.take_text()}" }
