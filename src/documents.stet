// The files that a run writes.
import ./calendar_file
import ./calendar_page
import ./dates
import ./plans { Period, Plan }
import ./reports
import ./rosters { Roster }
import ./wall_chart

pub type Document =
  | hours
  | uncovered
  | chart(Period)
  | calendar_page(worker: Size)
  | calendar_file(worker: Size)

pub fn all(plan: Plan) -> List<Document> {
  var documents: List<Document> = [:hours, :uncovered]
  for month in plan.period.months() { documents.push(:chart(month)) }
  for worker in 0..plan.workers.size {
    documents.append([:calendar_page(worker), :calendar_file(worker)])
  }

  documents
}

pub fn Document.file_name(self, plan: Plan) -> Text {
  match self {
    :hours => "hours.csv"
    :uncovered => "uncovered.csv"
    :chart(month) => "charts/{dates.date_of(month.first).year_month()}.html"
    :calendar_page(worker) => "calendars/{plan.workers[worker].file_stem}.html"
    :calendar_file(worker) => "calendars/{plan.workers[worker].file_stem}.ics"
  }
}

pub fn Document.render(self, plan: Plan, roster: Roster, now: Moment) -> Text {
  match self {
    :hours => reports.hours(plan, roster)
    :uncovered => reports.uncovered(plan, roster)
    :chart(month) => wall_chart.render(plan, roster, month)
    :calendar_page(worker) =>
      calendar_page.render(plan, plan.workers[worker], roster.workers[worker])
    :calendar_file(worker) =>
      calendar_file.render(plan, plan.workers[worker], roster.workers[worker], now)
  }
}
