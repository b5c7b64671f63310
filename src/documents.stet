// The files that a run writes.
import ./dates
import ./plans { Period, Plan }
import ./reports
import ./rosters { Roster }
import ./wall_chart

pub type Document = hours | uncovered | chart(Period)

pub fn all(plan: Plan) -> List<Document> {
  var documents: List<Document> = [:hours, :uncovered]
  for month in plan.period.months() { documents.push(:chart(month)) }
  documents
}

pub fn Document.file_name(self, _plan: Plan) -> Text {
  match self {
    :hours => "hours.csv"
    :uncovered => "uncovered.csv"
    :chart(month) => "charts/{dates.date_of(month.first).year_month()}.html"
  }
}

pub fn Document.render(self, plan: Plan, roster: Roster) -> Text {
  match self {
    :hours => reports.hours(plan, roster)
    :uncovered => reports.uncovered(plan, roster)
    :chart(month) => wall_chart.render(plan, roster, month)
  }
}
