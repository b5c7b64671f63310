// The files that a run writes.
import ./plans { Plan }
import ./reports
import ./rosters { Roster }

pub type Document = hours | uncovered

pub fn all(_plan: Plan) -> List<Document> { [:hours, :uncovered] }

pub fn Document.file_name(self, _plan: Plan) -> Text {
  match self {
    :hours => "hours.csv"
    :uncovered => "uncovered.csv"
  }
}

pub fn Document.render(self, plan: Plan, roster: Roster) -> Text {
  match self {
    :hours => reports.hours(plan, roster)
    :uncovered => reports.uncovered(plan, roster)
  }
}
