// What the supervisors describe. Its parts refer to each other by index.
import zone { Zone }
import ./limits { Day, Limits }
import ./patterns { Pattern, Shift }

// The dates from `first` to `last`, including both.
pub data Period { first: Day, last: Day } where first <= last

pub data Plan {
  title: Text,
  clocks: Zone,
  period: Period,  // the dates to write out
  limits: Limits,
  shifts: List<Shift>,
  patterns: List<Pattern>,
}
