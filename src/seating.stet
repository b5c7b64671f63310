// Chooses where each crew enters a pattern at a changeover.
import ./plans { Changeover, Plan }

// Where the crews are on the date of the changeover: all in one column, and each in its own row.
pub data Seating { changeover: Changeover, column: Size, crews_by_row: List<Size?> }

// Gives the crews the rows in the order that they're named.
pub fn as_written(plan: Plan, changeover: Changeover) -> Seating {
  pattern = plan.patterns[changeover.pattern]
  Seating {
    changeover,
    column: pattern.columns_for(changeover.day)[0],
    crews_by_row: List.filled_by(pattern.row_count(), row => changeover.crews.get(row)),
  }
}
