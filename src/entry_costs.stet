// How the entries into a pattern are compared.

// How far ahead a choice is judged. It doesn't stop at the next changeover or at the end of the
// period, so that adding to a plan doesn't move the shifts that people have already been given.
pub const days_ahead = 28

// How far ahead the days as expected are counted again, to choose among seatings that tie.
pub const days_in_a_tie = 364

// What one crew's entry costs, or the sum for all the crews. Costs are compared a count at a time,
// so each count matters only if those above it tie.
pub data Cost {
  lost_shifts: Int = 0,            // the workers' shifts that are lost to bridging in `days_ahead`
  days_changed: Int = 0,           // how many of `days_ahead` come after the days as expected
  days_changed_in_a_tie: Int = 0,  // the same for `days_in_a_tie`
}

Cost is Ordered

pub fn of(lost_shifts: Int, days_as_expected: Size) -> Cost {
  Cost {
    lost_shifts,
    days_changed: days_ahead - min(days_as_expected, days_ahead),
    days_changed_in_a_tie: days_in_a_tie - days_as_expected,
  }
}

pub fn Cost.plus(self, other: Cost) -> Cost {
  Cost {
    lost_shifts: @lost_shifts + other.lost_shifts,
    days_changed: @days_changed + other.days_changed,
    days_changed_in_a_tie: @days_changed_in_a_tie + other.days_changed_in_a_tie,
  }
}

// Packs the counts into one number for a solver. Sums of these compare as sums of costs do, since
// one of each count outweighs the most that all the crews together can have of the next.
pub fn Cost.packed(self, crews: Size) -> Int {
  @first_two_packed(crews) * (days_in_a_tie * crews + 1) + @days_changed_in_a_tie
}

pub fn Cost.first_two_packed(self, crews: Size) -> Int {
  @lost_shifts * (days_ahead * crews + 1) + @days_changed
}
