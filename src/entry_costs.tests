type LostShifts = Int where 0 <= it <= 2
type DaysAsExpected = Int where 0 <= it <= days_in_a_tie

// What each of three crews loses and keeps in a seating.
type Entries = [(LostShifts, DaysAsExpected); 3]

// Returns the sum of the costs, and the sum of the numbers that they're packed into.
fn totals(entries: Entries) -> (Cost, Int) {
  var total = Cost {}, packed = 0
  for (lost, kept) in entries {
    total = total.plus(of(lost, kept))
    packed += of(lost, kept).packed(crews: entries.size)
  }

  (total, packed)
}

test "packed costs add up to the same order as the costs" (first: Entries, second: Entries) {
  (one, other) = (totals(first), totals(second))
  expect (one.0 < other.0) == (one.1 < other.1)
}

test "one lost shift outweighs every day that all the crews expected" {
  one_lost = totals([(1, days_in_a_tie), (0, days_in_a_tie), (0, days_in_a_tie)])
  all_changed = totals([(0, 0); 3])
  expect all_changed.0 < one_lost.0 and all_changed.1 < one_lost.1
}
