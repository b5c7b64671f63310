// Solves the assignment problem for costs that are too large for graph.min_cost_assignment.

// Returns the crew in each row, in a cheapest way to give every crew its own. `costs` has what each
// crew costs in the first row, then in the second, and so on.
pub fn cheapest(rows: Size, crews: Size, costs: [Int]) -> List<Size?> {
  require crews <= rows and costs.size == rows * crews

  claim result.size == rows

  // This is the Hungarian method. Rows that are in demand have a price, and with that added to
  // their costs, no crew that has a row would be better off in another.
  var holders: List<Size?> = List.filled(rows, none), prices = List.filled(rows, 0)
  for crew in 0..crews {
    // Find the cheapest chain of moves that starts with this crew and ends in a free row.
    var totals = List.filled_by(rows, row => costs[row * crews + crew] + prices[row])
    var came_from: List<Size?> = List.filled(rows, none)
    var untried: List<Size> = List.filled_by(rows, row => row)
    var row = take_nearest(edit untried, totals, holders)
    while holders[row] is some(holder) {
      to_leave = totals[row] - costs[row * crews + holder] - prices[row]
      for other in untried {
        total = to_leave + costs[other * crews + holder] + prices[other]
        if total < totals[other] {
          totals[other] = total
          came_from[other] = row
        }
      }

      row = take_nearest(edit untried, totals, holders)
    }

    // The rows that were nearer than the free one go up by the difference.
    for other, total in totals { prices[other] += max(totals[row] - total, 0) }

    while came_from[row] is some(previous) {
      holders[row] = holders[previous]
      row = previous
    }

    holders[row] = crew
  }

  holders
}

pub fn total_cost(holders: [Size?], crews: Size, costs: [Int]) -> Int {
  var total = 0
  for row, holder in holders {
    if holder is some(crew) { total += costs[row * crews + crew] }
  }

  total
}

// In a tie it takes a free row, which ends the search sooner.
fn take_nearest(edit untried: List<Size>, totals: [Int], holders: [Size?]) -> Size {
  at = untried.find_min_by(row => (totals[row], holders[row] is not none))
  untried.remove(at else panic("the search ends at a free row, and there is one"))
}
