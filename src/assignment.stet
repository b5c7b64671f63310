// Gives each crew its own row, at the least total cost. It takes two solvers, as neither would do
// alone:
// - graph's takes costs of 32 bits, which have room for only the first two counts.
// - `hungarian` takes all three, but breaks ties differently. Each run works out a plan's history
//   again, and people have worked the rows that graph's gave. So those stand unless this one finds
//   rows that are strictly cheaper.
import graph
import ./entry_costs { Cost }

// Returns the crew in each row, and the total cost. `costs` has what each crew costs in the first
// row, then in the second, and so on.
pub fn cheapest(rows: Size, crews: Size, costs: [Cost]) -> (List<Size?>, Cost) {
  claim result.0.size == rows

  standing = by_first_two_counts(rows, crews, costs)
  exact = hungarian(rows, crews, costs.map(cost => cost.packed(crews)))
  least = total_cost(exact, crews, costs)
  (if least < total_cost(standing, crews, costs) { exact } else { standing }, least)
}

fn by_first_two_counts(rows: Size, crews: Size, costs: [Cost]) -> List<Size?> {
  claim result.size == rows

  packed = costs.map(cost => {
    u32.of(cost.first_two_packed(crews))
      else panic("a crew's size times the number of crews is under 5 million")
  })

  graph.min_cost_assignment(rows, crews, packed).map(holder => holder.map(crew => Size(crew)))
}

fn total_cost(holders: [Size?], crews: Size, costs: [Cost]) -> Cost {
  var total = Cost {}
  for row, holder in holders {
    if holder is some(crew) { total = total.plus(costs[row * crews + crew]) }
  }

  total
}

// Returns the crew in each row, by the Hungarian method.
fn hungarian(rows: Size, crews: Size, costs: [Int]) -> List<Size?> {
  require crews <= rows and costs.size == rows * crews

  claim result.size == rows

  // Rows that are in demand have a price, and with that added to
  // their costs, no crew that has a row would be better off in another.
  var holders: List<Size?> = List.filled(rows, none), prices = List.filled(rows, 0)
  for crew in 0..crews {
    // Find the cheapest chain of moves that starts with this crew and ends in a free row.
    var totals = List.filled_by(rows, row => costs[row * crews + crew] + prices[row])
    var came_from: List<Size?> = List.filled(rows, none)
    var untried: List<Size> = List.filled_by(rows, row => row)
    var row = take_nearest(edit untried, totals, holders)
    while holders[row] is some(holder) {
      to_leave = totals[row] - costs[row * crews + holder] - prices[row]
      for other in untried {
        total = to_leave + costs[other * crews + holder] + prices[other]
        if total < totals[other] {
          totals[other] = total
          came_from[other] = row
        }
      }

      row = take_nearest(edit untried, totals, holders)
    }

    // The rows that were nearer than the free one go up by the difference.
    for other, total in totals { prices[other] += max(totals[row] - total, 0) }

    while came_from[row] is some(previous) {
      holders[row] = holders[previous]
      row = previous
    }

    holders[row] = crew
  }

  holders
}

// In a tie it takes a free row, which ends the search sooner.
fn take_nearest(edit untried: List<Size>, totals: [Int], holders: [Size?]) -> Size {
  at = untried.find_min_by(row => (totals[row], holders[row] is not none))
  untried.remove(at else panic("the search ends at a free row, and there is one"))
}
