import ./samples { ways_to_seat }

type Rows = Int where 1 <= it <= 5
type SmallCost = Int where 0 <= it <= 9

test "no way to give each crew a row is cheaper" (rows: Rows, drawn: [SmallCost; 25]) {
  crews = each(0..=rows)
  costs = drawn[..rows * crews].map(cost => cost * (1 << 40))
  holders = hungarian(rows, crews, costs)
  expect holders.filter_map(holder => holder).sorted() == List.filled_by(crews, crew => crew)

  chosen: List<Size> =
    List.filled_by(crews, crew => holders.find(crew) else panic("each has a row"))
  total = total_of(chosen, costs)
  expect ways_to_seat(crews, rows).all(way => total <= total_of(way, costs))
}

fn total_of(rows_by_crew: [Size], costs: [Int]) -> Int {
  var total = 0
  for crew, row in rows_by_crew { total += costs[row * rows_by_crew.size + crew] }
  total
}
