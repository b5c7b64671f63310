// Shifts, and the repeating patterns that are made of them.
import zone { Zone }
import ./dates { ClockTime }
import ./limits { Breach, Day, Duty, Fatigue, Limits }

// If `end` is before `start`, the shift ends on the next date.
pub data Shift { code: Text, name: Text, start: ClockTime, end: ClockTime, is_night: Bool }
  where start != end

// Returns the shift at index `shift` as it falls on `day`, or none if the clocks skip all of it.
pub fn duty_on(shifts: [Shift], shift: Size, clocks: Zone, day: Day) -> Duty? {
  times = shifts[shift]
  start = dates.minute_at(clocks, day, times.start)
  end = dates.minute_at(clocks, if times.end < times.start { day + 1 } else { day }, times.end)
  if start == end { return none }
  Duty { day, shift, start, end, is_night: times.is_night }
}

// A pattern is written as rows of `width` days, with one row for each crew. A crew works along its
// row, then the next, and goes from the last back to the first. `cycle` is the rows end to end,
// with a shift's index for each working day.
pub data Pattern { name: Text, width: Size, cycle: List<Size?> }
  where 0 < width <= cycle.size and cycle.size % width == 0

pub fn Pattern.row_count(self) -> Size { @cycle.size / @width }

// A place in a pattern's cycle.
pub data Place { row: Size, column: Size }

// Returns the shift that's due `days` after a crew was at `place`.
pub fn Pattern.shift_after(self, place: Place, days: Size) -> Size? {
  @cycle[(place.row * @width + place.column + days) % @cycle.size]
}

// Returns the columns in which the pattern may begin on `day`. Rows of whole weeks start on a
// Monday, so that their weekends stay weekends. Other rows aren't tied to the week.
pub fn Pattern.columns_for(self, day: Day) -> List<Size> {
  if @width % 7 != 0 { return List.filled_by(@width, column => column) }
  weekday = dates.date_of(day).weekday() - 1
  List.filled_by(@width / 7, week => week * 7 + weekday)
}

// Returns where the pattern breaks a limit by itself, with no changeover or clock change to blame.
pub fn Pattern.first_breach(self, shifts: [Shift], limits: Limits) -> (Place, Breach)? {
  clocks = Zone.new_utc()
  shifts_per_cycle = @cycle.count(shift => shift is not none)
  var fatigue = Fatigue {}

  // The second time around includes the step from the last row to the first.
  for day in 0..2 * @cycle.size {
    at = day % @cycle.size
    shift = @cycle[at] else continue
    duty = duty_on(shifts, shift, clocks, day) else panic("UTC skips no time")
    place = Place { row: at / @width, column: at % @width }
    if fatigue.offer(limits, duty) is some(breach) { return (place, breach) }

    // A cycle with no day off passes any limit sooner or later.
    if fatigue.shifts > shifts_per_cycle { return (place, :shifts) }
  }

  none
}
