import ./dates
import ./rosters
import ./samples { factory_with }
import ./stories { Offset, Story }

fn who(code: Str, date: Str, lines: [Str]) -> Text {
  plan = factory_with(["period {date} to {date}"] + lines)
  shift = plan.shifts.find_where(each => each.code == code) else panic("there's a shift {code}")
  text(plan, shift, dates.parse_day(date) else panic("that's a date"))
}

// Cy is stood down, and nobody has the lates.
const wednesday = "2027-03-03"
const earlies_and_nights = "changeover 2027-03-01 three A B"

test "someone is free if they'd work the shift, even if it's cut" {
  line = each("", "breakdown 2027-03-03 14:01 to 2027-03-03 14:02", "cover 2027-03-04 L Cy")
  expect who("L", wednesday, [earlies_and_nights, line]) == "Cy, crew C\n"
}

test "someone isn't free if they work, are away, have a cover line or would lose a shift" {
  line = each(
    "transfer 2027-03-03 Cy to A",
    "sick 2027-03-03 Cy",
    "cover 2027-03-03 E Cy\nshutdown 2027-03-03 06:00 to 2027-03-03 07:00",
    "cover 2027-03-02 N Cy",
    "shutdown 2027-03-03 21:00 to 2027-03-03 22:00",
    "transfer 2027-03-04 Cy to A",
    "cover 2027-03-04 E Cy",
    "changeover 2027-03-04 earlies C",
  )
  expect who("L", wednesday, [earlies_and_nights, line]) == "Nobody is free.\n"
}

test "a bridging day or a canceled shift leaves someone free, with their crew of that date" {
  expect who("N", wednesday, [
    earlies_and_nights,
    "transfer 2027-03-03 Bo to A",
    "transfer 2027-03-04 Bo to B",
  ]) == "Bo, crew A\nCy, crew C\n"
  expect who("L", wednesday, [
    earlies_and_nights,
    "shutdown 2027-03-03 06:00 to 2027-03-03 07:00",
    "leave 2027-03-04 Al",
  ]) == "Al, crew A\nCy, crew C\n"
}

test "nobody is free for a shift that no row has" {
  expect who("L", "2027-03-06", [earlies_and_nights]) == "Nobody is free.\n"
}

test "a shift that would be lost on the 28th day counts, and one on the 29th doesn't" {
  // A night on March 3 would be too close to an early on either date.
  (date, expected) = each(("2027-03-31", "Nobody is free.\n"), ("2027-04-01", "Cy, crew C\n"))
  var plan = factory_with([
    "period 2027-03-03 to 2027-03-03",
    "pattern nights\nrow N N N N N - -",
    "changeover 2027-03-01 nights A",
    "changeover {date} earlies C",
    "transfer 2027-03-01 Bo to A\ntransfer 2027-03-01 Bea to A",
  ])
  plan.limits.rest_after_nights = 700 * 60
  expect text(plan, shift: 2, day: plan.period.first) == expected
}

test "it looks ahead of the last date that a plan can have" {
  expect who("L", "9998-12-31", ["changeover 9998-12-28 three A B"]) == "Cy, crew C\n"
}

test "those who are free are those for whom a cover line would work out" (
  story: Story,
  at: Offset,
  row: u8,
) {
  plan = story.plan()
  day = plan.period.first + (story.events.first().map(event => max(event.at, 0)) else at)
  ahead = Plan { ..plan, period: Period { first: plan.period.first, last: plan.period.last + 40 } }
  roster = rosters.build(ahead)
  rows = samples.rows_on(plan, roster.seatings, day)
  shift = if rows.is_empty() { 0 } else { rows[Int(row) % rows.size].1.shift }

  var expected = ""
  for index, worker in plan.workers {
    now = roster.workers[index]
    if now.on(day) is :work(_) or worker.covers.has(day) { continue }
    var asked = copy ahead
    asked.workers[index].covers[day] = shift
    then = rosters.build(asked).workers[index]
    later = Period { first: day + 1, last: day + 28 }
    if then.on(day) is :work(duty)
        and duty.shift == shift
        and now.duties_in(later).all(kept => then.duties_in(later).has(kept)) {
      expected.add("{worker.name}, crew {plan.crews[worker.crew_on(day)]}\n")
    }
  }

  expect text(plan, shift, day) == if expected.is_empty() { "Nobody is free.\n" } else { expected }
}

test "overtime counts in who is free, whether it's the day before or would follow the cover" {
  (lines, expected) = each(
    ("cover 2027-03-02 L Cy\novertime 2027-03-02 5h Cy", "Cy, crew C\n"),
    ("cover 2027-03-02 L Cy\novertime 2027-03-02 5h1m Cy", "Nobody is free.\n"),
    ("cover 2027-03-04 L Cy\novertime 2027-03-03 5h Cy", "Cy, crew C\n"),
    ("cover 2027-03-04 L Cy\novertime 2027-03-03 5h1m Cy", "Nobody is free.\n"),
    ("cover 2027-03-04 L Cy\novertime 2027-03-04 8h Cy", "Cy, crew C\n"),
  )
  expect who("L", wednesday, [earlies_and_nights, lines]) == expected
}
