import ./limits { Day }
import ./patterns { Pattern }
import ./plans
import ./rosters
import ./samples { crew_strips, factory_with, offer, strip, walk, ways_to_seat }
import ./stories { Story }

const first_week = "period 2027-03-01 to 2027-03-07"

test "crews stay on the shifts that they expected, in whatever order they're named" {
  order = each("A B C", "C B A", "B C A")
  expect crew_strips(factory_with([
    first_week,
    "changeover 2027-03-01 two A B",
    "changeover 2027-03-03 three {order}",
  ])) == ["EEEEE--", "LLLLL--", "--NNN--"]
}

test "a changeover to the same pattern moves nobody" {
  lines: List<Str> = ["period 2027-03-01 to 2027-04-30", "changeover 2027-03-01 three A B C"]
  expect crew_strips(factory_with(lines + ["changeover 2027-03-18 three C A B"]))
    == crew_strips(factory_with(lines))
}

test "when someone has to lose a shift, it's the smaller crew" {
  // Neither the late crew nor the night crew can work Wednesday's early, and C is the smaller.
  lines: List<Str> = [first_week, "changeover 2027-03-03 two B C"]
  expect crew_strips(factory_with(lines + ["changeover 2027-03-01 three A C B"]))[1..]
    == ["LLLLL--", "NNbEE--"]
}

test "a new crew enters where its transferred workers can follow it" {
  // B was expecting the lates, but its workers are now in C.
  expect crew_strips(factory_with([
    first_week,
    "pattern doubled\nrow E E E E E - -\nrow E E E E E - -\nrow L L L L L - -",
    "changeover 2027-03-01 two A B",
    "changeover 2027-03-03 doubled A B C",
    "transfer 2027-03-03 Bo to C",
    "transfer 2027-03-03 Bea to C",
  ])) == ["EEEEE--", "LL-----", "--LLL--"]
}

test "a pattern that isn't tied to the week is entered on a day that needs no bridging" {
  // It also keeps the Monday and Tuesday off that the crew was expecting.
  expect crew_strips(factory_with([
    "period 2027-03-01 to 2027-03-12",
    "pattern threes\nrow E E E - - -",
    "changeover 2027-03-01 weekend-nights A",
    "changeover 2027-03-08 threes A",
  ]))[0] == "--NNNNN---EE"
}

test "a night that's canceled after midnight still counts in that date's choice" {
  // Fresh from a night, the crew enters on its days off. Rested, it enters on the earlies.
  (shutdown, expected) = each(
    ("", "NN---EE"),
    ("shutdown 2027-03-03 00:01 to 2027-03-03 05:30", "Nx---EE"),
    ("shutdown 2027-03-03 00:00 to 2027-03-03 05:30", "NxEEE--"),
  )
  expect crew_strips(factory_with([
    first_week,
    "pattern nights\nrow N N N N N - -",
    "pattern threes\nrow E E E - - -",
    "changeover 2027-03-01 nights A",
    "changeover 2027-03-03 threes A",
    shutdown,
  ]))[0] == expected
}

test "a night that's cut short after midnight counts to its usual end in that date's choice" {
  // Sent home by 03:00, the crew could work the lates. But at 00:00 only the first is known of.
  (time, expected) = each(("00:00", "NNLLL--"), ("00:01", "NN---LL"))
  expect crew_strips(factory_with([
    first_week,
    "pattern nights\nrow N N N N N - -",
    "pattern threes\nrow L L L - - -",
    "changeover 2027-03-01 nights A",
    "changeover 2027-03-03 threes A",
    "breakdown 2027-03-03 {time} to 2027-03-03 01:00",
  ]))[0] == expected
}

test "a night that wouldn't have been worked doesn't count in the choice, canceled or not" {
  // Tuesday's night would be Cy's sixth shift in a row, whether or not it's the crew's too.
  crew = each("A", "C")
  expect crew_strips(factory_with([
    "period 2027-03-03 to 2027-03-07",
    "pattern nights\nrow N N N N N - -",
    "pattern threes\nrow E E E - - -",
    "changeover 2027-02-25 weekend-nights {crew}",
    "transfer 2027-02-25 Cy to {crew}",
    "changeover 2027-03-01 nights C",
    "transfer 2027-03-01 Cy to C",
    "changeover 2027-03-03 threes B",
    "transfer 2027-03-03 Cy to B",
    each("", "shutdown 2027-03-03 05:00 to 2027-03-03 05:30"),
  ]))[1] == "EEE--"
}

test "a crew expects the shifts of the row that it has come to, weeks after it entered" {
  // A entered on the earlies, and has changed rows every week since.
  (monday, expected) = each(("08", "LLLLL--"), ("15", "EEEEE--"), ("22", "LLLLL--"))
  expect crew_strips(factory_with([
    "period 2027-03-{monday} to 2027-03-28",
    "changeover 2027-03-01 two A B",
    "changeover 2027-03-{monday} three A B C",
  ]))[0].starts_with(expected)
}

test "the choice avoids a bridging day on the 28th day, and doesn't see one on the 29th" {
  // A crew that stays as it is has too little rest on March 28, when the clocks go forward.
  (date, is_bridged) = each(("2027-03-01", false), ("2027-02-28", true))
  expect crew_strips(factory_with([
    "period 2027-02-25 to 2027-03-29",
    "shift D 11:00-19:00 Day",
    "pattern turns\nrow D E -",
    "changeover 2027-02-25 turns A",
    "changeover {date} turns A",
  ]))[0].has('b') == is_bridged
}

test "a crew keeps the shift that it expected on the 28th day, in either row" {
  weeks = "- ".repeat(27)
  (first, second) = each(("E", "L"), ("L", "E"))
  expect crew_strips(factory_with([
    "period 2027-03-28 to 2027-03-28",
    "pattern old\nrow {weeks}L",
    "pattern new\nrow {weeks}{first}\nrow {weeks}{second}",
    "changeover 2027-02-01 old A",
    "changeover 2027-03-01 new A",
  ]))[0] == "L"
}

test "a tie is broken by the shift expected on the 364th day, and not by that on the 365th" {
  (days_before, is_counted) = each((363, true), (364, false))
  weeks = "- ".repeat(days_before)
  rest = " -".repeat(370 - days_before)
  rows_taken = ["E", "L"].map(expected => {
    plan = factory_with([
      first_week,
      "pattern old\nrow - - - - - - - {weeks}{expected}{rest}",
      "pattern new\nrow {weeks}E{rest}",
      "row {weeks}L{rest}",
      "changeover 2027-02-22 old A",
      "changeover 2027-03-01 new A",
    ])
    rosters.build(plan).seatings[1].crews_by_row.find(0)
  })

  expect if is_counted { rows_taken == [0, 1] } else { rows_taken[0] == rows_taken[1] }
}

test "crews that tie in every count get the rows that earlier versions gave them" {
  // The order is arbitrary, but a plan's history is worked out again at every run.
  expect crew_strips(factory_with([
    "period 2027-03-08 to 2027-03-14",
    "changeover 2027-03-01 earlies A",
    "changeover 2027-03-08 three A B C",
  ])) == ["EEEEE--", "LLLLL--", "NNNNN--"]
}

test "a lost shift is still weighed rightly among a hundred crews" {
  // Either X or Y loses Wednesday's early after Tuesday's late, and X's cost needs 33 bits.
  others = List.filled_by(98, crew => "c{crew}")
  plan = factory_with([
    "period 2027-03-03 to 2027-03-03",
    "crew X: {List.filled_by(43, worker => "x{worker}").join(", ")}",
    "crew Y: {List.filled_by(42, worker => "y{worker}").join(", ")}",
    others.map(crew => "crew {crew}:").join("\n"),
    "pattern lates\nrow L L L L L - -\nrow L L L L L - -",
    "pattern many\nrow L L L L L - -{"\nrow E E E E E - -".repeat(99)}",
    "changeover 2027-03-01 lates X Y",
    "changeover 2027-03-03 many Y X {others.join(" ")}",
  ])
  expect rosters.build(plan).crews[3..5].map(crew => strip(plan, crew)) == ["L", "b"]
}

test "one lost shift outweighs what all the crews expected" {
  // Staying as they are would keep both crews' 28 days, and cost Cy the early on March 28.
  strips = crew_strips(factory_with([
    "period 2027-02-25 to 2027-03-28",
    "shift D 11:00-19:00 Day",
    "pattern turns\nrow D E -\nrow L L -",
    "changeover 2027-02-25 turns C A",
    "changeover 2027-03-01 turns C A",
  ]))
  expect not strips.any(days => days.has('b'))
}

test "the choice counts a night that only the crew worked, or only its new member" {
  // Either A comes off its night with Cy alone in it, or C was stood down and now has Ann too.
  (crew, moves) = each(("A", "Ann to B,Al to B,Cy to A"), ("C", "Ann to C"))
  plan = factory_with([
    first_week,
    "pattern nights\nrow N N N N N - -",
    "pattern threes\nrow E E E - - -",
    "changeover 2027-03-01 nights A",
    "changeover 2027-03-03 threes {crew}",
    moves.split(',').map(move => "transfer 2027-03-03 {move}").join("\n"),
    each("", "shutdown 2027-03-03 00:01 to 2027-03-03 05:30"),
  ])
  expect rosters.build(plan).seatings[1].column >= 3
}

test "the first changeover starts in the first week of a longer row" {
  expect crew_strips(factory_with([
    first_week,
    "pattern fortnight\nrow E E E E E - - L L L L L - -",
    "changeover 2027-03-01 fortnight A",
  ]))[0] == "EEEEE--"
}

// The rest is a model of the choice, from the README. It tries every seating.

const days_judged = 28
const days_judged_in_a_tie = 364

// Rows of whole weeks start on a Monday, as day 4 was.
fn columns_allowed(pattern: Pattern, day: Day) -> List<Int> {
  List
    .filled_by(pattern.width, column => column)
    .filter(column => pattern.width % 7 != 0 or column % 7 == (day - 4) % 7)
}

// Works four weeks from `place` in copies of the real diaries, and counts the shifts not worked.
fn shifts_lost(
  plan: Plan,
  roster: rosters.Roster,
  changeover: Changeover,
  crew: Size,
  place: Place,
) -> Int {
  var lost = 0
  for index, worker in plan.workers {
    if worker.crew_on(changeover.day) != crew { continue }
    var of_crew = roster.crews[crew].diary, own = roster.workers[index].diary
    for days, due in walk(plan.patterns[changeover.pattern], place, days_judged) {
      shift = due else continue
      whole = patterns.duty_on(plan.shifts, shift, plan.clocks, changeover.day + days) else continue
      duty = samples.what_is_left(plan, whole) else continue
      if offer(edit of_crew, duty) is not none or offer(edit own, duty) is not none { lost += 1 }
    }
  }

  lost
}

// Counts the days before `place` first differs from what the old pattern had ahead for the crew, up
// to `most`.
fn days_kept(
  plan: Plan,
  earlier: Seating,
  changeover: Changeover,
  crew: Size,
  place: Place,
  most: Size,
) -> Int {
  row = earlier.crews_by_row.find(crew) else return 0
  expected = walk(
    plan.patterns[earlier.changeover.pattern],
    Place { row, column: earlier.column },
    changeover.day + most - earlier.changeover.day,
  ).last_items(most)
  due = walk(plan.patterns[changeover.pattern], place, most)
  for day in 0..most {
    if due[day] != expected[day] { return day }
  }

  most
}

fn expect_best_seatings(whole_plan: Plan) {
  seatings = rosters.build(whole_plan).seatings
  for index in 1..seatings.size {
    chosen = seatings[index]
    changeover = chosen.changeover

    // The choice knows only of the stoppages that have started.
    plan = samples.as_known_at(whole_plan, dates.minute_at(whole_plan.clocks, changeover.day, 0))
    eve = plans.Period { first: plan.changeovers[0].day, last: changeover.day - 1 }
    before = rosters.build(Plan { ..samples.without_own_lines(plan), period: eve })
    chosen_rows: List<Size> = changeover.crews.map(crew => {
      chosen.crews_by_row.find_where(seated => seated == crew) else panic("every crew has a row")
    })

    pattern = plan.patterns[changeover.pattern]
    var scores = Map<(Size, List<Size>), (Int, Int, Int, Int)>()
    for column in columns_allowed(pattern, changeover.day) {
      by_crew = changeover.crews.map(crew => List.filled_by(pattern.row_count(), row => {
        place = Place { row, column }
        (
          shifts_lost(plan, before, changeover, crew, place),
          days_kept(plan, seatings[index - 1], changeover, crew, place, days_judged),
          days_kept(plan, seatings[index - 1], changeover, crew, place, days_judged_in_a_tie),
        )
      }))

      for rows in ways_to_seat(changeover.crews.size, pattern.row_count()) {
        var lost = 0, kept = 0, kept_in_a_tie = 0
        for at, row in rows {
          lost += by_crew[at][row].0
          kept += by_crew[at][row].1
          kept_in_a_tie += by_crew[at][row].2
        }

        scores[(column, rows)] = (lost, -kept, -kept_in_a_tie, column)
      }
    }

    expect scores.get((chosen.column, chosen_rows)) == scores.values().min()
  }
}

test "no other seating loses fewer shifts, or as few with more days as expected" (story: Story) {
  expect_best_seatings(story.plan())
}

// A pattern that stays on one shift for weeks at a time, and repeats within a year.
data SlowPattern { rows: RowCount, blocks: Blocks }

type RowCount = Int where 1 <= it <= 4
type Blocks = List<(Week, Weeks)> where 1 <= it.size <= 5
type Weeks = Int where 0 <= it <= 5
type DaysLater = Int where 1 <= it <= 100

table Week | days: Str {
  earlies  | "E E E E E - -"
  lates    | "L L L L L - -"
  nights   | "N N N N N - -"
}

// Each block has four weeks more than it says, so that 28 days can't tell its first weeks apart.
fn SlowPattern.lines(self, name: Str) -> Text {
  var weeks = @blocks.flat_map(((week, extra)) => List.filled(4 + extra, week))
  weeks.grow_to(weeks.size.round_up(@rows), :earlies)
  rows = weeks.chunks(weeks.size / @rows).map(row => "row {row.map(week => week.days).join(" ")}")
  "pattern {name}\n{rows.join("\n")}"
}

// Names as many of the crews as there are rows for.
fn SlowPattern.changeover(self, name: Str, days_later: Int, crews: [Str]) -> Text {
  first = dates.parse_day("2027-03-01") else panic("that's a date")
  "changeover {dates.date_of(first + days_later)} {name} {crews.first_items(@rows).join(" ")}"
}

test "naming a slow pattern again changes nobody's shifts" (slow: SlowPattern, later: DaysLater) {
  crews: List<Str> = ["A", "B", "C"]
  lines = [
    "period 2027-03-01 to 2028-06-30",
    slow.lines("slow"),
    slow.changeover("slow", 0, crews),
  ].join("\n")
  again = slow.changeover("slow", later, crews.first_items(slow.rows).reversed())
  expect crew_strips(factory_with([lines, again])) == crew_strips(factory_with([lines]))
}

test "no other seating is better between slow patterns" (
  first: SlowPattern,
  second: SlowPattern,
  later: DaysLater,
) {
  expect_best_seatings(factory_with([
    "period 2027-03-01 to 2027-06-30",
    first.lines("first"),
    second.lines("second"),
    first.changeover("first", 0, ["A", "B", "C"]),
    second.changeover("second", later, ["C", "A", "B"]),
  ]))
}
