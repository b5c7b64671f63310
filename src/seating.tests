import ./plans
import ./rosters
import ./samples { factory_with, strip }
import ./stories { Story }

fn crew_strips(lines: [Str]) -> List<Text> {
  plan = factory_with(lines)
  rosters.build(plan).crews.map(each => strip(plan, each))
}

const first_week = "period 2027-03-01 to 2027-03-07"

test "crews stay on the shifts that they expected, in whatever order they're named" {
  order = each("A B C", "C B A", "B C A")
  expect crew_strips([
    first_week,
    "changeover 2027-03-01 two A B",
    "changeover 2027-03-03 three {order}",
  ]) == ["EEEEE--", "LLLLL--", "--NNN--"]
}

test "a changeover to the same pattern moves nobody" {
  lines: List<Str> = ["period 2027-03-01 to 2027-04-30", "changeover 2027-03-01 three A B C"]
  expect crew_strips(lines + ["changeover 2027-03-18 three C A B"]) == crew_strips(lines)
}

test "when someone has to lose a shift, it's the smaller crew" {
  // Neither the late crew nor the night crew can work Wednesday's early, and C is the smaller.
  lines: List<Str> = [first_week, "changeover 2027-03-03 two B C"]
  expect crew_strips(lines + ["changeover 2027-03-01 three A C B"])[1..] == ["LLLLL--", "NNbEE--"]
}

test "a new crew enters where its transferred workers can follow it" {
  // B was expecting the lates, but its workers are now in C.
  expect crew_strips([
    first_week,
    "pattern doubled\nrow E E E E E - -\nrow E E E E E - -\nrow L L L L L - -",
    "changeover 2027-03-01 two A B",
    "changeover 2027-03-03 doubled A B C",
    "transfer 2027-03-03 Bo to C",
    "transfer 2027-03-03 Bea to C",
  ]) == ["EEEEE--", "LL-----", "--LLL--"]
}

test "a pattern that isn't tied to the week is entered on a day that needs no bridging" {
  // It also keeps the Monday and Tuesday off that the crew was expecting.
  expect crew_strips([
    "period 2027-03-01 to 2027-03-12",
    "pattern threes\nrow E E E - - -",
    "changeover 2027-03-01 weekend-nights A",
    "changeover 2027-03-08 threes A",
  ])[0] == "--NNNNN---EE"
}

test "a night that's canceled after midnight still counts in that date's choice" {
  // Fresh from a night, the crew enters on its days off. Rested, it enters on the earlies.
  (shutdown, expected) = each(
    ("", "NN---EE"),
    ("shutdown 2027-03-03 00:01 to 2027-03-03 05:30", "Nx---EE"),
    ("shutdown 2027-03-03 00:00 to 2027-03-03 05:30", "NxEEE--"),
  )
  expect crew_strips([
    first_week,
    "pattern nights\nrow N N N N N - -",
    "pattern threes\nrow E E E - - -",
    "changeover 2027-03-01 nights A",
    "changeover 2027-03-03 threes A",
    shutdown,
  ])[0] == expected
}

test "a night that wouldn't have been worked doesn't count in the choice, canceled or not" {
  // Tuesday's night would be Cy's sixth shift in a row, whether or not it's the crew's too.
  crew = each("A", "C")
  expect crew_strips([
    "period 2027-03-03 to 2027-03-07",
    "pattern nights\nrow N N N N N - -",
    "pattern threes\nrow E E E - - -",
    "changeover 2027-02-25 weekend-nights {crew}",
    "transfer 2027-02-25 Cy to {crew}",
    "changeover 2027-03-01 nights C",
    "transfer 2027-03-01 Cy to C",
    "changeover 2027-03-03 threes B",
    "transfer 2027-03-03 Cy to B",
    each("", "shutdown 2027-03-03 05:00 to 2027-03-03 05:30"),
  ])[1] == "EEE--"
}

// Works four weeks from `place` in copies of the real diaries, and counts the shifts not worked.
fn shifts_lost(
  plan: Plan,
  roster: rosters.Roster,
  changeover: Changeover,
  crew: Size,
  place: Place,
) -> Int {
  var lost = 0
  for index, worker in plan.workers {
    if worker.crew_on(changeover.day) != crew { continue }
    var of_crew = roster.crews[crew].diary, own = roster.workers[index].diary
    for days in 0..28 {
      shift = plan.patterns[changeover.pattern].shift_after(place, days) else continue
      duty = patterns.duty_on(plan.shifts, shift, plan.clocks, changeover.day + days) else continue
      if samples.is_shut_during(plan, duty) { continue }
      if of_crew.offer(duty) is not none or own.offer(duty) is not none { lost += 1 }
    }
  }

  lost
}

// Returns every way to give each of the crews its own row.
fn ways_to_seat(crews: Size, rows: Size) -> List<List<Size>> {
  var ways: List<List<Size>> = [[]]
  for _ in 0..crews {
    var longer = List<List<Size>>()
    for way in ways {
      for row in 0..rows {
        if not way.has(row) { longer.push(way + [row]) }
      }
    }

    ways = longer
  }

  ways
}

test "no other seating loses fewer shifts, given the shutdowns that have started" (story: Story) {
  whole_plan = story.plan()
  for chosen in rosters.build(whole_plan).seatings[1..] {
    changeover = chosen.changeover
    plan = samples.as_known_at(whole_plan, dates.minute_at(whole_plan.clocks, changeover.day, 0))
    eve = plans.Period { first: plan.changeovers[0].day, last: changeover.day - 1 }
    before = rosters.build(Plan { ..plan, period: eve })
    chosen_rows: List<Size> = changeover.crews.map(crew => {
      chosen.crews_by_row.find_where(seated => seated == crew) else panic("every crew has a row")
    })

    pattern = plan.patterns[changeover.pattern]
    var losses = Map<(Size, List<Size>), Int>()
    for column in pattern.columns_for(changeover.day) {
      by_crew = changeover.crews.map(crew => List.filled_by(pattern.row_count(), row => {
        shifts_lost(plan, before, changeover, crew, Place { row, column })
      }))

      for rows in ways_to_seat(changeover.crews.size, pattern.row_count()) {
        var lost = 0
        for at, row in rows { lost += by_crew[at][row] }
        losses[(column, rows)] = lost
      }
    }

    expect losses.get((chosen.column, chosen_rows)) == losses.values().min()
  }
}
