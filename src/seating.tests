import ./rosters
import ./samples { factory_with, strip }

fn crew_strips(lines: [Str]) -> List<Text> {
  plan = factory_with(lines)
  rosters.build(plan).crews.map(each => strip(plan, each))
}

const first_week = "period 2027-03-01 to 2027-03-07"

test "crews stay on the shifts that they expected, in whatever order they're named" {
  order = each("A B C", "C B A", "B C A")
  expect crew_strips([
    first_week,
    "changeover 2027-03-01 two A B",
    "changeover 2027-03-03 three {order}",
  ]) == ["EEEEE--", "LLLLL--", "--NNN--"]
}

test "a changeover to the same pattern moves nobody" {
  lines: List<Str> = ["period 2027-03-01 to 2027-04-30", "changeover 2027-03-01 three A B C"]
  expect crew_strips(lines + ["changeover 2027-03-18 three C A B"]) == crew_strips(lines)
}

test "when someone has to lose a shift, it's the smaller crew" {
  // Neither the late crew nor the night crew can work Wednesday's early, and C is the smaller.
  lines: List<Str> = [first_week, "changeover 2027-03-03 two B C"]
  expect crew_strips(lines + ["changeover 2027-03-01 three A C B"])[1..] == ["LLLLL--", "NNbEE--"]
}

test "a new crew enters where its transferred workers can follow it" {
  // B was expecting the lates, but its workers are now in C.
  expect crew_strips([
    first_week,
    "pattern doubled\nrow E E E E E - -\nrow E E E E E - -\nrow L L L L L - -",
    "changeover 2027-03-01 two A B",
    "changeover 2027-03-03 doubled A B C",
    "transfer 2027-03-03 Bo to C",
    "transfer 2027-03-03 Bea to C",
  ]) == ["EEEEE--", "LL-----", "--LLL--"]
}

test "a pattern that isn't tied to the week is entered on a day that needs no bridging" {
  // It also keeps the Monday and Tuesday off that the crew was expecting.
  expect crew_strips([
    "period 2027-03-01 to 2027-03-12",
    "pattern threes\nrow E E E - - -",
    "changeover 2027-03-01 weekend-nights A",
    "changeover 2027-03-08 threes A",
  ])[0] == "--NNNNN---EE"
}
