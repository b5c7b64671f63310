import ./rosters
import ./samples { factory_with, strip }

const first_week = "period 2027-03-01 to 2027-03-07"

// Ann and Al are on the earlies, Bo and Bea on the lates, and Cy is stood down.
const two_shifts = "changeover 2027-03-01 two A B"

fn strip_of(name: Str, lines: [Str]) -> Text {
  plan = factory_with(lines)
  index = plan.workers.find_where(worker => worker.name == name) else panic("there's a {name}")
  strip(plan, rosters.build(plan).workers[index])
}

test "leave replaces shifts, and leaves days off, bridging days and canceled shifts" {
  expect strip_of("Bo", [
    first_week,
    two_shifts,
    "transfer 2027-03-02 Bo to A",
    "shutdown 2027-03-04",
    "leave 2027-03-02 to 2027-03-07 Bo",
    "sick 2027-03-04 to 2027-03-06 Bo",
  ]) == "Lblxs--"
}

test "a night that starts on the eve of leave is worked" {
  expect strip_of("Bo", [first_week, "changeover 2027-03-01 three A B", "leave 2027-03-03 Bo"])
    == "NNlNN--"
}

test "time away is rest, and saves a bridging day" {
  (line, expected) = each(
    ("", "LLbEE--"),
    ("sick 2027-03-02 Bo", "LsEEE--"),
    ("leave 2027-03-02 to 2027-03-03 Bo", "LllEE--"),
  )
  expect strip_of("Bo", [first_week, two_shifts, "transfer 2027-03-03 Bo to A", line]) == expected
}

test "a crew's bridging day stays, even for workers who are back from leave" {
  expect strip_of("Ann", [
    "period 2027-03-06 to 2027-03-10",
    "changeover 2027-03-01 weekend-nights A",
    "changeover 2027-03-08 earlies A",
    "leave 2027-03-01 to 2027-03-07 Ann",
    "leave 2027-03-01 to 2027-03-07 Al",
  ]) == "llbEE"
}

test "someone who was away wasn't on the night that's canceled" {
  expect strip_of("Ann", [
    first_week,
    "shift K 01:00-04:00 Kiln watch",
    "pattern both\nrow N N N N N - -\nrow K K K K K - -",
    "changeover 2027-03-01 both A B",
    "transfer 2027-03-03 Ann to B",
    "shutdown 2027-03-03 04:00 to 2027-03-03 05:00",
    "leave 2027-03-02 Ann",
  ]) == "NxKKK--"
}
