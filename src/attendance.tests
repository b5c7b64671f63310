import ./rosters
import ./samples { factory_with, strip }

const first_week = "period 2027-03-01 to 2027-03-07"

// Ann and Al are on the earlies, Bo and Bea on the lates, and Cy is stood down.
const two_shifts = "changeover 2027-03-01 two A B"

// Returns the worker's dates in the period, and what came of their cover lines.
fn dates_of(name: Str, lines: [Str]) -> (Text, List<Outcome>) {
  plan = factory_with(lines)
  index = plan.workers.find_where(worker => worker.name == name) else panic("there's a {name}")
  roster = rosters.build(plan)
  (strip(plan, roster.workers[index]), roster.outcomes[index].values())
}

fn strip_of(name: Str, lines: [Str]) -> Text { dates_of(name, lines).0 }

test "leave replaces shifts, and leaves days off, bridging days and canceled shifts" {
  expect strip_of("Bo", [
    first_week,
    two_shifts,
    "transfer 2027-03-02 Bo to A",
    "shutdown 2027-03-04",
    "leave 2027-03-02 to 2027-03-07 Bo",
    "sick 2027-03-04 to 2027-03-06 Bo",
  ]) == "Lblxs--"
}

test "a night that starts on the eve of leave is worked" {
  expect strip_of("Bo", [first_week, "changeover 2027-03-01 three A B", "leave 2027-03-03 Bo"])
    == "NNlNN--"
}

test "time away is rest, and saves a bridging day" {
  (line, expected) = each(
    ("", "LLbEE--"),
    ("sick 2027-03-02 Bo", "LsEEE--"),
    ("leave 2027-03-02 to 2027-03-03 Bo", "LllEE--"),
  )
  expect strip_of("Bo", [first_week, two_shifts, "transfer 2027-03-03 Bo to A", line]) == expected
}

test "a crew's bridging day stays, even for workers who are back from leave" {
  expect strip_of("Ann", [
    "period 2027-03-06 to 2027-03-10",
    "changeover 2027-03-01 weekend-nights A",
    "changeover 2027-03-08 earlies A",
    "leave 2027-03-01 to 2027-03-07 Ann",
    "leave 2027-03-01 to 2027-03-07 Al",
  ]) == "llbEE"
}

test "someone who was away wasn't on the night that's canceled" {
  expect strip_of("Ann", [
    first_week,
    "shift K 01:00-04:00 Kiln watch",
    "pattern both\nrow N N N N N - -\nrow K K K K K - -",
    "changeover 2027-03-01 both A B",
    "transfer 2027-03-03 Ann to B",
    "shutdown 2027-03-03 04:00 to 2027-03-03 05:00",
    "leave 2027-03-02 Ann",
  ]) == "NxKKK--"
}

test "cover is refused for the first reason that applies, and then changes nothing" {
  (lines, expected) = each(
    ("cover 2027-03-03 N Bo\nleave 2027-03-03 Bo", Outcome.no_such_shift),
    ("cover 2027-03-06 L Bo", Outcome.no_such_shift),
    ("cover 2027-03-03 L Bo\nsick 2027-03-03 Bo", Outcome.away),
    ("cover 2027-03-03 E Bo\nleave 2027-03-03 Bo", Outcome.away),
    ("cover 2027-03-03 E Bo\ntransfer 2027-03-03 Bo to A", Outcome.already_on_it),
    ("cover 2027-03-03 E Bo", Outcome.breaks(:rest)),
    ("cover 2027-03-03 E Bo\nshutdown 2027-03-03 06:00 to 2027-03-03 07:00", Outcome.breaks(:rest)),
  )
  without = strip_of("Bo", [first_week, two_shifts, "#{lines}"])
  expect dates_of("Bo", [first_week, two_shifts, lines]) == (without, [expected])
}

test "a free date that's too short to be a day off doesn't make room for cover" {
  // Before Sunday's early, Ann has 40 hours of rest and Bo has 32.
  (name, expected) =
    each(("Ann", ("EEEEE-+E", Outcome.accepted)), ("Bo", ("LLLLL--", Outcome.breaks(:shifts))))
  expect dates_of(name, [
    first_week,
    "limit day-off 35h",
    "pattern sundays\nrow E E E E E - -\nrow L L L L L - -\nrow - - - - - - E\nrow - - - - - - -",
    "changeover 2027-03-01 sundays A B",
    "cover 2027-03-07 E {name}",
  ]) == (expected.0, [expected.1])
}

test "cover counts in the limits, even from before the period" {
  expect strip_of("Ann", ["period 2027-03-03 to 2027-03-07", two_shifts, "cover 2027-03-02 L Ann"])
    == "bEE--"
}

test "cover can take the place of a bridging day, and a row needs no crew to be covered" {
  expect strip_of("Bo", [
    first_week,
    "changeover 2027-03-01 three A B",
    "transfer 2027-03-03 Bo to A",
    "cover 2027-03-03 N Bo",
    "cover 2027-03-04 N Bo",
  ]) == "NN+N+Nb--"
  expect strip_of("Cy", [first_week, "changeover 2027-03-01 two A", "cover 2027-03-02 L Cy"])
    == "-+L-----"
}

test "cover replaces the worker's own shift even if it's canceled or cut" {
  (stoppage, expected) = each(
    ("shutdown 2027-03-02 21:00 to 2027-03-02 22:00", ("ExEEE--", Outcome.canceled)),
    ("breakdown 2027-03-02 14:00 to 2027-03-02 15:00", ("ExEEE--", Outcome.canceled)),
    ("breakdown 2027-03-02 19:00 to 2027-03-02 20:00", ("E+LEEE--", Outcome.accepted)),
    ("breakdown 2027-03-02 19:01 to 2027-03-02 20:00", ("E+LbEE--", Outcome.accepted)),
    ("shutdown 2027-03-02 06:00 to 2027-03-02 14:00", ("E+LbEE--", Outcome.accepted)),
  )
  expect dates_of("Ann", [first_week, two_shifts, "cover 2027-03-02 L Ann", stoppage])
    == (expected.0, [expected.1])
}

test "a crew doesn't work a shift that it's bridged for, so a rested worker can cover it" {
  expect strip_of("Cy", [
    "period 2027-03-08 to 2027-03-09",
    "changeover 2027-03-01 weekend-nights A",
    "changeover 2027-03-08 earlies A",
    "transfer 2027-03-08 Cy to A",
    "cover 2027-03-08 E Cy",
  ]) == "+EE"
}

test "a shift that the clocks skip can't be covered" {
  expect dates_of("Cy", [
    "period 2027-03-27 to 2027-03-28",
    "shift C 02:00-02:50 Check",
    "pattern checks\nrow - - - - - C C",
    "changeover 2027-03-27 checks A",
    "cover 2027-03-27 C Cy",
    "cover 2027-03-28 C Cy",
  ]) == ("+C-", [:accepted, :no_such_shift])
}

test "a stoppage doesn't put cover in the place of a bridging day that's already over" {
  // Ann's kiln watch on Wednesday would end at 04:00, while she's still on Tuesday's night.
  (stoppage, expected) = each(
    ("", "NNbKK--"),
    ("shutdown 2027-03-03 04:00 to 2027-03-03 05:00", "NxbKK--"),
    ("breakdown 2027-03-03 04:00 to 2027-03-03 05:00", "NNbKK--"),
    ("shutdown 2027-03-03 03:59 to 2027-03-03 05:00", "Nx+SbK--"),
    ("breakdown 2027-03-03 03:59 to 2027-03-03 05:00", "NN+SbK--"),
  )
  expect strip_of("Ann", [
    first_week,
    "shift K 01:00-04:00 Kiln watch",
    "shift S 16:00-20:00 Short",
    "pattern all\nrow N N N N N - -\nrow K K K K K - -\nrow S S S S S - -",
    "changeover 2027-03-01 all A B",
    "transfer 2027-03-03 Ann to B",
    "cover 2027-03-03 S Ann",
    stoppage,
  ]) == expected
}

test "a stand-in was on a night until it was canceled, as its crew was" {
  (stoppage, expected) =
    each(("", "K+NbKK--"), ("shutdown 2027-03-03 04:00 to 2027-03-03 05:00", "KxbKK--"))
  expect strip_of("Bo", [
    first_week,
    "shift K 01:00-04:00 Kiln watch",
    "pattern both\nrow N N N N N - -\nrow K K K K K - -",
    "changeover 2027-03-01 both A B",
    "cover 2027-03-02 N Bo",
    stoppage,
  ]) == expected
}

test "rest counts from the end of overtime, even from before the period" {
  (lines, expected) = each(
    ("overtime 2027-03-02 5h Ann", "E»EEE--"),
    ("overtime 2027-03-02 5h1m Ann", "E»bEE--"),
    ("overtime 2027-03-01 5h1m Ann", "bEEE--"),
    ("overtime 2027-03-02 8h Ann\nshutdown 2027-03-02 19:00 to 2027-03-02 19:01", "E»EEE--"),
    ("overtime 2027-03-02 8h Ann\nbreakdown 2027-03-02 19:01 to 2027-03-02 19:02", "E»bEE--"),
    ("overtime 2027-03-02 8h Ann\novertime 2027-03-03 8h Ann", "E»bEE--"),
    ("overtime 2027-03-02 8h Ann\ncover 2027-03-03 L Ann", "E»+LbE--"),
    ("overtime 2027-03-02 8h Al", "EEEE--"),
  )
  expect strip_of("Ann", ["period 2027-03-02 to 2027-03-07", two_shifts, lines]) == expected
}

test "cover is refused if overtime leaves too little rest before it" {
  (length, expected) =
    each(("5h", ("L»+L-----", Outcome.accepted)), ("5h1m", ("L»------", Outcome.breaks(:rest))))
  expect dates_of("Bo", [
    first_week,
    two_shifts,
    "transfer 2027-03-02 Bo to C",
    "overtime 2027-03-01 {length} Bo",
    "cover 2027-03-02 L Bo",
  ]) == (expected.0, [expected.1])
}

test "the rest after nights and a day off count from the end of overtime too" {
  (limit, length, expected) = each(
    ("rest-after-nights 47h", "1h", "N»--E"),
    ("rest-after-nights 47h", "1h1m", "N»--b"),
    ("day-off 47h", "1h", "N»--E"),
    ("day-off 47h", "1h1m", "N»--b"),
  )
  expect strip_of("Ann", [
    "period 2027-03-05 to 2027-03-08",
    "limit {limit}",
    "pattern nights\nrow N N N N N - -",
    "changeover 2027-03-01 nights A",
    "changeover 2027-03-08 earlies A",
    "overtime 2027-03-05 {length} Ann",
  ]) == expected
}

test "a stoppage of either kind ends overtime, and leaves the shift whole" {
  (from, minutes) = each(("14:00", 0), ("14:01", 1), ("15:59", 119), ("16:00", 120), ("16:01", 120))
  plan = factory_with([
    "period 2027-03-01 to 2027-03-01",
    two_shifts,
    "overtime 2027-03-01 2h Ann",
    "{each("shutdown", "breakdown")} 2027-03-01 {from} to 2027-03-01 16:30",
    "breakdown 2027-03-01 16:15",
  ])
  ann = rosters.build(plan).workers[0]
  expect ann.on(plan.period.first) is :work(Duty { uncut_end: none, .. })
  expect ann.minutes_in(plan.period) == 480 + minutes
}

test "overtime is no extra shift, and fills no open place" {
  plan = factory_with([
    first_week,
    two_shifts,
    "overtime 2027-03-01 1h Ann",
    "overtime 2027-03-05 8h Ann",
    "cover 2027-03-05 N Ann",
    "sick 2027-03-05 Bo",
  ])
  roster = rosters.build(plan)
  expect [roster.crews[0], roster.workers[0]].map(each => strip(plan, each))
    == ["EEEEE--", "E»EEEE»--"]
  expect roster.gaps.map(gap => (gap.working, gap.missing)) == [(1, [2])]
}

test "a stoppage doesn't put cover in the place of a past bridging day by ending overtime" {
  // Ann's kiln watch on Wednesday would end at 04:00. Only her overtime is too close to the cover.
  (stoppage, expected) = each(
    ("", "NN»bKK--"),
    ("shutdown 2027-03-03 06:30 to 2027-03-03 07:00", "NN»bKK--"),
    ("shutdown 2027-03-03 06:00 to 2027-03-03 07:00", "NNbKK--"),
    ("shutdown 2027-03-03 04:00 to 2027-03-03 05:00", "NxbKK--"),
    ("breakdown 2027-03-03 04:00 to 2027-03-03 05:00", "NNbKK--"),
    ("shutdown 2027-03-03 03:59 to 2027-03-03 05:00", "Nx+SbK--"),
    ("breakdown 2027-03-03 03:59 to 2027-03-03 05:00", "NN+SbK--"),
  )
  expect strip_of("Ann", [
    first_week,
    "shift K 01:00-04:00 Kiln watch",
    "shift S 18:00-20:00 Short",
    "pattern all\nrow N N N N N - -\nrow K K K K K - -\nrow S S S S S - -",
    "changeover 2027-03-01 all A B",
    "transfer 2027-03-03 Ann to B",
    "overtime 2027-03-02 2h Ann",
    "cover 2027-03-03 S Ann",
    stoppage,
  ]) == expected
}
