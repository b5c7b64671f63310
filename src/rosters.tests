import ./plan_reader
import ./samples { factory_with, strip }

const fortnight = "period 2027-03-01 to 2027-03-14"

fn crew_strips(plan: Plan) -> List<Text> { build(plan).crews.map(each => strip(plan, each)) }

fn worker_strips(plan: Plan) -> List<Text> { build(plan).workers.map(each => strip(plan, each)) }

test "crews rotate through the rows, and a crew that isn't named is stood down" {
  plan = factory_with([fortnight, "changeover 2027-03-01 two A B"])
  expect crew_strips(plan) == ["EEEEE--LLLLL--", "LLLLL--EEEEE--", "--------------"]
  expect build(plan).gaps == []
}

test "a crew is bridged across a changeover, by shifts from before the period too" {
  plan = factory_with([
    "period 2027-03-08 to 2027-03-14",
    "changeover 2027-03-01 weekend-nights A",
    "changeover 2027-03-08 earlies A",
  ])
  expect worker_strips(plan)[..2] == ["bEEEE--", "bEEEE--"]
  expect build(plan).gaps is [Gap { cause: :crew_bridging(:rest), working: 0, missing: [0, 1], .. }]
}

test "a transferred worker is bridged, and their new crew works on" {
  plan = factory_with([fortnight, "changeover 2027-03-01 two A B", "transfer 2027-03-03 Bo to A"])
  expect worker_strips(plan)[1..4] == ["EEEEE--LLLLL--", "LLbEE--LLLLL--", "LLLLL--EEEEE--"]
  expect build(plan).gaps is [Gap { cause: :workers_bridging, working: 2, missing: [2], .. }]
}

test "a shutdown cancels the night that runs into it, and the pattern keeps turning" {
  plan = factory_with([
    fortnight,
    "changeover 2027-03-01 three A B C",
    "shutdown 2027-03-05 to 2027-03-09 06:00",
  ])
  expect crew_strips(plan) == ["EEEEx--xNNNN--", "NNNxx--xLLLL--", "LLLLx--xEEEE--"]
  expect build(plan).gaps == []
}

test "a row with no crew, or with an empty one, is uncovered" {
  plan =
    factory_with(["period 2027-03-01 to 2027-03-01", "crew D:", "changeover 2027-03-01 three A D"])
  expect build(plan).gaps.map(gap => gap.cause) == [:empty_crew, :no_crew]
}

test "the hour that the clocks skip isn't rest" {
  // From 19:00 on Saturday to 06:00 on Sunday is usually just enough.
  plan = plan_reader.read_plan("""
    {samples.factory}
    period 2027-03-20 to 2027-03-28
    shift D 11:00-19:00 Day
    pattern weekends
    row - - - - - D E
    changeover 2027-03-20 weekends A
    """)
  expect crew_strips(plan)[0] == "DE-----Db"
}
