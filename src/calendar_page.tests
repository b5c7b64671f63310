import ./rosters
import ./samples { cell_texts, factory_with }

test "each date is under its weekday, with its shift's real length" {
  plan = factory_with([
    "period 2027-03-26 to 2027-03-30",
    "changeover 2027-03-22 weekend-nights A",
    "changeover 2027-03-29 earlies A",
    "shutdown 2027-03-30",
  ])
  page = render(plan, plan.workers[0], rosters.build(plan).workers[0])
  cells = page.lines().filter(line => line.starts_with("<td")).flat_map(cell_texts)
  expect page.contains("March 2027: 23:00 hours")
  expect cells.size == 14 and cells[..4] == ["", "", "", ""]
  expect cells[4..9] == [
    "26 Night 22:00–06:00crew A, 8:00 h",
    "27 Night 22:00–06:00crew A, 7:00 h",
    "28 Night 22:00–06:00crew A, 8:00 h",
    "29 Bridging day off",
    "30 Shutdown",
  ]
}

test "leave, sickness and cover are shown as such" {
  plan = samples.ann_away_and_covering()
  page = render(plan, plan.workers[0], rosters.build(plan).workers[0])
  expect page.lines().filter(line => line.starts_with("<td class")).flat_map(cell_texts)
    == ["1 Leave day", "2 Sick day", "3 Late 14:00–22:00cover, 8:00 h"]
}

test "a shift with overtime has its later end, and says so" {
  plan = samples.ann_staying_on()
  page = render(plan, plan.workers[0], rosters.build(plan).workers[0])
  expect page.contains("March 2027: 28:30 hours")
  expect page.lines().filter(line => line.starts_with("<td class")).flat_map(cell_texts) == [
    "1 Early 06:00–15:30crew A, 9:30 h with overtime",
    "2 Early 06:00–14:00crew A, 8:00 h",
    "3 Late 14:00–01:00cover, 11:00 h with overtime",
  ]
}
