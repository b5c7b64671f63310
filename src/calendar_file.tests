import ./rosters
import ./samples { factory_with }

fn calendar_of(worker: Size) -> Text {
  plan = factory_with([
    "title Oak, Ash; Elm",
    "period 2027-10-30 to 2027-10-31",
    "changeover 2027-10-25 weekend-nights A",
    "shutdown 2027-10-31 12:00",
  ])
  render(plan, plan.workers[worker], rosters.build(plan).workers[worker], Moment.epoch())
}

test "the autumn night is nine hours long in UTC" {
  expect calendar_of(0)
    == """
      BEGIN:VCALENDAR
      VERSION:2.0
      PRODID:-//shiftcal//EN
      X-WR-CALNAME:Ann: Oak\\, Ash\\; Elm
      BEGIN:VEVENT
      UID:2027-10-30-ann@shiftcal
      DTSTAMP:19700101T000000Z
      DTSTART:20271030T200000Z
      DTEND:20271031T050000Z
      SUMMARY:Night (crew A)
      END:VEVENT
      BEGIN:VEVENT
      UID:2027-10-31-ann@shiftcal
      DTSTAMP:19700101T000000Z
      DTSTART;VALUE=DATE:20271031
      SUMMARY:Shutdown
      TRANSP:TRANSPARENT
      END:VEVENT
      END:VCALENDAR

      """.replace("\n", "\r\n")
}

expect calendar_of(4).contains("SUMMARY:No shifts through 2027-10-31")

test "leave, sickness and cover are shown as such" {
  plan = samples.ann_away_and_covering()
  file = render(plan, plan.workers[0], rosters.build(plan).workers[0], Moment.epoch())
  expect file.lines().filter(line => line.starts_with("DTSTART") or line.starts_with("SUMMARY"))
    == [
      "DTSTART;VALUE=DATE:20270301",
      "SUMMARY:Leave day",
      "DTSTART;VALUE=DATE:20270302",
      "SUMMARY:Sick day",
      "DTSTART:20270303T130000Z",
      "SUMMARY:Late (cover)",
    ]
}

test "a shift with overtime has its later end, and says so" {
  plan = samples.ann_staying_on()
  file = render(plan, plan.workers[0], rosters.build(plan).workers[0], Moment.epoch())
  expect file.lines().filter(line => line.starts_with("DTEND") or line.starts_with("SUMMARY")) == [
    "DTEND:20270301T143000Z",
    "SUMMARY:Early (crew A) with overtime",
    "DTEND:20270302T130000Z",
    "SUMMARY:Early (crew A)",
    "DTEND:20270304T000000Z",
    "SUMMARY:Late (cover) with overtime",
  ]
}

test "folded lines are short, and unfold to the original" (plain: u8, wide: u8) {
  line = "x".repeat(plain) + "語".repeat(wide)
  folded = fold(line)
  expect folded.lines().all(each => each.size <= 75)
  expect folded.replace("\r\n ", "") == line + "\r\n"
}
