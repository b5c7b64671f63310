import tasks

const valid = """
  zone Europe/Berlin
  period 2027-03-01 to 2027-03-31
  limit rest 11h
  limit shifts 6
  shift E 06:00-14:00 Early turn
  night N 22:00-06:00 Night
  pattern two
  row E E E E E - -
  row N N N N N - -
  crew A: Ann Berg, Bo
  crew B: Cy
  changeover 2027-03-01 two A B
  """

// Returns the mistake in the valid plan once `before` is replaced by `after`.
fn mistake_with(before: Str, after: Str) -> Text {
  _ = read_plan(valid.replace(before, after)) catch e { return "{e.line else 0}: {e.message}" }
  "no mistake"
}

fn mistake_after(extra: Str) -> Text {
  _ = read_plan("{valid}\n{extra}") catch e { return e.message }
  "no mistake"
}

test "reads shifts, patterns and limits" {
  plan = read_plan(valid + "\nlimit nights 5\nlimit rest-after-nights 48h\nlimit day-off 35h")
  expect plan.limits
    == Limits { rest: 660, shifts: 6, nights: 5, rest_after_nights: 2880, day_off: 2100 }
  expect plan.shifts == [
    Shift { code: "E", name: "Early turn", start: 360, end: 840, is_night: false },
    Shift { code: "N", name: "Night", start: 1320, end: 360, is_night: true },
  ]
  expect plan.patterns[0].cycle == [0, 0, 0, 0, 0, none, none, 1, 1, 1, 1, 1, none, none]
  expect plan.period.last - plan.period.first == 30
}

test "explains mistakes in the settings and the limits" {
  expect mistake_with("zone Europe/Berlin", "") == "0: it needs a line 'zone NAME'"
  expect mistake_with("Berlin", "Bonn")
    == "1: 'Europe/Bonn' isn't a time zone such as Europe/Berlin"
  expect mistake_with("to 2027-03-31", "to 2027-02-28") == "2: the period ends before it starts"
  expect mistake_with("limit rest 11h", "") == "0: it needs a line 'limit rest TIME'"
  expect mistake_with("limit shifts 6", "") == "0: it needs a line 'limit shifts COUNT'"
  expect mistake_with("shifts 6", "shifts 0") == "4: '0' isn't a whole number above 0"
  expect mistake_after("limit rest 8h") == "there's already a limit rest"
  expect mistake_after("limit naps 3").starts_with("'naps' isn't one of: rest, shifts")
  expect mistake_with("night N", "limit nights 3\nshift N")
    == "6: this limit would protect nobody, as no shift is declared with 'night'"
}

test "explains mistakes in shifts and patterns" {
  expect mistake_after("shift E 07:00-15:00 Other") == "there's already a shift E"
  expect mistake_after("shift - 07:00-15:00 Dash")
    == "a shift's code can only have letters and digits"
  expect mistake_after("shift D 07:00-07:00 Day") == "the shift starts and ends at the same time"
  expect mistake_after("shift D 07:00 Day") == "expected 'shift CODE HH:MM-HH:MM NAME'"
  expect mistake_after("pattern two\nrow E -") == "there's already a pattern two"
  expect mistake_after("pattern empty") == "the pattern has no rows"
  expect mistake_with("pattern two", "") == "8: a row needs a pattern line above it"
  expect mistake_with("N - -", "N -") == "9: this row has 6 days, but the pattern's first has 7"
  expect mistake_with("N - -", "L - -") == "9: there's no shift L"
}

test "refuses a pattern that breaks the limits by itself" {
  expect mistake_with("N - -", "- - N")
    == "8: as the pattern repeats, day 1 of this row has too little rest"
  expect mistake_with("limit shifts 6", "limit shifts 6\nlimit nights 4")
    == "10: as the pattern repeats, day 5 of this row has too many nights in a row"
  expect mistake_after("limit day-off 50h").ends_with(
    "too many shifts in a row (a day off needs both 50:00 hours of rest and a date with no shift)"
  )

  // It's 32 hours from the last early to the first night, but they're on consecutive dates.
  expect mistake_after("limit day-off 32h\npattern long\nrow E E E E N N N - - -").ends_with(
    "too many shifts in a row (a day off needs both 32:00 hours of rest and a date with no shift)"
  )
}

test "changeovers are put in order of date" {
  plan = read_plan(valid + "\nchangeover 2027-02-01 two B")
  expect plan.changeovers.map(changeover => changeover.crews) == [[1], [0, 1]]
}

test "explains mistakes in changeovers" {
  expect mistake_after("changeover 2027-03-01 two A")
    == "there's already a changeover on 2027-03-01"
  expect mistake_after("changeover 2027-03-08 three A") == "there's no pattern three"
  expect mistake_after("changeover 2027-03-08 two A C") == "there's no crew C"
  expect mistake_after("changeover 2027-03-08 two A A") == "a crew is named twice"
  expect mistake_after("crew C:\nchangeover 2027-03-08 two A B C")
    == "each crew needs a row, and two has only 2"
  expect mistake_with("changeover 2027-03-01", "changeover 2027-03-02")
    == "0: it needs a changeover on or before 2027-03-01, to give the first pattern"
}

const shutdown_form = "expected 'shutdown DATE [HH:MM] [to DATE [HH:MM]] [REASON]'"

fn shutdown_of(words: Str) -> Text {
  plan = read_plan("{valid}\nshutdown {words}") catch e { return e.message }
  shutdown = plan.stoppages[0]
  times = [shutdown.start, shutdown.end].map(minute => dates.format(plan.clocks, "%d %R", minute))
  "{times.join(" to ")} ({shutdown.reason})"
}

test "a shutdown covers whole dates, unless it has times" {
  expect shutdown_of("2027-03-26") == "26 00:00 to 27 00:00 ()"
  expect shutdown_of("2027-03-26 to 2027-03-29 Easter week") == "26 00:00 to 30 00:00 (Easter week)"
  expect shutdown_of("2027-03-26 06:00 to 2027-03-29 22:00") == "26 06:00 to 29 22:00 ()"
  expect shutdown_of("2027-03-26 to 2027-03-25") == "the shutdown has to end after it starts"
  expect shutdown_of(each("", "2027-03-26 to")) == shutdown_form
}

test "a date or a time that's out of form isn't taken for a shutdown's reason" {
  (words, problem) = each(
    ("2027-03-29", "'2027-03-29' has a digit"),
    ("until 29.3.", "'until' looks like part of a date or a time"),
    ("-2027-03-29 Easter", "'-2027-03-29' has a digit"),
    ("14:00 -16:00", "'-16:00' has a digit"),
    ("2pm Power cut", "'2pm' has a digit"),
    ("02:00 PM", "'PM' looks like part of a date or a time"),
    ("until Monday", "'until' looks like part of a date or a time"),
    ("Easter 29-Mar", "'29-Mar' has a digit"),
    ("15:00-16:00 Power cut", "'15:00-16:00' isn't a time from 00:00 to 23:59"),
    ("3:1 gearbox", "'3:1' isn't a time from 00:00 to 23:59"),
  )
  span = "write the span as 'shutdown DATE [HH:MM] [to DATE [HH:MM]] [REASON]'"
  expect shutdown_of("2027-03-26 {words}")
    == "{problem}; {span}, or put the whole reason in straight double quotes"
}

test "however its dates and times are written, a shutdown is read as it's meant or refused" {
  (from, start) = each(
    ("", "00:00"),
    (" 14:00", "14:00"),
    (" 14.00", "14:00"),
    (" 14h30", "14:30"),
    (" 2pm", "14:00"),
    (" 2 pm", "14:00"),
    (" 02:00 P.M.", "14:00"),
    (" (14:00)", "14:00"),
    (" at 14:00", "14:00"),
  )
  (last, end) = each(
    ("", "27 00:00"),
    ("2027-03-29", "30 00:00"),
    ("29.3.", "30 00:00"),
    ("2027-03-29 06:00", "29 06:00"),
    ("2027-03-29 6AM", "29 06:00"),
    ("16:00", "26 16:00"),
    ("16h", "26 16:00"),
  )
  joint = each(" to ", " To ", " to", " ", "-", " -", " –", " - ", " ..", " until ", " through ")
  words = "2027-03-26{from}{if last.is_empty() { "" } else { joint }}{last} Power cut"
  _ = read_plan("{valid}\nshutdown {words}") catch _ { return }

  // One mix spells out a proper start.
  is_start = words == "2027-03-26 16:00 Power cut"
  meant = if is_start { "16:00 to 27 00:00" } else { "{start} to {end}" }
  expect shutdown_of(words) == "26 {meant} (Power cut)"
}

test "a reason with no digit needs no quotes, and its words set no span" {
  reason =
    each("- Audit (ISO)", "Closed until noon", "all week", `"`, `"Oak" and "Ash"`, "CO₂ leak")
  expect shutdown_of("2027-03-26 {reason}") == "26 00:00 to 27 00:00 ({reason})"
}

test "a reason with a number needs quotes" {
  reason = each("4th of July", "CO2 leak on line 2", "- Audit (ISO-9001)", "Easter 2027")
  expect shutdown_of("2027-03-26 {reason}").contains("has a digit")
  expect shutdown_of("2027-03-26 \"{reason}\"") == "26 00:00 to 27 00:00 ({reason})"
}

const spans: List<Text> = [
  "2027-03-26",
  "2027-03-26 14:00",
  "2027-03-26 to 2027-03-29",
  "2027-03-26 14:00 to 2027-03-29 06:00",
]

// Returns the characters that have a Unicode property.
fn chars_that_are(property: Str) -> List<Char> {
  ranges = unicode.property_ranges(property) else panic("Unicode has {property}")
  ranges.chunks(2).list().flat_map(range => List.filled_by(range[1] - range[0] + 1, step => {
    Char.of(u32(range[0] + step)) else panic("it's a character")
  }))
}

test "no digit of any script gets into a reason unless it's quoted" {
  (before, after) = each(
    ("", ""),
    ("Power cut at ", "h"),
    ("CO", " leak"),
    (`"Power cut" `, ""),
    ("", ` "Power cut"`),
    (`"Power cut `, ""),
    ("Power cut ", `"`),
    (`"Power cut" `, ` "again"`),
    ("“", "”"),
    ("'", "'"),
  )
  line = "{each("shutdown", "breakdown")} {each(spans)}"
  clocks = read_plan(valid).clocks
  for digit in chars_that_are("Nd") {
    expect read_stoppages(
      statements.split("{line} {before}{digit}{after}"),
      clocks,
    ) fails statements.Mistake { line: some(1), .. }
  }
}

table Scrap | text: Str {
  time      | "15:00"
  no_time   | "24:00"
  date      | "2027-03-30"
  length    | "45m"
  arabic    | "١٤٠٠"
  to        | "to"
  until     | "until"
  pm        | "PM"
  remark    | "#"
  inches    | `12"`
  nickname  | `"B2"`
  plain     | "Flood"
}

test "a quoted reason is kept as it's written, and never moves the span" (scraps: List<Scrap>) {
  reason = scraps.map(scrap => scrap.text).join(" ")
  for span in spans {
    expect shutdown_of("{span} \"{reason}\"") == shutdown_of(span).replace("()", "({reason})")
  }
}

test "a breakdown is written like a shutdown, and the same mistakes are refused" {
  words = each(
    "2027-03-26",
    "2027-03-26 to 2027-03-29 Flood",
    "2027-03-26 05:30 to 2027-03-26 05:45 Power cut",
    "",
    "2027-03-26 to",
    "2027-02-30",
    "2027-03-26 24:00",
    "2027-03-26 05:30 to 2027-03-26 05:30",
    "2027-03-28 02:00 to 2027-03-28 03:00",
    "2027-03-26 2pm Power cut",
  )
  shutdown = (read_plan("{valid}\nshutdown {words}").stoppages[0]) catch e {
    expect mistake_after("breakdown {words}") == e.message.replace("shutdown", "breakdown")
    return
  }

  expect shutdown.kind is :shutdown
  expect read_plan("{valid}\nbreakdown {words}").stoppages
    == [Stoppage { ..shutdown, kind: :breakdown }]
}

// Every kind of line, and a crew with no workers.
const full = """
  {valid}
  title Oakfield
  limit nights 5
  crew C:
  transfer 2027-03-09 Bo to B
  shutdown 2027-03-26 06:00 to 2027-03-29
  breakdown 2027-03-03 05:30 to 2027-03-03 05:45
  leave 2027-03-10 to 2027-03-12 Bo
  sick 2027-03-11 Bo
  cover 2027-03-12 E Cy
  """

test "a remark at the end of any line is refused, or changes nobody's name or shifts" {
  var lines = full.lines().map(line => copy line)
  remark = each("#", "# to be hired", "#later", "# Di left, ask Eve", "## 2 more", "# to A")
  lines[each(0..lines.size)].add("{each("", " ")}{remark}")
  plan = read_plan(lines.join("\n")) catch _ { return }
  meant = read_plan(full)
  expect (plan.crews, plan.workers, plan.patterns) == (meant.crews, meant.workers, meant.patterns)
  expect (plan.period, plan.limits, plan.changeovers)
    == (meant.period, meant.limits, meant.changeovers)
  expect plan.shifts.map(shift => Shift { ..shift, name: "" })
    == meant.shifts.map(shift => Shift { ..shift, name: "" })
  expect plan.stoppages.map(stoppage => Stoppage { ..stoppage, reason: "" }) == meant.stoppages
}

// Returns all that's read from a plan, or else its mistake.
fn reading_of(text: Str) -> Text {
  plan = read_plan(text) catch e { return "{e.line else 0}: {e.message}" }
  """
    {plan.title} {plan.period} {plan.limits} {plan.shifts} {plan.patterns}
    {plan.crews} {plan.workers} {plan.changeovers} {plan.stoppages}
    """
}

test "a plan reads the same with any invisible character, wherever it is" {
  last_line = each("overtime 2027-03-02 1h30m Cy", `shutdown 2027-03-04 "5 years"`, "crew C: bo")
  text = "# Spring\n{full}\n{last_line}".replace("\n", "\r\n")
  meant = reading_of(text)
  invisible = chars_that_are("Default_Ignorable_Code_Point")

  // Each place gets a few of them, until every one has been tried.
  for at, some_of_them in invisible.chunks(invisible.size / text.size).list() {
    place = at % (text.size + 1)
    pasted = some_of_them.map(c => "{c}").join("")
    expect reading_of("{text[..place]}{pasted}{text[place..]}") == meant
  }
}

test "a damaged plan is read or refused, without a panic or a hang" (position: u16, new_byte: u8?) {
  var input =
    copy "{valid}\ntransfer 2027-03-09 Bo to B\nshutdown 2027-03-26 06:00 to 2027-03-29".bytes
  index = Int(position) % input.size
  if new_byte is some(byte) { input[index] = byte } else { input.truncate(index) }
  _ = tasks.isolated(limits: tasks.Limits { cpu: :total(1s), memory: 1 << 28 }, () => {
    read_plan(input.utf8_lossy()).workers.size catch _ { 0 }
  })
}
