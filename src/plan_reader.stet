// Reads a plan file. Its statements may be in any order, except that rows follow their pattern.
import tzdata
import unicode
import zone { Zone }
import ./dates
import ./limits { Day, Limits }
import ./patterns { Pattern, Shift }
import ./plans { Changeover, Period, Plan, Stoppage, StoppageKind }
import ./staff_reader { Staff }
import ./statements { Statement, missing, only }

pub fn read_plan(text: Str) -> Plan {
  lines = statements.split(text)
  title = only(lines, :title).map(line => line.words.join(" ")) else "Shift plan"
  clocks = read_zone(required(lines, :zone))
  period = read_period(required(lines, :period))
  shifts = read_shifts(lines)
  agreed = read_limits(lines, shifts)
  cycles = read_patterns(lines, shifts, agreed)
  staff = staff_reader.read_staff(lines, shifts)
  changeovers = read_changeovers(lines, period, cycles, staff)
  stoppages = read_stoppages(lines, clocks)
  Plan {
    title,
    clocks,
    period,
    limits: agreed,
    shifts,
    patterns: cycles,
    crews: staff.crews,
    workers: staff.workers,
    changeovers,
    stoppages,
  }
}

fn required(lines: [Statement], keyword: statements.Keyword) -> Statement {
  only(lines, keyword) else fail missing(keyword.form)
}

fn read_zone(line: Statement) -> Zone {
  [name] = line.words else fail line.misshapen()
  tzdata.load(name) else fail line.mistake("'{name}' isn't a time zone such as Europe/Berlin")
}

fn read_period(line: Statement) -> Period {
  [from, "to", to] = line.words else fail line.misshapen()
  (first, last) = (line.day(from), line.day(to))
  if last < first { fail line.mistake("the period ends before it starts") }
  Period { first, last }
}

fn read_shifts(lines: [Statement]) -> List<Shift> {
  var shifts = List<Shift>()
  for line in lines {
    if line.keyword is not :shift | :night { continue }
    [code, times, _, ..] = line.words else fail line.misshapen()
    (from, some(to)) = times.cut('-') else fail line.misshapen()
    (start, end) = (line.clock_time(from), line.clock_time(to))
    if start == end {
      fail line.mistake("the shift starts and ends at the same time")
    }

    if not code.chars.all(c => unicode.is_letter(c) or c.is_digit()) {
      fail line.mistake("a shift's code can only have letters and digits")
    }

    if shifts.any(shift => shift.code == code) {
      fail line.mistake("there's already a shift {code}")
    }

    name = line.words[2..].join(" ")
    shifts.push(Shift { code, name, start, end, is_night: line.keyword is :night })
  }

  shifts
}

table LimitName     | word: Str           | is_time: Bool | is_for_nights: Bool {
  rest              | "rest"              | true          | false
  shifts            | "shifts"            | false         | false
  nights            | "nights"            | false         | true
  rest_after_nights | "rest-after-nights" | true          | true
  day_off           | "day-off"           | true          | false
}

fn read_limits(lines: [Statement], shifts: [Shift]) -> Limits {
  var values = Map<LimitName, Size>()
  for line in lines {
    if line.keyword is not :limit { continue }
    [word, value] = line.words else fail line.misshapen()
    name = LimitName.all.first_where(each => each.word == word) else fail line.mistake(
      "'{word}' isn't one of: {LimitName.all.map(each => each.word).join(", ")}"
    )

    if values.has(name) { fail line.mistake("there's already a limit {word}") }
    if name.is_for_nights and not shifts.any(shift => shift.is_night) {
      fail line.mistake("this limit would protect nobody, as no shift is declared with 'night'")
    }

    values[name] = if name.is_time { line.minutes(value) } else { line.count(value) }
  }

  Limits {
    rest: values.get(:rest) else fail missing("limit rest TIME"),
    shifts: values.get(:shifts) else fail missing("limit shifts COUNT"),
    nights: values.get(:nights),
    rest_after_nights: values.get(:rest_after_nights) else 0,
    day_off: values.get(:day_off) else 0,
  }
}

fn read_patterns(lines: [Statement], shifts: [Shift], agreed: Limits) -> List<Pattern> {
  var groups = List<(Statement, List<Statement>)>()
  for line in lines {
    if line.keyword is :pattern { groups.push((line, [])) }
    if line.keyword is :row {
      if groups.is_empty() { fail line.mistake("a row needs a pattern line above it") }
      groups[groups.size - 1].1.push(line)
    }
  }

  var found = List<Pattern>()
  for (heading, rows) in groups {
    pattern = read_pattern(heading, rows, shifts)
    if found.any(other => other.name == pattern.name) {
      fail heading.mistake("there's already a pattern {pattern.name}")
    }

    if pattern.first_breach(shifts, agreed) is some((place, breach)) {
      var message = "as the pattern repeats, day {place.column + 1} of this row has {breach.reason}"
      if breach is :shifts | :nights and agreed.day_off > 0 {
        hours = dates.hours_text(agreed.day_off)
        message.add(" (a day off needs both {hours} hours of rest and a date with no shift)")
      }

      fail rows[place.row].mistake(message)
    }

    found.push(pattern)
  }

  found
}

fn read_pattern(heading: Statement, rows: [Statement], shifts: [Shift]) -> Pattern {
  [name] = heading.words else fail heading.misshapen()
  first = rows.first() else fail heading.mistake("the pattern has no rows")
  width = first.words.size
  var cycle = List<Size?>()
  for row in rows {
    if row.words.is_empty() { fail row.misshapen() }
    if row.words.size != width {
      days = row.words.size.with_noun("day", "days")
      fail row.mistake("this row has {days}, but the pattern's first has {width}")
    }

    for code in row.words {
      shift = shifts.find_where(each => each.code == code)
      if shift is none and code != "-" { fail row.mistake("there's no shift {code}") }
      cycle.push(shift)
    }
  }

  Pattern { name, width, cycle }
}

fn read_changeovers(
  lines: [Statement],
  period: Period,
  cycles: [Pattern],
  staff: Staff,
) -> List<Changeover> {
  var changeovers = List<Changeover>()
  for line in lines {
    if line.keyword is not :changeover { continue }
    [date, name, _, ..] = line.words else fail line.misshapen()
    day = line.day(date)
    if changeovers.any(other => other.day == day) {
      fail line.mistake("there's already a changeover on {date}")
    }

    pattern = cycles.find_where(each => each.name == name)
      else fail line.mistake("there's no pattern {name}")
    crews = line.words[2..].map(word => staff.crew_named(line, word))
    if Set.of(crews).size < crews.size { fail line.mistake("a crew is named twice") }
    rows = cycles[pattern].row_count()
    if crews.size > rows {
      fail line.mistake("each crew needs a row, and {name} has only {rows}")
    }

    changeovers.push(Changeover { day, pattern, crews })
  }

  if not changeovers.any(changeover => changeover.day <= period.first) {
    fail statements.Mistake {
      line: none,
      message: "it needs a changeover on or before {dates.date_of(period.first)}, to give the first pattern",
    }
  }

  changeovers.sorted_by(changeover => changeover.day)
}

fn read_stoppages(lines: [Statement], clocks: Zone) -> List<Stoppage> {
  lines.filter_map(line => match line.keyword {
    :shutdown => read_stoppage(line, :shutdown, clocks)
    :breakdown => read_stoppage(line, :breakdown, clocks)
    else => none
  })
}

fn read_stoppage(line: Statement, kind: StoppageKind, clocks: Zone) -> Stoppage {
  (first, opening, after_start) = read_date_and_time(line, 0)
  (last, closing, after_end) = if line.words[after_start..] is ["to", ..] {
    read_date_and_time(line, after_start + 1)
  } else {
    (first, none, after_start)
  }

  reason = read_reason(line, line.words[after_end..])
  start = dates.minute_at(clocks, first, opening else 0)
  end = if closing is some(clock) {
    dates.minute_at(clocks, last, clock)
  } else {
    dates.minute_at(clocks, last + 1, 0)
  }

  if end <= start {
    fail line.mistake("the {kind.name} has to end after it starts")
  }

  Stoppage { kind, start, end, reason }
}

// Reads the date at word `at` and any time after it, and also returns where they end.
fn read_date_and_time(line: Statement, at: Size) -> (Day, dates.ClockTime?, Size) {
  day = line.day(line.words.get(at) else fail line.misshapen())
  if line.words.get(at + 1) is some(word) and word.bytes[0].is_digit() and word.has(':') {
    clock = line.clock_time(word) catch e { fail span_or_reason(line, e.message) }
    return (day, clock, at + 2)
  }

  (day, none, at + 1)
}

// Reads the words after the span. A date or a time that's out of form ends up among them, so they
// need quotes if any could be part of one.
fn read_reason(line: Statement, words: [Text]) -> Text {
  reason = words.join(" ")
  if inside_quotes(reason) is some(inside) { return inside.trim() }

  for at, word in words {
    if word.chars.any(unicode.is_digit) { fail span_or_reason(line, "'{word}' has a digit") }
    if at == 0 and continues_span(word) {
      fail span_or_reason(line, "'{word}' looks like part of a date or a time")
    }
  }

  reason
}

// The mistake for a word that may have been meant as part of either.
fn span_or_reason(line: Statement, problem: Str) -> statements.Mistake {
  quoting = "put the whole reason in straight double quotes"
  line.mistake("{problem}; write the span as '{line.keyword.form}', or {quoting}")
}

// There may be other quotes inside, but `"Fire" 15:00 "drill"` is two quotations and a time.
fn inside_quotes(text: Str) -> Str? {
  inside = try (try text.strip_prefix(`"`)).strip_suffix(`"`)
  (before_last, _) = inside.cut_last('"')
  if before_last.has('"') and before_last.ends_with(" ") { none } else { inside }
}

// Recognizes the second word of "02:00 PM" and of "2027-03-26 until".
fn continues_span(word: Str) -> Bool {
  first_letters(word) is "am" | "pm" | "until" | "till" | "through"
}

// Returns the first run of letters in lower case, and reads P.M. as pm.
fn first_letters(word: Str) -> Text {
  plain = word.replace(".", "").lower_ascii()
  (_, from_letter) = unicode.split_prefix_where(plain, c => not unicode.is_letter(c))
  copy unicode.split_prefix_where(from_letter, unicode.is_letter).0
}
