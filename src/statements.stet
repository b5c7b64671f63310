// Splits a plan file into statements, one for each line, and reads the values in them.
import unicode
import ./dates { ClockTime }
import ./limits { Day, Overtime }

// Something wrong with a plan. It has no line if what's wrong is that a line is missing.
pub data Mistake { line: Size?, message: Text }

pub table Keyword | form: Str {
  title           | "title TEXT"
  zone            | "zone NAME"
  period          | "period DATE to DATE"
  limit           | "limit NAME VALUE"
  shift           | "shift CODE HH:MM-HH:MM NAME"
  night           | "night CODE HH:MM-HH:MM NAME"
  pattern         | "pattern NAME"
  row             | "row DAY DAY ..."
  crew            | "crew NAME: WORKER, WORKER, ..."
  changeover      | "changeover DATE PATTERN CREW CREW ..."
  transfer        | "transfer DATE WORKER to CREW"
  shutdown        | "shutdown DATE [HH:MM] [to DATE [HH:MM]] [REASON]"
  breakdown       | "breakdown DATE [HH:MM] [to DATE [HH:MM]] [REASON]"
  leave           | "leave DATE [to DATE] WORKER"
  sick            | "sick DATE [to DATE] WORKER"
  cover           | "cover DATE CODE WORKER"
  overtime        | "overtime DATE LENGTH WORKER"
}

// `words` are those after the keyword.
pub data Statement { line: Size, keyword: Keyword, words: List<Text> }

pub fn split(text: Str) -> List<Statement> {
  plain = without_invisibles(text).replace("\r\n", "\n")
  var statements = List<Statement>()
  for index, source in unicode.split_where(plain, is_line_break) {
    line = index + 1
    words = unicode.words(source)
    first = words.first() else continue
    if first.starts_with("#") { continue }
    if words.any(word => word.chars.any(is_control)) {
      fail Mistake { line, message: "the line has a control character" }
    }

    keyword = Keyword.from_name(first) else {
      known = Keyword.all.map(each => each.name).join(", ")
      fail Mistake { line, message: "'{first}' isn't one of: {known}" }
    }

    statements.push(Statement { line, keyword, words: words[1..].map(word => copy word) })
  }

  statements
}

// Pasted text may have direction marks, zero-width spaces, soft hyphens or a byte-order mark.
pub fn without_invisibles(text: Str) -> Text {
  unicode.split_where(text, unicode.is_default_ignorable).join("")
}

// Text that's pasted from a word processor may have any of these.
fn is_line_break(c: Char) -> Bool { Int(c) is 0x0a..=0x0d | 0x85 | 0x2028 | 0x2029 }

fn is_control(c: Char) -> Bool { Int(c) is 0..=0x1f | 0x7f..=0x9f }

// Returns the statement with this keyword, of which a plan may have only one.
pub fn only(statements: [Statement], keyword: Keyword) -> Statement? {
  found = statements.filter(statement => statement.keyword == keyword)
  if found.get(1) is some(second) { fail second.mistake("there's already a {keyword.name} line") }
  found.first()
}

pub fn missing(form: Str) -> Mistake { Mistake { line: none, message: "it needs a line '{form}'" } }

pub fn Statement.mistake(self, message: Str) -> Mistake { Mistake { line: @line, message } }

pub fn Statement.misshapen(self) -> Mistake { @mistake("expected '{@keyword.form}'") }

pub fn Statement.day(self, word: Str) -> Day {
  dates.parse_day(word) else {
    years = "{dates.first_year} to {dates.last_year}"
    fail @mistake("'{word}' isn't a date such as 2027-03-01, in the years {years}")
  }
}

pub fn Statement.clock_time(self, word: Str) -> ClockTime {
  dates.parse_clock_time(word) else fail @mistake("'{word}' isn't a time from 00:00 to 23:59")
}

pub fn Statement.count(self, word: Str) -> Size {
  count = parse_size(word) else 0
  if count == 0 { fail @mistake("'{word}' isn't a whole number above 0") }
  count
}

// Reads a length of time such as 11h, 10h30m or 45m, as minutes.
pub fn Statement.minutes(self, word: Str) -> Size {
  parse_minutes(word) else fail @mistake("'{word}' isn't a length of time such as 11h or 10h30m")
}

pub fn Statement.overtime(self, word: Str) -> Overtime {
  if parse_minutes(word) is some(minutes) and 1 <= minutes <= limits.max_overtime {
    return u16(minutes)
  }

  fail @mistake("'{word}' isn't a length from 1m to 8h, such as 45m or 1h30m")
}

fn parse_minutes(word: Str) -> Size? {
  (hours, after_hours) = word.cut('h')
  minutes = after_hours else return parse_size(try word.strip_suffix("m"))
  extra = if minutes.is_empty() { 0 } else { try parse_size(try minutes.strip_suffix("m")) }
  Size.of((try parse_size(hours)) * 60 + extra)
}

fn parse_size(digits: Str) -> Size? { Size.of(try digits.parse_digits(10)) }
