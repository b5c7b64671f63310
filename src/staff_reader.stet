// Reads a plan's crews, their workers, and the lines that are about one worker.
import unicode
import ./dates { date_of }
import ./limits { Day }
import ./patterns { Shift }
import ./plans { Away, AwayKind, Period, Transfer, Worker }
import ./statements { Statement }

// Most file systems allow 255 bytes, and the rest is for the extension and a temporary name.
const max_file_stem_bytes = 200

pub type Staff {
  pub readonly crews: List<Text> = [],
  pub readonly workers: List<Worker> = [],
  workers_by_stem: Map<Text, Size> = Map(),
}

pub fn read_staff(lines: [Statement], shifts: [Shift]) -> Staff {
  var staff = Staff {}
  for line in lines {
    if line.keyword is :crew { staff.add_crew(line) }
  }

  for line in lines {
    match line.keyword {
      :transfer => staff.add_transfer(line)
      :leave => staff.add_away(line, :leave)
      :sick => staff.add_away(line, :sickness)
      :cover => staff.add_cover(line, shifts)
      :overtime => staff.add_overtime(line)
      else => {}
    }
  }

  staff
}

pub fn Staff.crew_named(self, line: Statement, name: Str) -> Size {
  @crews.find_where(crew => crew == name) else fail line.mistake("there's no crew {name}")
}

fn Staff.worker_named(self, line: Statement, name: Str) -> Size {
  @workers_by_stem.get(file_stem(name)) else fail line.mistake("no crew has '{name}'")
}

// A long crew can be spread over several lines with the same name.
fn Staff.add_crew(edit self, line: Statement) {
  text = line.words.join(" ")
  (heading, some(members)) = text.cut(':') else fail line.misshapen()
  name = heading.trim()
  if name.is_empty() or name.has(' ') { fail line.mistake("a crew's name has to be one word") }

  @crews.push_unique(name)
  crew = @crew_named(line, name)
  for member in members.split(',') {
    if not member.is_blank() { @add_worker(line, member.trim(), crew) }
  }
}

fn Staff.add_worker(edit self, line: Statement, name: Str, crew: Size) {
  // A name may have a number, as Temp #1 does. Any other # would turn a remark into a worker.
  if name.split('#').list()[1..].any(after => after.bytes.first() is not some('0'..='9')) {
    fail line.mistake("'{name}' looks like a comment, which needs a line of its own")
  }

  stem = file_stem(name)
  if stem.is_empty() {
    fail line.mistake("'{name}' has no letter or digit to name a file by")
  }

  if stem.size > max_file_stem_bytes { fail line.mistake("'{name}' is too long to name a file") }
  if @workers_by_stem.get(stem) is some(other) {
    fail line.mistake("'{name}' can't be told apart from '{@workers[other].name}'")
  }

  @workers_by_stem[stem] = @workers.size
  @workers.push(Worker { name, file_stem: stem, first_crew: crew })
}

fn Staff.add_transfer(edit self, line: Statement) {
  count = line.words.size
  if count < 4 or line.words[count - 2] != "to" { fail line.misshapen() }
  day = line.day(line.words[0])
  name = line.words[1..count - 2].join(" ")
  index = @worker_named(line, name)
  crew = @crew_named(line, line.words[count - 1])

  edit transfers = @workers[index].transfers
  if transfers.any(transfer => transfer.day == day) {
    fail line.mistake("'{name}' already has a transfer on {line.words[0]}")
  }

  transfers.insert(transfers.partition_point(each => each.day < day), Transfer { day, crew })
}

fn Staff.add_away(edit self, line: Statement, kind: AwayKind) {
  // A name may begin with To, so the word only starts a span if a number follows it.
  (from, to, name_at) = match line.words {
    [from, "to", to, ..] if to.bytes.first() is some('0'..='9') => (from, to, 3)
    [only, ..] => (only, only, 1)
    [] => fail line.misshapen()
  }

  if line.words.size == name_at { fail line.misshapen() }
  (first, last) = (line.day(from), line.day(to))
  if last < first { fail line.mistake("the {kind.name} ends before it starts") }
  index = @worker_named(line, line.words[name_at..].join(" "))
  @workers[index].away.push(Away { kind, span: Period { first, last } })
}

fn Staff.add_cover(edit self, line: Statement, shifts: [Shift]) {
  dated = DatedLine(line)
  shift = shifts.find_where(each => each.code == dated.word)
    else fail line.mistake("there's no shift {dated.word}")
  index = @worker_named(line, dated.name)
  dated.add_to(edit @workers[index].covers, shift, "a cover line")
}

fn Staff.add_overtime(edit self, line: Statement) {
  dated = DatedLine(line)
  minutes = line.overtime(dated.word)
  index = @worker_named(line, dated.name)
  dated.add_to(edit @workers[index].overtime, minutes, "an overtime line")
}

// A line with a date, one more word, and then a worker's name.
type DatedLine { line: read Statement, day: Day, word: Str, name: Text }

fn DatedLine.new(line: Statement) -> DatedLine {
  [date, word, _, ..] = line.words else fail line.misshapen()
  DatedLine { line, day: line.day(date), word, name: line.words[2..].join(" ") }
}

// A worker may have one line of each kind for a date.
fn DatedLine.add_to<T>(self, edit by_day: Map<Day, T>, take value: T, kind: Str) {
  if by_day.has(@day) {
    fail @line.mistake("'{@name}' already has {kind} on {date_of(@day)}")
  }

  by_day[@day] = value
}

// Names with the same stem are the same worker. It ignores case, as some file systems do.
fn file_stem(name: Str) -> Text {
  key = unicode.name_key(name)
  parts = unicode.split_where(key, c => c.is_space() or unicode.is_punctuation_or_symbol(c))
  parts.filter(part => not part.is_empty()).join("-")
}
