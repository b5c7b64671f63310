fn staff_in(text: Str) -> Staff {
  early = Shift { code: "E", name: "Early", start: 6 * 60, end: 14 * 60, is_night: false }
  read_staff(statements.split(text), [early, Shift { ..early, code: "F" }])
}

fn mistake_in(text: Str) -> Text {
  _ = staff_in(text) catch e { return e.message }
  "no mistake"
}

test "a worker is in the crew of their latest transfer, whatever the order of the lines" {
  staff = staff_in("""
    transfer 1973-01-04 ann berg to A
    transfer 1973-01-02 Ann Berg to B
    crew A: Ann  Berg,
    crew B:
    crew A: Bo
    """)
  expect staff.crews == ["A", "B"]
  expect staff.workers.map(worker => worker.name) == ["Ann Berg", "Bo"]

  new_year = 1096  // 1973-01-01
  expect List.filled_by(5, days => staff.workers[0].crew_on(new_year + days)) == [0, 1, 1, 0, 0]
}

test "explains mistakes in crews and transfers" {
  expect mistake_in("crew A Ann") == "expected 'crew NAME: WORKER, WORKER, ...'"
  expect mistake_in("crew Blue team: Ann") == "a crew's name has to be one word"
  expect mistake_in("crew A: Ann-Marie\ncrew B: ann marie")
    == "'ann marie' can't be told apart from 'Ann-Marie'"
  expect mistake_in("crew A: ../") == "'../' has no letter or digit to name a file by"
  expect mistake_in("crew A: {"x".repeat(201)}").ends_with("is too long to name a file")
  expect mistake_in("crew A: Ann\ntransfer 2027-03-01 Bo to A") == "no crew has 'Bo'"
  expect mistake_in("crew A: Ann\ntransfer 2027-03-01 Ann to B") == "there's no crew B"
  expect mistake_in("crew A: Ann\ntransfer 2027-03-01 Ann A")
    == "expected 'transfer DATE WORKER to CREW'"
  expect mistake_in("crew A: Ann" + "\ntransfer 2027-03-01 Ann to A".repeat(2))
    == "'Ann' already has a transfer on 2027-03-01"
}

test "both ends of a span count, spans may overlap, and sickness beats leave" {
  lines: List<Str> = [
    "leave 1973-01-02 to 1973-01-05 Ann Berg",
    "sick 1973-01-03 ann-berg",
    "sick 1973-01-05 to 1973-01-06 ANN BERG",
    "leave 1973-01-04 to 1973-01-04 Ann Berg",
    "crew A: Ann Berg",
  ]
  staff = staff_in(each(lines, lines.reversed()).join("\n"))

  new_year = 1096  // 1973-01-01
  expect List.filled_by(7, days => staff.workers[0].away_on(new_year + days))
    == [none, :leave, :sickness, :leave, :sickness, :sickness, none]
}

test "a name may begin with To" {
  span = each("1973-01-01", "1973-01-01 to 1973-01-01")
  staff = staff_in("crew A: Lam, To Lam\nleave {span} to lam")
  expect staff.workers.map(worker => worker.away_on(1096)) == [none, :leave]
}

test "explains mistakes in leave and sickness" {
  (word, noun) = each(("leave", "leave"), ("sick", "sickness"))
  for rest in ["", "2027-03-01", "2027-03-01 to 2027-03-02"] {
    expect mistake_in("crew A: Ann\n{word} {rest}") == "expected '{word} DATE [to DATE] WORKER'"
  }

  expect mistake_in("crew A: Ann\n{word} 2027-03-01 Bo") == "no crew has 'Bo'"
  expect mistake_in("crew A: Ann\n{word} 2027-03-01 to Ann") == "no crew has 'to Ann'"
  expect mistake_in("crew A: Ann\n{word} 2027-03-01 to 2.3. Ann").starts_with("'2.3.' isn't a date")
  expect mistake_in("crew A: Ann\n{word} 2027-03-02 to 2027-03-01 Ann")
    == "the {noun} ends before it starts"
}

test "a worker may have one cover line for each date" {
  crew = "crew A: Ann Berg, Bo"
  staff = staff_in("cover 1973-01-02 F ann berg\ncover 1973-01-01 E Ann Berg\n{crew}")
  expect staff.workers.map(worker => worker.covers) == [Map.of_pairs([(1096, 0), (1097, 1)]), Map()]

  expect mistake_in(
    "{crew}\ncover 2027-03-01 E Ann Berg\ncover 2027-03-01 {each("E", "F")} ann berg"
  ) == "'ann berg' already has a cover line on 2027-03-01"
  expect mistake_in("{crew}\ncover 2027-03-01 e Bo") == "there's no shift e"
  expect mistake_in("{crew}\ncover 2027-03-01 E Cy") == "no crew has 'Cy'"
  expect mistake_in("{crew}\ncover 2027-03-01 Bo") == "expected 'cover DATE CODE WORKER'"
}

test "overtime lasts from one minute to eight hours" {
  (length, minutes) = each(("1m", 1), ("45m", 45), ("1h30m", 90), ("90m", 90), ("8h", 480))
  staff = staff_in("overtime 1973-01-01 {length} ann berg\ncrew A: Ann Berg, Bo")
  expect staff.workers.map(worker => worker.overtime.keys()) == [[1096], []]
  expect Int(staff.workers[0].overtime[1096]) == minutes
}

test "explains mistakes in overtime" {
  crew = "crew A: Ann Berg, Bo"
  for length in ["0m", "0h", "8h1m", "481m", "65537m", "2", "1h30", "1.5h", "-1h", "1:30", "Ann"] {
    expect mistake_in("{crew}\novertime 2027-03-01 {length} Bo")
      == "'{length}' isn't a length from 1m to 8h, such as 45m or 1h30m"
  }

  expect mistake_in("{crew}\novertime 2027-03-01 1h Ann Berg\novertime 2027-03-01 1h ann berg")
    == "'ann berg' already has an overtime line on 2027-03-01"
  expect mistake_in("{crew}\novertime 2027-03-01 1h Cy") == "no crew has 'Cy'"
  expect mistake_in("{crew}\novertime 1.3. 1h Bo").starts_with("'1.3.' isn't a date")
  expect mistake_in("{crew}\novertime 2027-03-01 Bo") == "expected 'overtime DATE LENGTH WORKER'"
}

test "a remark isn't a worker, but a name may have a number" {
  expect mistake_in("crew C:  # to be hired")
    == "'# to be hired' looks like a comment, which needs a line of its own"
  expect staff_in("crew C: Temp #1, #1042").workers.map(worker => worker.name)
    == ["Temp #1", "#1042"]
}

expect file_stem("Zoë O’Neil (temp)") == "zoë-o-neil-temp"
expect file_stem("../../etc/passwd") == "etc-passwd"
