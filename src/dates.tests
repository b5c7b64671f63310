import tzdata

fn utc_at(zone_name: Str, date: Str, clock: Str) -> Text {
  clocks = tzdata.load(zone_name) else panic("that's a zone")
  day = parse_day(date) else panic("that's a date")
  minute = minute_at(clocks, day, parse_clock_time(clock) else panic("that's a time"))
  format(Zone.new_utc(), "%F %R", minute)
}

test "a time that the clocks skip is the instant of their jump" {
  expect utc_at("Europe/Berlin", "2027-03-28", "01:59") == "2027-03-28 00:59"
  expect utc_at("Europe/Berlin", "2027-03-28", each("02:00", "02:30", "02:59", "03:00"))
    == "2027-03-28 01:00"
}

test "a time that the clocks show twice is the first of the two" {
  expect utc_at("Europe/Berlin", "2027-10-31", "02:30") == "2027-10-31 00:30"
  expect utc_at("Europe/Berlin", "2027-10-31", "03:00") == "2027-10-31 02:00"
}

test "the first and last dates work in the farthest zones" {
  expect utc_at("Pacific/Auckland", "1973-01-01", "00:00") == "1972-12-31 12:00"
  expect utc_at("Pacific/Pago_Pago", "9998-12-31", "23:59") == "9999-01-01 10:59"
}

expect parse_day(each("1972-12-31", "9999-01-01", "2027-02-29", "1.3.2027", "")) is none
expect parse_clock_time(each("24:00", "6:00", "06:60", "06:00:30", "")) is none
expect hours_text(7 * 60 + 5) == "7:05"
