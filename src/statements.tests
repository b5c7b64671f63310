test "comments, blank lines and a byte-order mark are skipped" {
  expect split("\u{feff}# Spring\r\n\r\n  row\tE  -\r\ncrew A: Temp #1") == [
    Statement { line: 3, keyword: :row, words: ["E", "-"] },
    Statement { line: 4, keyword: :crew, words: ["A:", "Temp", "#1"] },
  ]
}

expect split("# Agreed in May\u{2028}limit nights 3").map(each => each.keyword) == [:limit]

test "every kind of line break ends every kind of line" {
  first = each("", "# Spring", "title Oak", "crew A: Ann")

  // These are Unicode's mandatory breaks.
  ending = each("\r\n", "\r", "\u{b}", "\u{c}", "\u{85}", "\u{2028}", "\u{2029}")
  text = "{first}\nlimit nights 3\n\nzone UTC\n"
  expect split(text.replace("\n", ending)) == split(text)
}

expect split("zone UTC\nlimits rest 11h") fails Mistake { line: some(2), .. }
expect split("title \u{1b}[2J") fails Mistake { line: some(1), .. }
expect only(split("zone UTC\nzone UTC"), :zone) fails Mistake { line: some(2), .. }

expect parse_minutes("11h") == 660
expect parse_minutes("10h30m") == 630
expect parse_minutes("45m") == 45
expect parse_minutes(each("11", "h", "10h30", "-1h", "1.5h", "", "72057594037927936h")) is none
