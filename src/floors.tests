const fractions: List<(Text, Text)> = [("1/4", "¼"), ("1/2", "½"), ("3/4", "¾")]

test "every count is shown as a plain decimal, and is read however it's written" {
  for quarters in 1..=3996 {
    decimal = F64(quarters) / 4.0
    expect show(quarters) == "{decimal}"

    var spellings: List<Text> = ["{decimal}", decimal.to_fixed(2), decimal.to_fixed(3)]
    if fractions.get(quarters % 4 - 1) is some((typed, sign)) {
      whole = quarters / 4
      spellings.extend(["{whole} {typed}", "{whole}{sign}", "{whole} {sign}"])
      if whole == 0 { spellings.extend([typed, sign]) }
    }

    for spelling in spellings { expect parse(spelling) == quarters }
  }
}

expect parse("1 2/4") == 6

test "a count that isn't in whole quarters is refused" {
  expect parse(each("1.3", "1.05", "1.251", "1.2", "1 1/3", "1/8", "1⅓", "1/0", "0/4")) is none
}

test "a count that may be a slip, such as 11/2, is refused" {
  expect parse(
    each("11/2", "13/4", "3/2", "1 5/4", "1.5 1/2", "1.½", "½1", "½½", ".5", "2.", "1 2", "")
  ) is none
}

test "a count that's out of range is refused" {
  expect parse(each("0", "0.0", "999.25", "999¼", "1000", "9".repeat(19), "9".repeat(40))) is none
}
