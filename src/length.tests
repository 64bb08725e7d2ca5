test "feet can be written in several ways" {
  expect parse(each("24", "24'", "24 ft", "24FT.", "24 feet", "24.0", "024", "24'0\"")) == 288
}

test "so can feet and inches" {
  expect parse(each("24'6\"", "24' 6\"", "24'-6\"", "24'6", "24'6''", "24 ft 6 in")) == 294
  expect parse(each("24.5", "24.500'", "294\"", "294 inches", "294''")) == 294
}

expect parse("0.25") == 3
expect parse("99999") == max_inches

test "a length is never rounded" {
  expect parse(each("24.3", "24.251", "6.5\"", "24'6.5\"")) fails Flaw.not_whole_inches
}

test "what isn't a length is refused" {
  expect parse(
    each("", "'", "24-6", "24m", "1.2.3", "24.", "24'6'", "24.5'6\"", "24'-", "20x30")
  ) fails Flaw.unreadable
  expect parse("24'12\"") fails Flaw.too_many_inches
  expect parse(each("0", "0'0\"")) fails Flaw.zero
  expect parse(each("99999'1\"", "999999999999999999", "9".repeat(30))) fails Flaw.too_long
}

expect [show(6), show(12), show(294)] == ["6\"", "1'", "24'6\""]

test "a length reads back as it was shown" (inches: Inches) { expect parse(show(inches)) == inches }

test "any text is read or refused" (text: Text) {
  _ = parse(text) catch _ { 1 }
}
