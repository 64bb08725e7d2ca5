test "feet can be written in several ways" {
  expect parse(each("24", "24'", "24 ft", "24FT.", "24 feet", "24.0", "024", "24'0\"")).inches
    == 288
}

test "feet and inches can be written in several ways" {
  expect parse(each("24'6\"", "24' 6\"", "24'-6\"", "24'6", "24'6''", "24 ft 6 in")).inches == 294
  expect parse(each("24.5", "24.500'", "294\"", "294 inches", "294''")).inches == 294
}

expect parse("0.25").inches == 3
expect parse("99999").inches == max_inches

test "tenths of a foot go to the nearest inch" {
  (feet, tenths) = (each(0, 1, 40, 99_998), each(1..10))
  text = "{feet}.{tenths}" + each("", "0", "0000") + each("", "'", " ft", "FT.", " feet")
  expect parse(text).inches == 12 * feet + [0, 1, 2, 4, 5, 6, 7, 8, 10, 11][tenths]
  expect 5 * parse(text).inches - parse(text).rounded_by == 6 * (10 * feet + tenths)
}

test "no decimal but tenths of a foot is rounded" {
  expect parse(
    each(
      "24.33",
      "24.251",
      "24.05",
      "24.301",
      "6.5\"",
      "294.3\"",
      "294.30 in",
      "24'6.5\"",
      "24'6.3",
    )
  ) fails Flaw.not_whole_inches
}

test "of all decimals with three places, only whole inches and tenths of a foot are read" {
  for thousandths in 0..1000 {
    number = "7.{thousandths.zero_pad(3)}"
    if thousandths % 250 == 0 {
      expect parse(number).inches == 84 + 3 * (thousandths / 250)
    } else if thousandths % 100 != 0 {
      expect parse(number) fails Flaw.not_whole_inches
    }

    if thousandths > 0 {
      expect parse("{number}\"") fails Flaw.not_whole_inches
      expect parse("24'{number}\"") fails Flaw.not_whole_inches
    }
  }
}

test "a length in whole inches is never changed, however it's written" (inches: Inches) {
  (feet, rest) = (inches / 12, inches % 12)
  var spellings: List<Text> = [
    "{inches}\"",
    "{inches}.0 in",
    "{feet}'{rest}",
    "{feet} ft {rest}.00 in",
  ]
  if rest % 3 == 0 { spellings.push("{feet}.{["0", "25", "5", "75"][rest / 3]}") }
  for text in spellings { expect parse(text) == Reading { inches, rounded_by: 0 } }
}

test "what isn't a length is refused" {
  expect parse(
    each(
      "",
      "'",
      "24-6",
      "24m",
      "1.2.3",
      "24.",
      "24'6'",
      "24.5'6\"",
      "24.3'6\"",
      ".3",
      "24'-",
      "20x30",
    )
  ) fails Flaw.unreadable
  expect parse("24'12\"") fails Flaw.too_many_inches
  expect parse(each("0", "0'0\"")) fails Flaw.zero
  expect parse(
    each("99999'1\"", "99999.1", "999999999999999999", "9".repeat(30))
  ) fails Flaw.too_long
}

expect [show(6), show(12), show(294)] == ["6\"", "1'", "24'6\""]

test "a length reads back as it was shown" (inches: Inches) {
  expect parse(show(inches)).inches == inches
}

test "any text is read or refused" (text: Text) {
  _ = parse(text) catch _ { return }
}
