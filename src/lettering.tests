import ./characters

fn meanings(text: Str) -> List<Meaning> { read(characters.read(text)).map(item => item.meaning) }

test "a length may take several words" {
  expect meanings(each("24'6\"", "24' 6\"", "24'-6\"", "24' - 6\"", "24 ft 6 in", "(24.5)"))
    == [:length(294)]
}

test "two lengths stay apart" {
  expect meanings(each("12' 8'", "12 8", "12'  8", "12|8", "12'  96\""))
    == [:length(144), :length(96)]
}

test "a count of floors isn't a length" {
  expect meanings(each("2 floors", "2-STORY", "two story", "(2 Stories)", "2 sty")) == [:floors(8)]
  expect meanings("12'  2 floors") == [:length(144), :floors(8)]
  expect meanings("HOUSE - single story") == [:word, :floors(4)]
}

test "no part of a count with a fraction is a length" {
  noun = each(" STORY", "-story", " - FLOORS", " ST.")
  expect meanings(each("1.75", "1 3/4", "1-3/4", "1 - 3/4", "1¾", "1 ¾", "1-¾") + noun)
    == [:floors(7)]
  expect meanings(each("0.75", "3/4", "¾") + noun) == [:floors(3)]
  expect meanings(each("HOUSE 3/4", "HOUSE ¾") + noun) == [:word, :floors(3)]
  expect meanings("12  3/4" + noun) == [:length(144), :floors(3)]
  expect meanings(
    each("12' 3/4", "1.5 3/4", "1-2", "1 2", "A-3/4", "1 3/4 3/4") + noun
  ) fails Mistake { .. }
}

test "a whole number is part of a count only if it's one space from the fraction" {
  expect meanings("20 1/2 STORY") == [:floors(82)]
  expect meanings(each("1  1/2 STORY", "1\n1/2 STORY")) == [:length(12), :floors(2)]
}

expect meanings(each("24 1/2", "24½", "1 1/2 CAR GARAGE", "1½-CAR GARAGE")) fails Mistake { .. }
expect meanings("2 car garage") == [:cars, :word]
expect meanings(each("two car garage", "2-CAR GARAGE", "history room")) == [:word, :word]
expect meanings("? - ?") == []
expect meanings(each("PORCH  8'", "PORCH  8")) == [:word, :length(96)]
expect meanings(each("PORCH 8'", "12' 2 floors")) fails Mistake { .. }

test "an item knows its cells" {
  expect read(characters.read("\n| 24' 6\" |"))
    == [Item { spot: Spot { row: 1, column: 2 }, width: 6, text: "24' 6\"", meaning: :length(294) }]
}

test "an item's terms are its runs of letters, with each &, W/ and lone slash" {
  for (text, terms) in [
    ("Old-café*", "Old café"),
    ("A&B/C&", "A & B C &"),
    ("W/O", "W/ O"),
    ("NW/w//", "NW w/"),
    ("/", "/"),
    ("*/", ""),
  ] {
    expect read(characters.read(text)).map(item => item.terms().join(" ")) == [terms]
  }
}

test "a number that can't be understood is refused, and never passed over" {
  expect meanings(
    each("BEDROOM 2", "24 m", "HOUSE: 2", "x2", "20x30", "1,200", "24.33", "12' 14\"")
  ) fails Mistake { .. }
  expect meanings(
    each("1.3 story", "1 1/3 STORY", "0 floors", "2nd floor", "floors: 2", "half-story")
  ) fails Mistake { .. }
}

test "a size, or a fraction that stands by itself, is refused" {
  expect meanings(each("20' x 22'", "20' × 22'", "20 BY 22", "24' ½")) fails Mistake { .. }
}

test "a length isn't taken for a count of cars" {
  (number, words) = (each("20'", "20ft", "240\"", "20 ft"), each("CAR PORCH", "car porch"))
  expect meanings("{number} {words}") fails Mistake { .. }
  expect meanings("{number}  {words}") == [:length(240), :word, :word]
  expect meanings("2.5 CAR GARAGE") == [:cars, :word]
  expect meanings(each("20'-CAR", "20x30 CAR", "20' STORY")) fails Mistake { .. }
}

// The things that may stand side by side in a cramped sketch, and the inches that each one means.
table Token  | text: Str  | inches: Int {
  feet       | "7'"       | 84
  spelled    | "9 ft"     | 108
  short      | "5\""      | 5
  both       | "3'-4\""   | 40
  bracketed  | "(6.5')"   | 78
  overall    | "OVERALL"  | 0
  car        | "CAR"      | 0
  two_cars   | "2-CAR"    | 0
  story      | "STORY"    | 0
  two_floors | "2 FLOORS" | 0
  porch      | "PORCH"    | 0
  dash       | "-"        | 0
}

test "whatever stands beside a length, it's read or the line is refused" {
  tokens = [each(Token.all), each(Token.all), each(Token.all)]
  found = meanings(tokens.map(token => token.text).join(each(" ", "  "))) catch _ { return }

  // This goes by the sum, since 7' 5" is one length.
  expect found.sum(meaning => if meaning is :length(inches) { inches } else { 0 })
    == tokens.sum(token => token.inches)
}

test "an OVERALL with a period after it still measures the whole side" {
  expect read(characters.read("40' OVERALL.")).map(item => item.is_overall) == [true]
}

expect meanings("20'  x  22'") fails Mistake { .. }

test "a size is refused however it's spaced, but not if a wall divides it" {
  (first, second) = each(("20'", "22'"), ("20", "22"), ("20 ft", "22'6\""))
  sign = " ".repeat(each(0..5)) + each("x", "X", "×", "*", "by") + " ".repeat(each(0..5))
  expect meanings(first + sign + second) fails Mistake { .. }
  expect meanings("{first} |{sign}| {second}").size == 3
}

// What has to be said of a line that's refused: where, of what, and each piece of advice.
fn expect_refusal(line: Str, column: Int, culprit: Str, advice: [Str]) {
  _ = meanings(line) catch mistake {
    expect mistake.spot == Spot { row: 0, column } and mistake.message.starts_with("{culprit} ")
    expect advice.all(piece => mistake.message.contains(piece))
    return
  }

  panic("{line} was accepted")
}

const lengths: List<Text> = [
  "16", "7.5", "16'", "16 ft", "16FT.", "30\"", "30 in", "6'8", "6'8\"", "6' 8\"", "6 ft 8 in",
  "40 overall", "40' OVERALL", "7.3", "7.3 ft", "40.3 overall",
]

const wording: List<Text> = [
  "DOOR", "cabin", "Ø", "&", "2 FLOORS", "TWO-STORY", "2 CAR", "2-CAR", "1 1/2 STORY",
  "1-1/2 STORY", "1½ STORY",
]

test "a length that's one space from a word is refused, whatever punctuation is between them" {
  (number, word) = (each(lengths), each(wording))
  advice: List<Str> = ["add a second space", "move it to a note"]
  for gap in [copy " ", ": ", ", ", "; ", " - ", " – ", " (", ") ", "? ", " : ", "\u{a0}"] {
    expect_refusal(number + gap + word, 0, number, advice)

    // An item's place is that of any bracket that touches it.
    column = (word + gap.trim_suffix("(")).char_count()
    expect_refusal(word + gap + number, column, number, advice)
  }
}

test "two spaces or a wall part a length from a word" {
  (number, word) = (each(lengths), each(wording))
  for gap in [copy "  ", ":  ", "|", " |", "| ", " | ", " + ", " -- ", "\n"] {
    expect meanings(number + gap + word) == meanings(number) + meanings(word)
    expect meanings(word + gap + number) == meanings(word) + meanings(number)
  }
}

// The ways to write a number, by which units it has.
const unmarked: List<Text> = ["6", "06", "2.5", "2.3", "24"]
const feet_alone: List<Text> = ["24'", "24’", "24 ft", "24FT.", "24 feet", "1 foot", "24 '"]
const inches_alone: List<Text> = ["6\"", "6''", "6 in", "6IN.", "6 inches", "1 inch", "6 \""]
const feet_and_inches: List<Text> = ["7'3\"", "7'3", "7'-3''", "7 ft 3 in"]

test "two numbers that may be feet and inches are one length or refused, and others are two" {
  spellings = unmarked + feet_alone + inches_alone + feet_and_inches
  (first, second) = (each(spellings), each(spellings))
  apart = meanings(first) + meanings(second)
  for gap in [copy " ", " - ", ", "] {
    for ending in [copy "", " overall"] {
      line = first + gap + second + ending
      if feet_alone.has(first) and inches_alone.has(second) {
        [:length(feet), :length(inches)] = apart else panic("each is a length")
        expect meanings(line) == [:length(feet + inches)]
      } else if (feet_alone.has(first) and unmarked.has(second))
          or (unmarked.has(first) and inches_alone.has(second)) {
        expect_refusal(line, 0, first.replace("’", "'"), ["both marks", "add a second space"])
      } else {
        expect meanings(line) == apart
      }
    }
  }

  for gap in [copy "  ", "|", " | ", "\n"] { expect meanings(first + gap + second) == apart }
}

test "feet and inches that lack a mark are refused for that, whatever the numbers are" {
  (first, second) = each(("24'", "0"), ("24", "0\""), ("24'", "6.3"), ("24'", "14"), ("2.5'", "6"))
  expect_refusal("12 {first} {second}", 3, first, ["both marks"])
}

test "a number after OVERALL isn't inches, and nor is a count" {
  expect meanings(each("24' overall 1", "24 overall 12\"")) == [:length(288), :length(12)]
  expect_refusal("24' {each("2 FLOORS", "2 CAR GARAGE")}", 0, "24'", ["move it to a note"])
}

test "a word with a slash in it isn't taken for a count's fraction" {
  expect_refusal("2 CAR/SHOP STORY", 11, "STORY", ["isn't a count of floors"])
}
