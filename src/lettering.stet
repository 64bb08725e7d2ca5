// Reads what's typed on a sketch: lengths, counts of floors and other words.
import unicode
import ./floors { Quarters, one_floor }
import ./grid { Grid, Mark, Mistake, Spot }
import ./length { Flaw, Inches, Reading, Rounding }
import ./phrases { Word, punctuation }

// `cars` is a number and then CAR, which might be a length that's beside CAR PORCH.
pub type Meaning = length(Inches) | floors(Quarters) | cars | word

// Something that's typed, which takes up `width` cells from `spot` eastward. A length that's
// followed by OVERALL measures a whole side.
pub data Item {
  spot: Spot,
  width: Int,
  text: Text,
  meaning: Meaning,
  is_overall: Bool = false,
  rounded_by: Rounding = 0,
}

pub fn Item.cells(self) -> List<Spot> { List.filled_by(@width, at => @spot.toward(:east, at)) }

// Keywords are looked for among an item's terms, so that no mark can hide one. A term is a run of
// letters, or a mark that stands for a word: &, or a slash that's all of its item. W/ keeps its
// slash. They're as they were typed.
pub fn Item.terms(self) -> List<Str> {
  if @text == "/" { return [@text[..]] }

  var terms = List<Str>(), start = 0
  for (at, char) in unicode.char_indices(@text) {
    if unicode.is_letter(char) { continue }
    end = if char == '/' and @text[start..at] is "W" | "w" { at + 1 } else { at }
    if start < end { terms.push(@text[start..end]) }
    if char == '&' { terms.push(@text[at..at + 1]) }
    start = at + char.utf8_size()
  }

  if start < @text.size { terms.push(@text[start..]) }
  terms
}

pub fn has_letters(term: Str) -> Bool { term is not "&" | "/" }

// Whether one of an item's terms is one of these keywords, in any case.
pub fn Item.says_any(self, keywords: [Text]) -> Bool {
  @terms().any(term => keywords.any(keyword => term.equals_no_case_ascii(keyword)))
}

pub fn Item.says(self, keyword: Str) -> Bool {
  @terms().any(term => term.equals_no_case_ascii(keyword))
}

// Whether an item has no letters but this keyword's.
pub fn Item.says_only(self, keyword: Str) -> Bool {
  @says(keyword) and @terms().count(term => has_letters(term)) == 1
}

// Returns the items in reading order.
pub fn read(typed: Grid) -> List<Item> {
  var items = List<Item>()
  for row, marks in typed.rows {
    var in_row = List<Item>()
    for phrase in phrases.in_row(row, marks) {
      in_phrase = read_phrase(phrase, :strict)
      refuse_lengths_by_words(in_phrase)
      in_row.append(in_phrase)
    }

    refuse_sizes(in_row, marks)
    items.append(in_row)
  }

  items
}

fn Item.is_times(self) -> Bool { @text.lower_ascii() is "x" | "×" | "*" | "by" }

// In 20' x 22', where a number is typed says nothing about its wall.
fn Item.half_of_size(self) -> Mistake {
  @mistake("is half of a size. Type each length beside its own wall")
}

// A size may be spread over several phrases, though not across a wall.
fn refuse_sizes(in_row: [Item], marks: [Mark]) {
  for at in 2..in_row.size {
    (first, sign, second) = (in_row[at - 2], in_row[at - 1], in_row[at])
    if first.meaning is :length(_)
        and sign.is_times()
        and second.meaning is :length(_)
        and marks[first.spot.column..second.spot.column].all(mark => mark is :blank | :letter(_)) {
      fail first.half_of_size()
    }
  }
}

// Drops the punctuation around a word, such as the hyphen in 24'- 6", and makes its dashes alike.
fn tidied(word: Word) -> Item {
  text = word.text.trim_chars("-").trim_chars(punctuation).replace("–", "-")
  Item { spot: word.spot, width: word.width, text, meaning: :word }
}

fn Item.is_punctuation(self) -> Bool { @text is "" | "-" }

// A `lenient` reading refuses nothing, and takes what it can't make out for a word.
pub type Manner = strict | lenient

pub fn read_phrase(phrase: [Word], manner: Manner) -> List<Item> {
  words = phrase.map(word => tidied(word)).filter(word => not word.is_punctuation())
  var items = List<Item>(), at = 0
  while at < words.size {
    (item, used) = match manner {
      :strict => read_item(words[at..], items.last())
      :lenient => read_item(words[at..], none) catch _ { (words[at], 1) }
    }

    at += used
    if not item.says("overall") {
      items.push(item)
    } else if item.says_only("overall")
        and edit items.last() is some(number)
        and takes_overall(number, manner) {
      number = Item { ..number.through(item), is_overall: true }
    } else if manner is :strict {
      fail item.mistake("has to be a word by itself, just after a length")
    } else {
      items.push(item)
    }
  }

  items
}

// Only a strict reading takes a second OVERALL as part of the length.
fn takes_overall(item: Item, manner: Manner) -> Bool {
  item.meaning is :length(_) and (manner is :strict or not item.is_overall)
}

fn refuse_lengths_by_words(items: [Item]) {
  for index, item in items {
    if item.meaning is not :length(_) { continue }
    neighbors = items[max(index - 1, 0)..min(index + 2, items.size)]
    if neighbors.any(other => other.is_times()) { fail item.half_of_size() }

    // The number in BEDROOM 2 or in 16' DOOR is hardly a wall's length.
    if neighbors.first_where(other => other.meaning is not :length(_)) is some(word) {
      fail item.mistake(
        "is one space from {word.text}. If it's a wall's length, {how_to_part}. "
          + "Otherwise move it to a note, after a # at the end of a line"
      )
    }
  }
}

// A dash with two spaces beside it would be a wall.
const how_to_part = "add a second space and drop any dash between them"

pub fn Item.mistake(self, complaint: Str) -> Mistake {
  Mistake { spot: @spot, message: "{@text} {complaint}" }
}

// Joins an item with the next one in its phrase.
fn Item.through(self, next: Item) -> Item {
  Item { ..self, width: next.spot.column + next.width - @spot.column, text: "{@text} {next.text}" }
}

const longest_item = 4  // As in 24 ft 6 in.

// Reads as many of the words as make one item, and returns it with their count. `previous` is
// the item before them in their phrase.
fn read_item(words: [Item], previous: read Item?) -> (Item, Int) {
  for used in reverse 1..min(longest_item, words.size) + 1 {
    var item = words[0]
    for word in words[1..used] { item = item.through(word) }
    if used <= 3 and read_count(item) is some(meaning) { return (Item { ..item, meaning }, used) }

    if item.text[0].is_digit() and (used == 1 or length.ends_with_unit(item.text)) {
      // This comes before parsing, which would blame the 0 in 24' 0.
      if previous is some(feet) { refuse_half_marked(feet, item) }

      Reading { inches, rounded_by } = length.parse(item.text) catch flaw {
        if flaw is :unreadable and used > 1 { continue }
        fail item.mistake(flaw.message)
      }

      return (Item { ..item, meaning: :length(inches), rounded_by }, used)
    }
  }

  // Passing over either of these would lose a number.
  word = words[0]
  if word.text.char_list().any(char => is_numeral(char)) {
    fail word.mistake(Flaw.unreadable.message)
  }

  if word.says_any(floor_nouns) {
    fail word.mistake(
      "isn't a count of floors. Write one as 2 FLOORS, TWO-STORY or 1 1/2 STORY. "
        + "If the floors vary, draw each part as its own section"
    )
  }

  (word, 1)
}

// In a corner, the two halves of 24' 6 would go to different walls.
fn refuse_half_marked(feet: Item, inches: Item) {
  if feet.meaning is :length(_) and length.lacks_a_unit(feet.text, inches.text) {
    fail feet.mistake(
      "is one space from {inches.text}. If they're feet and inches, write both marks, "
        + "as in 24'6\". Otherwise {how_to_part}"
    )
  }
}

// This includes fractions such as ½.
fn is_numeral(char: Char) -> Bool { unicode.category(char).label.starts_with("N") }

const floor_nouns: List<Text> = [
  "floor", "floors", "flr", "flrs", "level", "levels",
  "story", "stories", "storey", "storeys", "storied", "sty", "st",
]

const number_words: List<Text> = [
  "one", "two", "three", "four", "five", "six", "seven", "eight", "nine", "ten",
]

// The number that a word in lower case stands for.
pub fn number_named(word: Str) -> Int? {
  if word == "single" { 1 } else { number_words.find(word).map(at => at + 1) }
}

// Reads 2 FLOORS, TWO-STORY or 1 1/2 STY., or the 2-CAR that describes a garage.
fn read_count(item: Item) -> Meaning? {
  lower = item.text.lower_ascii().trim_suffix(".").replace("-", " ")
  (number, rest) = lower.cut_last(' ')
  noun = try rest
  named = number_named(number)

  // A garage may hold 2.5 cars, but the 20' in 20' CAR PORCH is a length.
  if noun == "car" {
    if named is not none { return :word }
    if not is_one_number(number) or number.to_float() is none { return none }
    return if item.text.has(' ') { :cars } else { :word }
  }

  if not floor_nouns.has(noun) { return none }
  if named is some(whole) { return :floors(whole * one_floor) }
  if not is_one_number(number) { return none }

  count = floors.parse(number)
    else fail item.mistake("isn't a number of floors from 0.25 to 999, in whole quarters")
  :floors(count)
}

// Whether some words are meant as one number, be it good or bad. Two are only if they're like 1
// 1/2.
fn is_one_number(text: Str) -> Bool {
  (first, rest) = text.cut(' ')
  second = rest else return first.char_list().any(char => is_numeral(char))
  is_fraction = second.has('/') and second.bytes.all(byte => byte.is_digit() or byte == '/')
  first.parse_digits(10) is not none and (is_fraction or second is "¼" | "½" | "¾")
}
