// Tells the dashes that are lettering from those that are walls.
import unicode
import ./grid { Direction, Grid, Spot }
import ./length
import ./phrases { Word }

// A dash isn't a wall in 2-STORY, in HOUSE - 2 FLOORS, or in 24'-6" however that's spaced.
pub fn find(typed: Grid) -> List<Spot> {
  var found = List<Spot>()
  for row, marks in typed.rows {
    if not marks.has(:dash) { continue }

    // Every dash is still a wall here, so a hyphen is all that parts two phrases.
    in_row = phrases.in_row(row, marks)
    for at in 1..in_row.size {
      (west, east) = (in_row[at - 1], in_row[at])
      dash = typed.past_one_blank(end_of(west, :east), :east)
      if typed.at(dash) is :dash
          and typed.past_one_blank(dash, :east) == end_of(east, :west)
          and is_hyphen(typed, dash, west, east) {
        found.push(dash)
      }
    }
  }

  found
}

// A phrase's first cell or its last.
fn end_of(phrase: [Word], direction: Direction) -> Spot {
  if direction is :west { phrase[0].spot } else { phrase[phrase.size - 1].last_cell() }
}

fn is_hyphen(typed: Grid, dash: Spot, before: [Word], after: [Word]) -> Bool {
  (west, east) = (side(typed, dash, :west, before), side(typed, dash, :east, after))

  // As in -- 12 - 14 --, with a wall that leaves from between the two.
  is_corner = (west.is_in_wall or east.is_in_wall) and is_met_by_wall(typed, dash)
  is_in_length = west.last_number() is some(feet)
    and east.first_number() is some(inches)
    and length.may_be_feet_and_inches(feet, inches)

  // A dash with a space on only one side is a hyphen only between feet and inches.
  if west.touches == east.touches {
    is_in_length or not is_corner
  } else {
    is_in_length and not is_corner
  }
}

// The wall may begin with its length. A bar with a dash beside it is a corner of some other wall.
fn is_met_by_wall(typed: Grid, dash: Spot) -> Bool {
  [Direction.north, :south].any(direction => {
    spot =
      dash.toward(direction, if typed.at(dash.toward(direction)) is :letter(_) { 2 } else { 1 })
    typed.at(spot) is :bar
      and typed.at(spot.toward(:west)) is not :dash
      and typed.at(spot.toward(:east)) is not :dash
  })
}

// The words on one side of a dash. `is_in_wall` is set if they begin with a number, and a wall
// goes on beyond them.
data Side { words: List<Text>, touches: Bool, is_in_wall: Bool }

fn side(typed: Grid, dash: Spot, direction: Direction, phrase: [Word]) -> Side {
  words = phrase.map(word => copy unicode.trim_where(word.text, char => is_spare_mark(char)))
  beyond = typed.past_one_blank(end_of(phrase, direction), direction)
  Side {
    touches: typed.at(dash.toward(direction)) is not :blank,
    is_in_wall: is_number(words[0]) and typed.at(beyond) is :dash | :corner(_),
    words,
  }
}

fn is_spare_mark(char: Char) -> Bool {
  unicode.is_punctuation_or_symbol(char) and char is not '\'' | '"'
}

fn is_number(word: Str) -> Bool { word.get(0) is some(first) and first.is_digit() }

// The number that the words end with, along with whatever follows it.
fn Side.last_number(self) -> Text? {
  @words[try @words.find_last_where(word => is_number(word))..].join(" ")
}

// The number that they begin with, along with any unit.
fn Side.first_number(self) -> Text? {
  number = try @words.first()
  if not is_number(number) { return none }
  if @words.get(1) is some(unit) and length.is_unit(unit) { "{number} {unit}" } else { number }
}
