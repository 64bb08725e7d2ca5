// Refuses a wall that's drawn in other marks, such as : or =, which would be taken for lettering.
import unicode
import ./gaps
import ./grid { Direction, Grid, Mark, Mistake, Spot }
import ./lettering { Item }
import ./phrases { Word, punctuation }

// A `stray` mark is in no word or length. An `in_word` one touches a word, like the : in NOTE:.
type Cell = blank | wall | corner | letter | hyphen | in_length | in_word | stray

pub fn refuse_lines(typed: Grid) {
  if not typed.rows.any(marks => may_have_stray(marks)) { return }

  cells = classify(typed)
  var firsts = List<Spot>()
  for row, in_row in cells {
    for column, cell in in_row {
      if cell is not :wall | :corner { continue }
      for direction in [Direction.east, :south] {
        if line_from(cells, Spot { row, column }, direction) is some(first) { firsts.push(first) }
      }
    }
  }

  spot = firsts.min_by(first => (first.row, first.column)) else return
  fail Mistake {
    spot,
    message: "a line of marks runs from wall to wall here. "
      + "If it's a wall, use - and | to draw it. Otherwise remove it",
  }
}

// Most sketches only have marks like those in 24.5, 3/4 and 24'6", and needn't be read twice.
fn may_have_stray(marks: [Mark]) -> Bool {
  for column, mark in marks {
    if cell_of(mark) is not :stray { continue }
    is_held = column > 0 and match (marks[column - 1], mark) {
      (:letter('0'..='9'), :letter('\'' | '"')) => true
      (west, _) => cell_of(west) is :letter
        and marks.get(column + 1) is some(east)
        and cell_of(east) is :letter
    }

    if not is_held { return true }
  }

  false
}

// The first mark of the line that runs from this wall to another, if there is one.
fn line_from(cells: [List<Cell>], wall: Spot, direction: Direction) -> Spot? {
  var spot = wall, first: Spot? = none, strays = 0
  loop {
    previous = cell_at(cells, spot)
    spot = spot.toward(direction)
    cell = cell_at(cells, spot)
    if cell is :stray | :in_word { first = first else spot }
    match cell {
      :stray => strays += 1
      :hyphen | :in_length | :in_word => {}  // These neither make a line nor hide one.
      :blank => if previous is :blank { return none }
      :letter => return none
      :wall | :corner => break
    }
  }

  is_between_corners = [wall, spot].all(end => cell_at(cells, end) is :corner)
  if strays >= (if is_between_corners { 1 } else { 2 }) { first } else { none }
}

fn cell_at(cells: [List<Cell>], spot: Spot) -> Cell {
  row = cells.get(spot.row) else return :blank
  row.get(spot.column) else :blank
}

fn classify(typed: Grid) -> List<List<Cell>> {
  lengths = find_lengths(typed)
  cornered = gaps.mend_walls(typed, lengths)
  var cells = cornered.grid.rows.map(marks => marks.map(mark => cell_of(mark)))
  for spot in lengths.flat_map(length => length.cells()) {
    edit cell = cells[spot.row][spot.column]
    if cell is not :wall | :corner { cell = :in_length }
  }

  for edit in_row in cells {
    for column in 1..in_row.size { join_word(in_row[column - 1], edit in_row[column]) }
    for column in reverse 1..in_row.size { join_word(in_row[column], edit in_row[column - 1]) }
  }

  cells
}

fn cell_of(mark: Mark) -> Cell {
  match mark {
    :blank => :blank
    :dash | :bar => :wall
    :corner(_) => :corner
    :letter('-') => :hyphen
    :letter(char) => if unicode.is_punctuation_or_symbol(char) { :stray } else { :letter }
  }
}

// A word takes in the marks that touch it, and those that touch them.
fn join_word(neighbor: Cell, edit cell: Cell) {
  if neighbor is :letter | :in_word and cell is :stray | :hyphen { cell = :in_word }
}

// Finds the lengths even in lettering that will be refused, such as the 12 in ==12==.
fn find_lengths(typed: Grid) -> List<Item> {
  var found = List<Item>()
  for row, marks in typed.rows {
    for phrase in phrases.in_row(row, marks) {
      items = lettering.read_phrase(phrase.map(word => without_line(word)), :lenient)
      found.append(items.filter(item => item.meaning is :length(_)))
    }
  }

  found
}

// Cuts any line of marks off the ends of a word. A unit's marks stay, and so does punctuation that
// doesn't repeat, as in (12 ft.).
fn without_line(word: Word) -> Word {
  chars = word.text.char_list()
  var start = chars.find_where(char => not unicode.is_punctuation_or_symbol(char)) else return word
  var end = chars.size
  while unicode.is_punctuation_or_symbol(chars[end - 1]) { end -= 1 }
  if unicode.is_letter(chars[end - 1]) and chars.get(end) == '.' { end += 1 }
  while chars.get(end) is some('\'' | '"') { end += 1 }

  var text = ""
  for char in chars[start..end] { text.push_char(char) }

  if is_plain_punctuation(chars[..start]) { start = 0 }
  if is_plain_punctuation(chars[end..]) { end = chars.size }
  Word { spot: word.spot.toward(:east, start), width: end - start, text }
}

fn is_plain_punctuation(chars: [Char]) -> Bool {
  Set.of(chars).size == chars.size and chars.all(char => "{char}".trim_chars(punctuation) == "")
}
