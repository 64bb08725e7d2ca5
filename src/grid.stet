// A sketch as rows of cells, each of which is blank, part of a wall, or lettering.
import unicode
import ./hyphens

// A cell's place, counted from 0.
pub data Spot { row: Int, column: Int }

pub Spot is Shown {
  fn text(self) -> Text { "line {@row + 1}, column {@column + 1}" }
}

pub table Direction | rows: Int | columns: Int {
  north             | -1        | 0
  east              | 0         | 1
  south             | 1         | 0
  west              | 0         | -1
}

pub fn Direction.opposite(self) -> Direction { Direction.all[(Int(self) + 2) % 4] }

pub fn Spot.toward(self, direction: Direction, steps: Int = 1) -> Spot {
  Spot { row: @row + direction.rows * steps, column: @column + direction.columns * steps }
}

// Why a sketch can't be read, and where to look.
pub data Mistake { spot: Spot, message: Text }

pub type Mark = blank | dash | bar | corner(Char) | letter(Char)

// Whether a mark is a corner with an arm that way. A plus has all four.
pub fn Mark.has_arm(self, direction: Direction) -> Bool {
  self is :corner(char) and corners_toward(direction).char_list().has(char)
}

table corners_toward(direction: Direction) -> Str {
  :north => "+┼├┤┴└┘"
  :east  => "+┼┬┴├┌└"
  :south => "+┼├┤┬┌┐"
  :west  => "+┼┬┴┤┐┘"
}

// Rows have different lengths, and everything beyond them is blank.
pub data Grid { rows: List<List<Mark>> }

pub fn Grid.at(self, spot: Spot) -> Mark {
  row = @rows.get(spot.row) else return :blank
  row.get(spot.column) else :blank
}

pub fn Grid.has(self, spot: Spot) -> Bool {
  @rows.get(spot.row) is some(row) and 0 <= spot.column < row.size
}

// The next cell in a direction, or the one after it if that's blank.
pub fn Grid.past_one_blank(self, spot: Spot, direction: Direction) -> Spot {
  spot.toward(direction, if @at(spot.toward(direction)) is :blank { 2 } else { 1 })
}

pub fn Grid.put(edit self, spot: Spot, mark: Mark) { @rows[spot.row][spot.column] = mark }

// Where a bar and a dash run into each other there's a corner, even if nobody typed a plus.
pub fn Grid.with_implied_corners(take self) -> Grid {
  var implied = List<Spot>()
  for row, marks in @rows {
    for column, mark in marks {
      if mark is not :dash | :bar { continue }
      spot = Spot { row, column }
      is_met = Direction.all.any(direction => {
        mark == direction.line_across() and @at(spot.toward(direction)) == direction.line_along()
      })

      if is_met { implied.push(spot) }
    }
  }

  var sketch = self
  for spot in implied { sketch.put(spot, :corner('+')) }
  sketch
}

pub fn Direction.line_along(self) -> Mark {
  if self is :east | :west { :dash } else { :bar }
}

pub fn Direction.line_across(self) -> Mark {
  if self is :east | :west { :bar } else { :dash }
}

const tab_width = 8

pub fn Grid.read(text: Str) -> Grid {
  var rows = List<List<Mark>>()
  for line in unicode.nfc(text.trim_prefix("\u{feff}")).lines() {
    (drawn, _note) = line.cut('#')
    rows.push(read_row(drawn, rows.size))
  }

  var sketch = Grid { rows }
  for spot in hyphens.find(sketch) { sketch.put(spot, :letter('-')) }
  sketch
}

fn read_row(line: Str, row: Int) -> List<Mark> {
  var marks = List<Mark>()
  for char in line.chars {
    spot = Spot { row, column: marks.size }
    if char == '\t' {
      marks.grow_by(tab_width - marks.size % tab_width, :blank)
    } else if char is '\u{2500}'..='\u{257f}' {
      mark = box_mark(char) else fail Mistake {
        spot,
        message: "{char} is neither a wall nor a corner. Draw walls with - and |, and + at the corners",
      }

      marks.push(mark)
    } else if unicode.char_width(char) == 1 and not char.is_unsafe_to_print() {
      marks.push(mark_of(char))
    } else {
      fail Mistake {
        spot,
        message: "character U+{Int(char).hex(4).upper_ascii()} isn't one column wide",
      }
    }
  }

  marks
}

// Only a box-drawing character's shape is kept, so that its kind of line can't change the report.
table box_mark(char: Char) -> Mark? {
  '─' or '━' or '┄' or '┅' or '┈' or '┉' or '╌' or '╍' or '═' or '╼' or '╾' => :dash
  '│' or '┃' or '┆' or '┇' or '┊' or '┋' or '╎' or '╏' or '║' or '╽' or '╿' => :bar
  '┌'..='┏' or '╒'..='╔' or '╭' => :corner('┌')
  '┐'..='┓' or '╕'..='╗' or '╮' => :corner('┐')
  '└'..='┗' or '╘'..='╚' or '╰' => :corner('└')
  '┘'..='┛' or '╛'..='╝' or '╯' => :corner('┘')
  '├'..='┣' or '╞'..='╠'        => :corner('├')
  '┤'..='┫' or '╡'..='╣'        => :corner('┤')
  '┬'..='┳' or '╤'..='╦'        => :corner('┬')
  '┴'..='┻' or '╧'..='╩'        => :corner('┴')
  '┼'..='╋' or '╪'..='╬'        => :corner('┼')
  else                          => none
}

// Word processors curl the marks for feet and inches, so those are put back. They also change
// hyphens to other dashes, which are never walls, and all become one here.
fn mark_of(char: Char) -> Mark {
  match char {
    ' ' | '\u{a0}' => :blank
    '-' => :dash
    '|' => :bar
    '+' => :corner(char)
    '’' | '′' => :letter('\'')
    '”' | '\u{2033}' => :letter('"')
    '\u{2010}'..='\u{2014}' => :letter('–')
    else => :letter(char)
  }
}

expect Grid.read("+-| a").rows == [[:corner('+'), :dash, :bar, :blank, :letter('a')]]
expect Grid.read("\u{feff}┌─┐\r\n│6’│") == Grid.read("┌-┐\n|6'|")
expect Grid.read("ab\t|\t|") == Grid.read("ab      |       |")
expect Grid.read("|# Parcel 12-345").rows == [[:bar]]
expect Grid.read("-2-S-").rows == [[:dash, :letter('2'), :letter('-'), :letter('S'), :dash]]
expect Grid.read("+").at(Spot { row: each(-1, 1), column: each(-1, 0, 1) }) == :blank

test "a character that would push the walls out of line is refused" {
  expect Grid.read(each("\n |家", "\n |\u{1b}")) fails Mistake {
    spot: Spot { row: 1, column: 2 },
    ..,
  }
}
