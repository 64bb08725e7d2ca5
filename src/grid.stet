// A sketch as rows of cells, each of which is blank, part of a wall, or lettering.
//
// It has two stages, each with its own type. A Grid, called `typed`, is the sketch as it was typed.
// A Cornered, called `cornered`, has every corner marked, so that its walls can be followed.

// A cell's place, counted from 0.
pub data Spot { row: Int, column: Int }

pub Spot is Shown {
  fn text(self) -> Text { "line {@row + 1}, column {@column + 1}" }
}

pub table Direction | rows: Int | columns: Int {
  north             | -1        | 0
  east              | 0         | 1
  south             | 1         | 0
  west              | 0         | -1
}

pub fn Direction.opposite(self) -> Direction { Direction.all[(Int(self) + 2) % 4] }

pub fn Spot.toward(self, direction: Direction, steps: Int = 1) -> Spot {
  Spot { row: @row + direction.rows * steps, column: @column + direction.columns * steps }
}

// Why a sketch can't be read, and where to look.
pub data Mistake { spot: Spot, message: Text }

pub type Mark = blank | dash | bar | corner(Char) | letter(Char)

// Whether a mark is a corner with an arm that way. A plus has all four.
pub fn Mark.has_arm(self, direction: Direction) -> Bool {
  self is :corner(char) and corners_toward(direction).char_list().has(char)
}

table corners_toward(direction: Direction) -> Str {
  :north => "+┼├┤┴└┘"
  :east  => "+┼┬┴├┌└"
  :south => "+┼├┤┬┌┐"
  :west  => "+┼┬┴┤┐┘"
}

// Rows have different lengths, and everything beyond them is blank.
pub data Grid { rows: List<List<Mark>> }

pub fn Grid.at(self, spot: Spot) -> Mark {
  row = @rows.get(spot.row) else return :blank
  row.get(spot.column) else :blank
}

pub fn Grid.has(self, spot: Spot) -> Bool {
  @rows.get(spot.row) is some(row) and 0 <= spot.column < row.size
}

// The next cell in a direction, or the one after it if that's blank.
pub fn Grid.past_one_blank(self, spot: Spot, direction: Direction) -> Spot {
  spot.toward(direction, if @at(spot.toward(direction)) is :blank { 2 } else { 1 })
}

pub fn Grid.put(edit self, spot: Spot, mark: Mark) { @rows[spot.row][spot.column] = mark }

// Where a bar and a dash run into each other there's a corner, even if nobody typed a plus.
pub fn Grid.implies_corner(self, spot: Spot) -> Bool {
  mark = @at(spot)
  mark is :dash | :bar and Direction.all.any(direction => {
    mark == direction.line_across() and @at(spot.toward(direction)) == direction.line_along()
  })
}

// Only `with_implied_corners` makes one.
pub type Cornered { pub readonly grid: Grid }

pub fn Cornered.at(self, spot: Spot) -> Mark { @grid.at(spot) }

pub fn Grid.with_implied_corners(take self) -> Cornered {
  var implied = List<Spot>()
  for row, marks in @rows {
    for column, mark in marks {
      spot = Spot { row, column }
      if mark is :dash | :bar and @implies_corner(spot) { implied.push(spot) }
    }
  }

  var grid = self
  for spot in implied { grid.put(spot, :corner('+')) }
  Cornered { grid }
}

pub fn Direction.line_along(self) -> Mark {
  if self is :east | :west { :dash } else { :bar }
}

pub fn Direction.line_across(self) -> Mark {
  if self is :east | :west { :bar } else { :dash }
}

expect Grid { rows: [[:corner('+')]] }.at(Spot { row: each(-1, 1), column: each(-1, 0, 1) })
  == :blank
