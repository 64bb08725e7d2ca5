// Makes up buildings whose true sizes are known, and sketches them out of scale. It calls none of
// the program's code.
import random { Rng }
import ./pages { Point, Side, write }

// A building is a square table of cells, and a region is the cells of one color that touch. Region
// 0 is the outdoors. `xs` and `ys` are the true places of the table's lines, in inches.
pub data Building { regions: List<List<Int>>, rooms: List<Room>, xs: List<Int>, ys: List<Int> }

// What a region is on the ground, and above and below that. `cell` is the first of its cells.
pub data Room { word: Text, quarters: Int, cell: Point, above: Level? = none, below: Level? = none }

pub data Level { word: Text, quarters: Int }

fn Level.label(self) -> Text { "{F64(@quarters) / 4.0} ST {@word}" }

fn Room.label(self) -> Text {
  if @word == "COURTYARD" { @word } else { Level { word: @word, quarters: @quarters }.label() }
}

pub fn Room.floors(self) -> F64 { F64(@quarters) / 4.0 }

pub fn points(size: Int) -> List<Point> {
  List.filled_by(size * size, at => Point { row: at / size, column: at % size })
}

fn neighbors(cell: Point) -> List<Point> {
  [(-1, 0), (1, 0), (0, -1), (0, 1)].map(((down, across)) => Point {
    row: cell.row + down,
    column: cell.column + across,
  })
}

const words: List<Text> = ["COURTYARD", "HOUSE", "HOUSE", "PORCH", "GARAGE"]
const other_words: List<Text> = ["DECK", "PATIO", "CARPORT", "OUTBUILDING"]
const upstairs_words: List<Text> = ["HOUSE", "GARAGE", "DECK", "ATTIC"]

// The table has a border of empty cells around `inner` by `inner` random ones.
pub fn make(edit rng: Rng, inner: Int) -> Building {
  size = inner + 2
  var colors = List.filled(size, List.filled(size, 0))
  for point in points(inner) {
    colors[point.row + 1][point.column + 1] = [0, 0, 1, 1, 1, 1, 2, 3, 4][rng.below(9)]
  }

  colors[1][1] = 1

  var regions = List.filled(size, List.filled(size, -1)), rooms = List<Room>()
  for first in points(size) {
    if regions[first.row][first.column] >= 0 { continue }
    color = colors[first.row][first.column]
    var waiting: List<Point> = [first]
    while waiting.pop() is some(cell) {
      if not (0 <= cell.row < size and 0 <= cell.column < size) { continue }
      if regions[cell.row][cell.column] >= 0 or colors[cell.row][cell.column] != color { continue }
      regions[cell.row][cell.column] = rooms.size
      waiting.append(neighbors(cell))
    }

    word = if color > 0 and rng.chance(0.25) { other_words[rng.below(4)] } else { words[color] }
    var room = Room { word, quarters: 4 + rng.below(9), cell: first }
    if color > 0 and rng.chance(0.4) {
      room.above = Level { word: upstairs_words[rng.below(4)], quarters: 1 + rng.below(8) }
    }

    if color > 0 and rng.chance(0.4) {
      room.below = Level { word: "BASEMENT", quarters: 1 + rng.below(6) }
    }

    rooms.push(room)
  }

  Building {
    regions,
    rooms,
    xs: rising(edit rng, size, 1, 300),
    ys: rising(edit rng, size, 1, 300),
  }
}

pub fn rising(edit rng: Rng, steps: Int, least: Int, spread: Int) -> List<Int> {
  var places: List<Int> = [0]
  for at in 0..steps { places.push(places[at] + least + rng.below(spread)) }
  places
}

pub fn Building.region(self, row: Int, column: Int) -> Int {
  if 0 <= row < @regions.size and 0 <= column < @regions.size { @regions[row][column] } else { 0 }
}

pub fn Building.has_wall_east(self, at: Point) -> Bool {
  @region(at.row - 1, at.column) != @region(at.row, at.column)
}

pub fn Building.has_wall_south(self, at: Point) -> Bool {
  @region(at.row, at.column - 1) != @region(at.row, at.column)
}

fn Building.is_corner(self, at: Point) -> Bool {
  (@has_wall_east(at) or @has_wall_east(Point { ..at, column: at.column - 1 }))
    and (@has_wall_south(at) or @has_wall_south(Point { ..at, row: at.row - 1 }))
}

// Every wall, in reading order.
pub fn Building.sides(self) -> List<Side> {
  var sides = List<Side>()
  for from in points(@regions.size).filter(point => @is_corner(point)) {
    for (has_wall, down, across) in [(@has_wall_east(from), 0, 1), (@has_wall_south(from), 1, 0)] {
      if not has_wall { continue }
      var to = Point { row: from.row + down, column: from.column + across }
      while not @is_corner(to) {
        to = Point { row: to.row + down, column: to.column + across }
      }

      sides.push(Side { from, to })
    }
  }

  sides
}

pub fn Building.length(self, side: Side) -> Int {
  @xs[side.to.column] - @xs[side.from.column] + @ys[side.to.row] - @ys[side.from.row]
}

pub fn Building.area(self, region: Int) -> Int {
  points(@regions.size).filter(cell => @region(cell.row, cell.column) == region).sum(cell => {
    (@xs[cell.column + 1] - @xs[cell.column]) * (@ys[cell.row + 1] - @ys[cell.row])
  })
}

// The regions that are sections, in reading order.
pub fn Building.built(self) -> List<Int> {
  List.filled_by(@rooms.size, region => region).filter(region => @rooms[region].word != "COURTYARD")
}

// The square inches of ground that have this use, which is given in capitals.
pub fn Building.ground(self, use: Str) -> Int {
  @built().filter(region => @rooms[region].word == use).sum(region => @area(region))
}

// The same with every floor counted, in quarters of a square inch.
pub fn Building.quarter_floors(self, use: Str) -> Int {
  var total = 0
  for region in @built() {
    Room { word, quarters, above, below, .. } = @rooms[region]
    for level in [above, Level { word, quarters }, below].filter_map(level => level) {
      if level.word == use { total += level.quarters * @area(region) }
    }
  }

  total
}

// Stretches each row and column at random. `numbers` has the inches to type for each of the sides,
// or else the tenths of a foot, which go in the wall or to either side of it.
pub fn Building.sketch(self, edit rng: Rng, numbers: [Int?], is_in_tenths: Bool = false) -> Text {
  size = @regions.size
  columns = rising(edit rng, size, 22, 12)
  rows = rising(edit rng, size, 7, 4)
  sides = @sides()
  var page = pages.draw_walls(sides, rows, columns)
  for index, side in sides {
    (top, left) = (rows[side.from.row], columns[side.from.column])
    units = numbers[index] else continue
    number = if is_in_tenths { "{units / 10}.{units % 10}" } else { "{units / 12}'{units % 12}\"" }
    if side.is_horizontal() {
      write(edit page, top + rng.below(3) - 1, left + 8, number)
    } else {
      write(edit page, top + 4, left + [-number.size - 1, -1, 2][rng.below(3)], number)
    }
  }

  for room in @rooms[1..] {
    (row, column) = (rows[room.cell.row], columns[room.cell.column] + 2)
    if room.above is some(level) { write(edit page, row + 2, column, "{level.label()} OVER") }
    write(edit page, row + 3, column, room.label())
    if room.below is some(level) {
      write(edit page, row + 5, column - 1, "OVER {level.label()}")
    }
  }

  page.join("\n").utf8_lossy()
}

// Gives the same class to the crossings that these sides connect.
pub fn classes(building: Building, links: [Side]) -> Map<Point, Int> {
  var class = Map<Point, Int>()
  for index, point in points(building.regions.size) { class[point] = index }
  for link in links {
    (kept, lost) = (class_of(class, link.from), class_of(class, link.to))
    for point in class.keys() {
      if class_of(class, point) == lost { class[point] = kept }
    }
  }

  class
}

pub fn class_of(class: Map<Point, Int>, point: Point) -> Int {
  class.get(point) else panic("it's in the table")
}
