// Redraws a plan to scale, in text.
import ./grid { Direction, Spot }
import ./length
import ./plan { Plan, Wall }
import ./survey { Figures, Length }

pub type Width = Int where 40 <= it <= 1000

// Room on each side of a building for the lengths of its walls.
const side_margin = 9

pub fn draw(shape: Plan, figures: Figures, width: Width) -> Text {
  points = corner_points(shape, figures.places)
  extent = points.map(point => max(point.x, point.y)).max() else panic("a plan has corners")
  scale = inches_per_column(extent, width - 2 * side_margin)
  spots = points.map(point => Spot {
    row: 1 + (point.y + scale) / (2 * scale),
    column: side_margin + (2 * point.x + scale) / (2 * scale),
  })

  var text = "  A column is {length.show(scale)} and a row is {length.show(2 * scale)}. Lengths in parentheses are deduced.\n"
  if figures.lengths.any(each => each is :disputed | :unknown) {
    text.add("  Dotted walls are drawn at a guess, since they're unknown (?) or in conflict (!).\n")
  }

  var buildings = Map<Size, List<Size>>()
  for index, wall in shape.walls {
    buildings.get_or_insert(shape.corners[wall.run.from].building, []).push(index)
  }

  for _, walls in buildings {
    text.add("\n" + draw_building(shape, figures, spots, walls, width))
  }

  hidden = shape.walls.filter(wall => spots[wall.run.from] == spots[wall.run.to])
  if not hidden.is_empty() {
    names = hidden.map(wall => wall.run.name()).join(", ")
    text.add("\n  Too short to show without a larger --width: {names}\n")
  }

  text
}

data Point { x: Int, y: Int }

// Each corner's distance from the left and the top of its building.
fn corner_points(shape: Plan, places: [Int]) -> List<Point> {
  var origins = Map<Size, Point>()
  for corner in shape.corners {
    edit origin =
      origins.get_or_insert(corner.building, Point { x: places[corner.x], y: places[corner.y] })
    origin = Point { x: min(origin.x, places[corner.x]), y: min(origin.y, places[corner.y]) }
  }

  shape.corners.map(corner => {
    origin = origins.get(corner.building) else panic("every building has an origin")
    Point { x: places[corner.x] - origin.x, y: places[corner.y] - origin.y }
  })
}

// The finest round scale at which this many inches fit.
fn inches_per_column(inches: Int, columns: Int) -> Int {
  needed = inches.ceil_div(columns)
  [1, 2, 3, 4, 6, 9, 12, 18].first_where(scale => scale >= needed) else needed.round_up(6)
}

fn draw_building(
  shape: Plan,
  figures: Figures,
  spots: [Spot],
  walls: [Size],
  width: Width,
) -> Text {
  last_row = walls.map(wall => spots[shape.walls[wall].run.to].row).max() else panic("it has walls")
  var canvas = Canvas { rows: List.filled(last_row + 2, List.filled(width, ' ')) }
  for wall in walls {
    run = shape.walls[wall].run
    canvas.draw_wall(spots[run.from], spots[run.to], figures.lengths[wall])
  }

  corners = Set.of(walls.flat_map(wall => [shape.walls[wall].run.from, shape.walls[wall].run.to]))
    .keys()
    .sorted()
  for corner in corners { canvas.write(spots[corner], "+") }

  for section, room in canvas.roomiest(spots, walls.map(wall => shape.walls[wall])) {
    names = [shape.section_name(section), "[{section + 1}]"]
    name = names.first_where(each => each.char_count() <= room.width) else continue
    _ = canvas.write_over(centered(room.middle, name), name, " ")
  }

  for corner in corners {
    name = plan.corner_name(corner)
    if canvas.at(spots[corner]) == '+'
        and canvas.write_over(spots[corner].toward(:east), name[1..], " -.") {
      canvas.write(spots[corner], name)
    }
  }

  for wall in walls {
    canvas.write_length(spots, shape.walls[wall], figures.lengths[wall])
  }

  canvas.text()
}

fn centered(middle: Spot, text: Str) -> Spot { middle.toward(:west, (text.char_count() - 1) / 2) }

data Canvas { rows: List<List<Char>> }

fn Canvas.at(self, spot: Spot) -> Char? { (try @rows.get(spot.row)).get(spot.column) }

fn Canvas.write(edit self, start: Spot, text: Str) {
  for offset, char in text.char_list() { @rows[start.row][start.column + offset] = char }
}

// Writes the text if it would cover nothing but these characters, and returns whether it did.
fn Canvas.write_over(edit self, start: Spot, text: Str, coverable: Str) -> Bool {
  for offset in 0..text.char_count() {
    under = @at(start.toward(:east, offset)) else return false
    if not coverable.char_list().has(under) { return false }
  }

  @write(start, text)
  true
}

fn Canvas.text(self) -> Text {
  var text = ""
  for row in @rows {
    var line = ""
    for char in row { line.push_char(char) }
    text.add("{line.trim_end()}\n")
  }

  "{text.trim_chars("\n")}\n"
}

fn Canvas.draw_wall(edit self, from: Spot, to: Spot, known: Length) {
  is_guess = known is :disputed | :unknown
  for column in from.column + 1..to.column {
    @write(Spot { ..from, column }, if is_guess { "." } else { "-" })
  }

  for row in from.row + 1..to.row {
    @write(Spot { ..from, row }, if is_guess { ":" } else { "|" })
  }
}

// A blank stretch of a row. `clearance` is how many rows are blank both above and below its middle.
data Room { middle: Spot, width: Int, clearance: Int }

fn Room.merit(self) -> (Int, Int) { (min(@width / 4, @clearance), @clearance) }

// Finds the best place for each section's name, by looking east from the walls on its west.
fn Canvas.roomiest(self, spots: [Spot], walls: [Wall]) -> Map<Size, Room> {
  var sides = Map<Size, List<Wall>>()
  for wall in walls {
    for section in [wall.before, wall.after].filter_map(side => side) {
      sides.get_or_insert(section, []).push(wall)
    }
  }

  var best = Map<Size, Room>()
  for wall in walls {
    section = wall.after else continue
    if wall.run.axis is :horizontal { continue }

    top = spots[wall.run.from]
    for row in top.row..=spots[wall.run.to].row {
      edge = Spot { ..top, row }
      width = @blanks(edge, :east)
      if width == 0 { continue }

      middle = edge.toward(:east, (width + 1) / 2)
      room = Room {
        middle,
        width,
        clearance: min(@blanks(middle, :north), @blanks(middle, :south)),
      }

      if best.get(section) is some(kept) and room.merit() <= kept.merit() { continue }

      // Where a section is too thin to show, the blank beside its wall is its neighbor's.
      if encloses(sides[section], spots, middle) { best[section] = room }
    }
  }

  best
}

// Whether a blank spot is among a section's walls as they're drawn.
fn encloses(sides: [Wall], spots: [Spot], spot: Spot) -> Bool {
  crossed = sides.count(wall => {
    (from, to) = (spots[wall.run.from], spots[wall.run.to])
    from.row <= spot.row < to.row and from.column < spot.column
  })

  crossed % 2 == 1
}

fn Canvas.blanks(self, from: Spot, direction: Direction) -> Int {
  var count = 0
  while @at(from.toward(direction, count + 1)) == ' ' { count += 1 }
  count
}

// A length that has no room is left to the list of walls.
fn Canvas.write_length(edit self, spots: [Spot], wall: Wall, known: Length) {
  from = spots[wall.run.from]
  to = spots[wall.run.to]
  if from == to { return }

  figure: Text = match known {
    :measured(inches) => length.show(inches)
    :deduced(inches) => "({length.show(inches)})"
    :disputed => "!"
    :unknown => "?"
  }

  padded = " {figure} "
  middle = Spot { row: (from.row + to.row) / 2, column: (from.column + to.column) / 2 }

  var beside = List<Spot>()
  if wall.run.axis is :horizontal {
    start = centered(middle, padded)
    if padded.size + 3 <= to.column - from.column and @write_over(start, padded, "-.") { return }
    beside = [start.toward(:north), start.toward(:south)]
  } else {
    beside = [middle.toward(:west, padded.size), middle.toward(:east)]
  }

  // Outdoors is tried first.
  if wall.after is none { beside.reverse() }
  for start in beside {
    if @write_over(start, padded, " ") { return }
  }
}
