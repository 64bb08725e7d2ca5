// Sketches a made-up building as tightly as an assessor would, and says which walls a number is
// near. It calls none of the program's code.
import random { Rng }
import ./buildings { Building }
import ./pages { Point, Side }

// `rows` and `columns` say where the building's table is on the page. `bare` has only the walls.
pub data Sheet {
  building: Building,
  sides: List<Side>,
  rows: List<Int>,
  columns: List<Int>,
  bare: List<List<u8>>,
  page: List<List<u8>>,
  notes: List<Note> = [],
}

// The least and the most cells from one line of the table to the next.
pub table Spacing | rows: (Int, Int) | columns: (Int, Int) {
  cramped         | (1, 4)           | (1, 12)
  roomy           | (9, 11)          | (36, 44)
}

// Something that's typed, and the place of its first character on the page.
pub data Note { at: Point, text: Text }

fn Note.last_column(self) -> Int { @at.column + @text.size - 1 }

pub fn Note.covers(self, cell: Point) -> Bool {
  cell.row == @at.row and @at.column <= cell.column <= @last_column()
}

fn Note.is_length(self) -> Bool { @text[0].is_digit() and not @text.ends_with("STORY") }

// Whether two notes may have just one space between them.
// No length here is in inches alone, so 24 6" doesn't come up.
fn may_adjoin(west: Note, east: Note) -> Bool {
  is_feet = west.text.ends_with("'") or west.text.ends_with("ft")
  is_unmarked = east.text.trim_suffix(" overall").to_float() is not none
  west.is_length() == east.is_length() and not (is_feet and is_unmarked)
}

// Draws the walls, and each label that there's room for. The sheet's own building says which.
pub fn draw(edit rng: Rng, building: Building, spacing: Spacing) -> Sheet {
  size = building.regions.size
  loop {
    var sheet = Sheet {
      building,
      sides: building.sides(),
      rows: spaced(edit rng, size, 5, spacing.rows),
      columns: spaced(edit rng, size, 24, spacing.columns),
      bare: [],
      page: [],
    }

    if sheet.has_stray_joint() { continue }
    sheet.bare = pages.draw_walls(sheet.sides, sheet.rows, sheet.columns)
    sheet.page = sheet.bare
    for region in 1..building.rooms.size { sheet.label(region) }
    return sheet
  }
}

// The border of the table is left as a margin.
fn spaced(edit rng: Rng, size: Int, margin: Int, range: (Int, Int)) -> List<Int> {
  var places: List<Int> = [0, margin]
  for at in 1..size - 1 {
    places.push(places[at] + range.0 + rng.below(range.1 - range.0 + 1))
  }

  places + [places[size - 1] + margin]
}

pub fn Sheet.on_page(self, side: Side) -> Side { pages.on_page(side, @rows, @columns) }

// The arms of each cell of a wall that has no lettering on it, as an index of `box_shapes`.
pub fn Sheet.arms(self) -> Map<Point, Int> {
  var arms = pages.arms_of(@sides.map(side => @on_page(side)))
  arms.retain((cell, _) => not @notes.any(note => note.covers(cell)))
  arms
}

fn cells_long(wall: Side) -> Int {
  (wall.to.row - wall.from.row).abs() + (wall.to.column - wall.from.column).abs()
}

// Pluses that touch are joined, so a sketch with these would be of some other building.
fn Sheet.has_stray_joint(self) -> Bool {
  walls = @sides.map(side => @on_page(side))
  pluses = Set.of(walls.flat_map(wall => [wall.from, wall.to]))
  pluses.any(from => {
    [Point { ..from, row: from.row + 1 }, Point { ..from, column: from.column + 1 }].any(
      to => pluses.has(to) and not walls.has(Side { from, to })
    )
  })
}

// A label's lines go wherever there's room, in no set order, so it has just the ground layer.
fn Sheet.label(edit self, region: Int) {
  @building.rooms[region].above = none
  @building.rooms[region].below = none
  room = copy @building.rooms[region]
  if not @write_inside(region, room.word) {
    @building.rooms[region] = buildings.Room { ..room, word: "UNLABELED", quarters: 4 }
  } else if room.word == "COURTYARD" or not @write_inside(region, "{room.floors()} STORY") {
    @building.rooms[region].quarters = 4
  }
}

fn Sheet.write_inside(edit self, region: Int, text: Str) -> Bool {
  for cell in buildings.points(@building.regions.size) {
    if @building.region(cell.row, cell.column) != region { continue }
    for row in @rows[cell.row] + 1..@rows[cell.row + 1] {
      note = Note { at: Point { row, column: @columns[cell.column] + 1 }, text }
      if @under(note).is_blank() and @has_room(note) {
        @write(note)
        return true
      }
    }
  }

  false
}

fn Sheet.under(self, note: Note) -> Text {
  @bare[note.at.row][note.at.column..note.last_column() + 1].utf8_lossy()
}

pub fn Sheet.write(edit self, note: Note) {
  pages.write(edit @page, note.at.row, note.at.column, note.text)
  @notes.push(note)
}

pub fn Sheet.text(self) -> Text {
  @page.map(row => copy row.trim_end()).join("\n").utf8_lossy()
}

fn Sheet.is_too_close(self, west: Note, east: Note) -> Bool {
  between = Point { ..west.at, column: west.last_column() + 1 }
  east.at == Point { ..between, column: between.column + 1 }
    and @bare[between.row][between.column] == ' '
    and not may_adjoin(west, east)
}

// Whether a note may be typed there, by the rules in README.md and NOTES.md.
pub fn Sheet.has_room(self, note: Note) -> Bool {
  @fits(note) and not (note.is_length() and @between_corners(note).any(cell => @is_inside(cell)))
}

fn Sheet.fits(self, note: Note) -> Bool {
  Point { row, column } = note.at
  last = note.last_column()
  gap = if note.text.bytes.all(byte => byte.is_digit() or byte == '.') { 2 } else { 1 }
  if @page[row][column - gap..last + gap + 1] != @bare[row][column - gap..last + gap + 1] {
    return false
  }

  if @notes.any(other => @is_too_close(other, note) or @is_too_close(note, other)) { return false }

  covered = @under(note)
  if covered.is_blank() { return true }

  // It's in a wall. That has to be one wall, which keeps its pluses and some of its line.
  [side] = @sides.filter(each => @distance(note, each) == 0) else return false
  Side { from, to } = @on_page(side)
  is_untouched = (List.filled_by(cells_long(@on_page(side)), step => {
    if side.is_horizontal() { (row, from.column + step) } else { (from.row + step, from.column) }
  })).all(((down, across)) => @page[down][across] == @bare[down][across])

  is_untouched
    and if side.is_horizontal() {
      to.column - from.column > note.text.size + 1
    } else {
      to.row - from.row > 2
    }
}

// How far a note is from a wall, if any of it is level with the wall or with one of its pluses.
pub fn Sheet.distance(self, note: Note, side: Side) -> Int? {
  Side { from, to } = @on_page(side)
  if side.is_horizontal() {
    if note.last_column() < from.column or to.column < note.at.column { return none }
    return (note.at.row - from.row).abs()
  }

  if note.at.row < from.row or to.row < note.at.row { return none }
  (from.column.clamp(note.at.column, note.last_column()) - from.column).abs().ceil_div(2)
}

// The cells of a wall that a note is level with. Pluses only count if the wall has nothing else.
fn Sheet.faced(self, note: Note, side: Side) -> List<Point> {
  Side { from, to } = @on_page(side)
  count = cells_long(@on_page(side))
  cells = List.filled_by(count + 1, step => {
    if side.is_horizontal() {
      Point { ..from, column: from.column + step }
    } else {
      Point { ..to, row: from.row + step }
    }
  })

  (if count == 1 { cells[..] } else { cells[1..count] }).filter(cell => {
    if side.is_horizontal() {
      note.at.column <= cell.column <= note.last_column()
    } else {
      cell.row == note.at.row
    }
  })
}

pub const reach = 3

// Whether a note is within reach of a wall and squarely beside it, with no other wall in between.
pub fn Sheet.is_beside(self, note: Note, side: Side) -> Bool {
  @distance(note, side) is some(steps) and steps <= reach and @faced(note, side).any(cell => {
    near = Point { ..note.at, column: cell.column.clamp(note.at.column, note.last_column()) }
    List
      .filled_by(cells_long(Side { from: near, to: cell }), step => Point {
        row: near.row + step * (cell.row - near.row).sign(),
        column: near.column + step * (cell.column - near.column).sign(),
      })
      .all(between => between == near or @bare[between.row][between.column] == ' ')
  })
}

// The other walls that a reader might take a note to be for.
pub fn Sheet.rivals(self, note: Note, side: Side) -> List<Side> {
  own = @distance(note, side) else panic("it's beside its own wall")
  @sides.filter(other => {
    other != side
      and @distance(note, other) is some(distance)
      and (distance < own or (distance == own and not @faced(note, other).is_empty()))
  })
}

// A place for a number that's roughly by a wall. It may be past the wall's end, or out of reach.
pub fn Sheet.somewhere_near(self, edit rng: Rng, side: Side, text: Str) -> Note {
  Side { from, to } = @on_page(side)
  (down, across) = if side.is_horizontal() { (4, 1) } else { (0, 7) }
  (more_down, more_across) = (rng.below(down + 1), rng.below(across + 1))
  top = from.row - more_down
  left = from.column - more_across - text.size + 1
  Note {
    at: Point {
      row: top + rng.below(to.row + more_down + 1 - top),
      column: left + rng.below(to.column + more_across + 1 - left),
    },
    text,
  }
}

// -1 if a note is above a wall or to its left, 1 if it's on the other face, and 0 if it's in it.
pub fn Sheet.face(self, note: Note, side: Side) -> Int {
  from = @on_page(side).from
  if side.is_horizontal() { return (note.at.row - from.row).sign() }
  (from.column.clamp(note.at.column, note.last_column()) - from.column).sign()
}

// How far a tape runs both ways along one face of a wall. A wall that leaves that face stops it.
pub fn Sheet.whole_side(self, side: Side, face: Int) -> Side {
  var whole = side
  for _ in 0..@building.regions.size {
    for next in @sides {
      if next.is_horizontal() != side.is_horizontal() { continue }
      if next.to == whole.from and not @blocks(side, face, next.to) { whole.from = next.from }
      if next.from == whole.to and not @blocks(side, face, next.from) { whole.to = next.to }
    }
  }

  whole
}

fn Sheet.blocks(self, side: Side, face: Int, corner: Point) -> Bool {
  @sides.any(other => {
    other.is_horizontal() != side.is_horizontal()
      and ((face < 0 and other.to == corner) or (face > 0 and other.from == corner))
  })
}

fn Sheet.is_plus(self, row: Int, column: Int) -> Bool { @bare[row][column] == '+' }

// The cells of a note that have a plus above and below them. It's all of them if the note has a
// plus on each side, past at most a blank.
fn Sheet.between_corners(self, note: Note) -> List<Point> {
  Point { row, column } = note.at
  west = @bare[row][column - 2..column].trim_end()
  east = @bare[row][note.last_column() + 1..note.last_column() + 3].trim_start()
  cells = List.filled_by(note.text.size, at => Point { row, column: column + at })
  if west.ends_with("+") and east.starts_with("+") and @under(note).is_blank() { return cells }

  cells.filter(cell => {
    @is_plus(row - 1, cell.column)
      and @is_plus(row + 1, cell.column)
      and @bare[row][cell.column] == ' '
  })
}

// Each length that would fill a gap between two corners, where there's no wall.
pub fn Sheet.gaps(self) -> List<Note> {
  var notes = List<Note>()
  for row in @rows[1]..@rows[@rows.size - 2] + 1 {
    for column in @columns[1]..@columns[@columns.size - 2] + 1 {
      for text in [copy "8", "12'", "10'6\""] {
        note = Note { at: Point { row, column }, text }
        if not @between_corners(note).is_empty() and @under(note).is_blank() and @fits(note) {
          notes.push(note)
        }
      }
    }
  }

  notes
}

// Whether a cell is a corner that would still show as one if it were a - or a |. It needs some line
// of each of its walls, and no other wall may touch it.
pub fn Sheet.may_lose_plus(self, cell: Point) -> Bool {
  Point { row, column } = cell
  @is_plus(row, column)
    and [-1, 1].all(down => @bare[row + down][column] is ' ' | '|')
    and [-1, 1].all(across => @bare[row][column + across] is ' ' | '-')
}

// Whether a cell that's in no wall is inside an outline.
pub fn Sheet.is_inside(self, cell: Point) -> Bool {
  row = @rows.find_last_where(each => each <= cell.row) else return false
  column = @columns.find_last_where(each => each <= cell.column) else return false
  @building.region(row, column) != 0
}

// Rubs out a wall, and types a length that fills its place, if it's short enough for that.
pub fn Sheet.fill_wall(edit self, side: Side) -> Note? {
  Side { from, to } = @on_page(side)
  gap = cells_long(@on_page(side)) - 1
  if not side.is_horizontal() {
    if gap != 1 { return none }
    note = Note { at: Point { ..from, row: from.row + 1 }, text: "8" }
    if @page[note.at.row][from.column - 2..from.column + 3] != "  |  ".bytes { return none }
    @write(note)
    return note
  }

  if not (1 <= gap <= 7) { return none }
  text = "1".repeat(max(gap - 2, 1))
  for column in from.column + 1..to.column { @page[from.row][column] = ' ' }
  note = Note { at: Point { ..from, column: from.column + min(gap, 2) }, text }
  @write(note)
  note
}
