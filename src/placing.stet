// Decides which wall each number belongs to. It goes by where the number is typed and never by its
// value, since choosing the wall that makes things add up would hide a conflict.
import ./grid { Direction, Spot }
import ./lettering { Item }
import ./outline { Outline }
import ./plan { Plan }

// Returns the wall of each number.
pub fn place(drawn: Outline, shape: Plan, numbers: [Item]) -> List<Size> {
  var choices = numbers.map(number => nearest_walls(drawn, number))
  loop {
    taken = Set.of(choices.filter(walls => walls.size == 1).map(walls => walls[0]))

    // Each tiebreak only gets its turn once those before it can do no more.
    is_narrowed = narrow(edit choices, (_, wall) => not taken.has(wall))
      or narrow(edit choices, (index, wall) => is_at_middle(drawn, numbers[index], wall))
    if not is_narrowed { break }
  }

  for index, walls in choices {
    number = numbers[index]
    first = walls.first() else fail number.mistake("isn't beside any wall")

    // A tie doesn't matter between walls that have to be equally long, like a box's top and bottom.
    span = shape.span(drawn.strokes[first])
    if walls.any(wall => shape.span(drawn.strokes[wall]) != span) {
      fail number.mistake(
        "is equally near {walls.size} walls. Move it to the middle of one, or into it"
      )
    }
  }

  choices.map(walls => walls[0])
}

// Keeps the preferred walls of each number that has any. Returns whether that ruled a wall out.
fn narrow(edit choices: [List<Size>], is_preferred: fn(Int, Size) -> Bool) -> Bool {
  var is_narrowed = false
  for index in 0..choices.size {
    preferred = choices[index].filter(wall => is_preferred(index, wall))
    if 0 < preferred.size < choices[index].size {
      choices[index] = preferred
      is_narrowed = true
    }
  }

  is_narrowed
}

// A wall that a number can see. It's at distance 0 if the number is typed in it, and at 1 if it's
// right beside it. `is_by_end` is set if the number only faces the plus at its end.
data Sighting { wall: Size, distance: Int, is_by_end: Bool = false }

const reach = 3

fn nearest_walls(drawn: Outline, number: Item) -> List<Size> {
  cells = number.cells()
  var seen = look(drawn, cells[0], :west) + look(drawn, cells[cells.size - 1], :east)
  for cell in cells {
    if drawn.stroke_at.get(cell) is some(wall) { seen.push(Sighting { wall, distance: 0 }) }
    seen.append(look(drawn, cell, :north) + look(drawn, cell, :south))
  }

  best = seen.map(each => (each.distance, each.is_by_end)).min() else return []
  nearest = seen.filter(each => (each.distance, each.is_by_end) == best)
  Set.of(nearest.map(each => each.wall)).keys().sorted()
}

// Looks in one direction for a wall that runs across it. A row is about as tall as two columns are
// wide, so it takes two columns to add one to the distance.
fn look(drawn: Outline, from: Spot, direction: Direction) -> List<Sighting> {
  is_sideways = direction is :east | :west
  facing: plan.Axis = if is_sideways { :vertical } else { :horizontal }
  cells_per_step = if is_sideways { 2 } else { 1 }
  for gap in 0..reach * cells_per_step {
    spot = from.toward(direction, gap + 1)
    distance = 1 + gap / cells_per_step
    if drawn.stroke_at.get(spot) is some(wall) {
      return if drawn.strokes[wall].axis == facing { [Sighting { wall, distance }] } else { [] }
    }

    joint = drawn.joint_at.get(spot) else continue
    arms = drawn.joints[joint].arms
      .filter_map(arm => arm)
      .filter(wall => drawn.strokes[wall].axis == facing)

    // Facing an outer corner isn't being beside its wall, unless the wall is nothing but its ends.
    return arms.filter_map(wall => {
      (start, end) = extent(drawn, wall)
      is_short = end - start == 1
      if is_short or arms.size == 2 {
        Sighting { wall, distance, is_by_end: not is_short }
      } else {
        none
      }
    })
  }

  []
}

// The columns or the rows of a wall's ends.
fn extent(drawn: Outline, wall: Size) -> (Int, Int) {
  run = drawn.strokes[wall]
  from = drawn.joints[run.from].spot
  to = drawn.joints[run.to].spot
  if run.axis is :horizontal { (from.column, to.column) } else { (from.row, to.row) }
}

// Whether some of a number is level with the middle third of a wall.
fn is_at_middle(drawn: Outline, number: Item, wall: Size) -> Bool {
  (start, end) = extent(drawn, wall)
  (first, last) = match drawn.strokes[wall].axis {
    :horizontal => (number.spot.column, number.spot.column + number.width - 1)
    :vertical => (number.spot.row, number.spot.row)
  }

  // This is in thirds of a cell, and a cell reaches one of those to each side of its center.
  3 * last + 1 >= 2 * start + end and 3 * first - 1 <= start + 2 * end
}
