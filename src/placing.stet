// Decides which wall each number belongs to. It goes by where the number is typed and never by its
// value, since choosing the wall that makes things add up would hide a conflict.
import ./grid { Direction, Spot }
import ./lettering { Item }
import ./outline { Outline }
import ./plan { Axis, Plan, Run }

// Returns what each number measures. That's one wall, unless the number is marked OVERALL.
pub fn place(traced: Outline, shape: Plan, numbers: [Item]) -> List<Run> {
  claim if succeeds { result.size == numbers.size }

  var choices = numbers.map(number => nearest_runs(traced, number))
  loop {
    taken = Set.of(choices.filter(runs => runs.size == 1).map(runs => runs[0]))

    // Each tiebreak only gets its turn once those before it can do no more.
    is_narrowed = narrow(edit choices, (_, run) => not taken.has(run))
      or narrow(edit choices, (index, run) => is_at_middle(traced, numbers[index], run))
      or narrow(edit choices, (index, run) => is_centered(traced, numbers[index], run))
    if not is_narrowed { break }
  }

  for index, runs in choices {
    number = numbers[index]
    first = runs.first() else fail number.mistake("isn't beside any wall")

    // A tie doesn't matter between walls that have to be equally long, like a box's top and bottom.
    if runs.any(run => shape.span(run) != shape.span(first)) {
      fail number.mistake(
        "is equally near {runs.size} walls. Move it to the middle of one, or into it"
      )
    }
  }

  choices.map(runs => runs[0])
}

// Keeps the preferred runs of each number that has any. Returns whether that ruled one out.
fn narrow(edit choices: [List<Run>], is_preferred: fn(Int, Run) -> Bool) -> Bool {
  var is_narrowed = false
  for index in 0..choices.size {
    preferred = choices[index].filter(run => is_preferred(index, run))
    if 0 < preferred.size < choices[index].size {
      choices[index] = preferred
      is_narrowed = true
    }
  }

  is_narrowed
}

fn nearest_runs(traced: Outline, number: Item) -> List<Run> {
  runs = nearest_walls(traced, number).map(wall => traced.strokes[wall])
  if not number.is_overall { return runs }

  Set.of(runs.map(run => whole_side(traced, number, run))).keys()
}

// Extends a wall both ways, as far as a tape could be run along the face that the number is on.
fn whole_side(traced: Outline, number: Item, wall: Run) -> Run {
  (back, onward): (Direction, Direction) = if wall.axis is :horizontal {
    (:west, :east)
  } else {
    (:north, :south)
  }

  face = face_toward(traced.joints[wall.from].spot, wall.axis, number)

  var run = wall
  while next_wall(traced, run.from, back, face) is some(next) { run.from = next.from }
  while next_wall(traced, run.to, onward, face) is some(next) { run.to = next.to }
  run
}

// Which side of a wall a number is on, or none if it's in the wall.
fn face_toward(wall_start: Spot, axis: Axis, number: Item) -> Direction? {
  Spot { row, column } = number.spot
  match axis {
    :horizontal if row < wall_start.row => :north
    :horizontal if row > wall_start.row => :south
    :vertical if column + number.width <= wall_start.column => :west
    :vertical if column > wall_start.column => :east
    else => none
  }
}

fn next_wall(traced: Outline, corner: Size, direction: Direction, face: Direction?) -> Run? {
  joint = traced.joints[corner]
  if face is some(side) and joint.arm(side) is not none { return none }
  traced.strokes[try joint.arm(direction)]
}

// A wall that a number can see. It's at distance 0 if the number is typed in it, and at 1 if it's
// right beside it. `is_by_end` is set if the number only faces the plus at its end.
data Sighting { wall: Size, distance: Int, is_by_end: Bool = false }

const reach = 3

fn nearest_walls(traced: Outline, number: Item) -> List<Size> {
  cells = number.cells()
  var seen = look(traced, cells[0], :west) + look(traced, cells[cells.size - 1], :east)
  for cell in cells {
    if traced.stroke_at.get(cell) is some(wall) { seen.push(Sighting { wall, distance: 0 }) }
    seen.append(look(traced, cell, :north) + look(traced, cell, :south))
  }

  best = seen.map(each => (each.distance, each.is_by_end)).min() else return []
  nearest = seen.filter(each => (each.distance, each.is_by_end) == best)
  Set.of(nearest.map(each => each.wall)).keys().sorted()
}

// Looks in one direction for a wall that runs across it. A row is about as tall as two columns are
// wide, so it takes two columns to add one to the distance.
fn look(traced: Outline, from: Spot, direction: Direction) -> List<Sighting> {
  is_sideways = direction is :east | :west
  facing: Axis = if is_sideways { :vertical } else { :horizontal }
  cells_per_step = if is_sideways { 2 } else { 1 }
  for gap in 0..reach * cells_per_step {
    spot = from.toward(direction, gap + 1)
    distance = 1 + gap / cells_per_step
    if traced.stroke_at.get(spot) is some(wall) {
      return if traced.strokes[wall].axis == facing { [Sighting { wall, distance }] } else { [] }
    }

    joint = traced.joint_at.get(spot) else continue
    arms = traced.joints[joint].arms
      .filter_map(arm => arm)
      .filter(wall => traced.strokes[wall].axis == facing)

    // Facing an outer corner isn't being beside its wall, unless the wall is nothing but its ends.
    return arms.filter_map(wall => {
      (start, end) = extent(traced, traced.strokes[wall])
      is_short = end - start == 1
      if is_short or arms.size == 2 {
        Sighting { wall, distance, is_by_end: not is_short }
      } else {
        none
      }
    })
  }

  []
}

// The columns or the rows of a wall's ends.
fn extent(traced: Outline, run: Run) -> (Int, Int) {
  from = traced.joints[run.from].spot
  to = traced.joints[run.to].spot
  if run.axis is :horizontal { (from.column, to.column) } else { (from.row, to.row) }
}

// The columns or the rows of a number's ends.
fn number_extent(number: Item, axis: Axis) -> (Int, Int) {
  match axis {
    :horizontal => (number.spot.column, number.spot.column + number.width - 1)
    :vertical => (number.spot.row, number.spot.row)
  }
}

// Whether some of a number is level with the middle third of a wall.
fn is_at_middle(traced: Outline, number: Item, run: Run) -> Bool {
  (start, end) = extent(traced, run)
  (first, last) = number_extent(number, run.axis)

  // This is in thirds of a cell, and a cell reaches one of those to each side of its center.
  3 * last + 1 >= 2 * start + end and 3 * first - 1 <= start + 2 * end
}

// Whether a number is as near a wall's center as it can be typed.
fn is_centered(traced: Outline, number: Item, run: Run) -> Bool {
  (start, end) = extent(traced, run)
  (first, last) = number_extent(number, run.axis)
  (first + last - start - end).abs() <= 1
}
