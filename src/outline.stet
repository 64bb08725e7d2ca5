// Traces the walls of a sketch, from corner to corner.
import ./grid { Cornered, Direction, Mistake, Spot }
import ./plan { Axis, Run }

// `arms` has the stroke that leaves in each Direction, if there is one.
pub data Joint { spot: Spot, arms: [Size?; 4] }

pub fn Joint.arm(self, direction: Direction) -> Size? { @arms[Int(direction)] }

// A joint is a corner as it's drawn, and a stroke is a wall. Both are in reading order.
pub data Outline {
  joints: List<Joint>,
  strokes: List<Run>,
  joint_at: Map<Spot, Size>,
  stroke_at: Map<Spot, Size>,
}

pub fn trace(cornered: Cornered) -> Outline {
  var traced = Outline { joints: [], strokes: [], joint_at: Map(), stroke_at: Map() }
  for row, marks in cornered.grid.rows {
    for column, mark in marks {
      spot = Spot { row, column }
      if is_loose_end(cornered, spot) {
        fail Mistake { spot, message: "a wall stops here, so the outline doesn't close" }
      }

      if mark is :corner(_) {
        traced.joint_at[spot] = traced.joints.size
        traced.joints.push(Joint { spot, arms: [none; 4] })
      }
    }
  }

  for from in 0..traced.joints.size {
    traced.follow(cornered, from, :horizontal)
    traced.follow(cornered, from, :vertical)
  }

  traced
}

fn is_linked(cornered: Cornered, spot: Spot, direction: Direction) -> Bool {
  (near, far) = (cornered.at(spot), cornered.at(spot.toward(direction)))
  if near is :corner(_) and far is :corner(_) {
    return near.has_arm(direction) and far.has_arm(direction.opposite())
  }

  [near, far].all(end => end is :corner(_) or end == direction.line_along())
}

fn is_loose_end(cornered: Cornered, spot: Spot) -> Bool {
  cornered.at(spot) is :dash | :bar | :corner(_)
    and Direction.all.count(direction => is_linked(cornered, spot, direction)) < 2
}

// Whether walls shut in a cell, even if others have loose ends. This goes from each cell's top left
// point to the next, so that it can pass between walls that touch. `outdoors` has points that are
// known to be outside, and gains those that this finds.
pub fn is_enclosed(cornered: Cornered, cell: Spot, edit outdoors: Set<Spot>) -> Bool {
  var seen = Set.of([cell]), waiting: List<Spot> = [cell]
  while waiting.pop() is some(point) {
    if outdoors.has(point) or not cornered.grid.has(point) {
      outdoors.add_all(seen)
      return false
    }

    (north, west) = (point.toward(:north), point.toward(:west))
    for (direction, is_shut) in [
      (Direction.north, is_linked(cornered, north, :west)),
      (Direction.west, is_linked(cornered, west, :north)),
      (Direction.south, is_linked(cornered, point, :west)),
      (Direction.east, is_linked(cornered, point, :north)),
    ] {
      next = point.toward(direction)
      if is_shut or seen.has(next) { continue }
      seen.add(next)
      waiting.push(next)
    }
  }

  true
}

// Adds the stroke that leaves a joint to the east or to the south, if there is one.
fn Outline.follow(edit self, cornered: Cornered, from: Size, axis: Axis) {
  onward: Direction = if axis is :horizontal { :east } else { :south }
  back: Direction = if axis is :horizontal { :west } else { :north }
  if not is_linked(cornered, @joints[from].spot, onward) { return }

  stroke = @strokes.size
  var spot = @joints[from].spot.toward(onward)
  while cornered.at(spot) == onward.line_along() {
    @stroke_at[spot] = stroke
    spot = spot.toward(onward)
  }

  to = @joint_at.get(spot) else panic("a wall with no loose end reaches a corner")
  @strokes.push(Run { from, to, axis })
  @joints[from].arms[Int(onward)] = stroke
  @joints[to].arms[Int(back)] = stroke
}
