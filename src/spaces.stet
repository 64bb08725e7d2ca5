// Finds the spaces that an outline's walls enclose.
import graph
import ./grid { Direction, Mistake, Spot }
import ./outline { Joint, Outline }

// The spaces on a stroke's two sides. `before` is to its north or west, and none is outdoors.
pub data Sides { before: Size?, after: Size? }

// Spaces are numbered in reading order. A building is a set of joints that strokes connect, and
// goes by the number of its first joint.
pub data Spaces { count: Size, sides: List<Sides>, building_of: List<Size> }

pub fn find(traced: Outline) -> Spaces {
  var joined = graph.UnionFind.new()
  for stroke in traced.strokes { _ = joined.union(stroke.from, stroke.to) }
  building_of = joined.labels(traced.joints.size)

  // A building's first joint is its top left corner, so it has the outdoors all along its west.
  var first_joints = List<Joint>()
  for index, joint in traced.joints {
    if building_of[index] == index { first_joints.push(joint) }
  }

  rings = join_faces(traced)
  outer_rings = Set.of(
    first_joints.map(
      joint => rings[2 * (joint.arm(:south) else panic("a top left corner has a wall below it"))]
    )
  )

  var numbers = Map<Size, Size>(), space_of = List<Size?>()
  for ring in rings {
    if outer_rings.has(ring) {
      space_of.push(none)
    } else {
      space_of.push(numbers.get_or_insert(ring, numbers.size))
    }
  }

  sides = List.filled_by(traced.strokes.size, stroke => Sides {
    before: space_of[2 * stroke],
    after: space_of[2 * stroke + 1],
  })

  spaces = Spaces { count: numbers.size, sides, building_of }
  for joint in first_joints {
    if spaces.around(traced, joint.spot) is not none {
      fail Mistake {
        spot: joint.spot,
        message: "this outline floats inside another. Join the two with a wall",
      }
    }
  }

  spaces
}

// Stroke n has the faces 2n, to its north or west, and 2n + 1. Two faces that meet in a corner look
// onto the same space, so this returns a number for each face that's shared by its whole ring.
fn join_faces(traced: Outline) -> List<Size> {
  var rings = graph.UnionFind.new()
  for joint in traced.joints {
    clockwise =
      Direction.all.filter_map(direction => joint.arm(direction).map(stroke => (direction, stroke)))
    for at, (direction, stroke) in clockwise {
      (next_direction, next_stroke) = clockwise[(at + 1) % clockwise.size]
      _ = rings.union(
        2 * stroke + clockwise_face(direction),
        2 * next_stroke + 1 - clockwise_face(next_direction),
      )
    }
  }

  rings.labels(2 * traced.strokes.size)
}

// Which face of an arm leads, as the arm sweeps clockwise around its joint.
table clockwise_face(arm: Direction) -> Int {
  :north or :east => 1
  :south or :west => 0
}

// The space that a cell is in, which is the one behind the first wall to its west.
pub fn Spaces.around(self, traced: Outline, spot: Spot) -> Size? {
  for column in reverse 0..spot.column {
    cell = Spot { row: spot.row, column }
    stroke = if traced.joint_at.get(cell) is some(joint) {
      traced.joints[joint].arm(:south)
    } else {
      traced.stroke_at.get(cell)
    }

    if stroke is some(found) and traced.strokes[found].axis is :vertical {
      return @sides[found].after
    }
  }

  none
}
