// The terms that the claims are stated in. None of this runs, and it calls none of the program's
// code, so that a slip there can't change what a claim means.
//
// A layout, `places`, has a place in inches for each of a plan's lines.
import ./labels { Section }
import ./plan { Corner, Measurement, Part, Plan, Run, Wall }
import ./uses { Kind }

pub spec fn place(places: [Int], line: Int) -> Int { places.get(line) else 0 }

pub spec fn corner_of(shape: Plan, corner: Int) -> Corner {
  shape.corners.get(corner) else Corner { x: 0, y: 0, building: 0 }
}

pub spec fn x_of(shape: Plan, places: [Int], corner: Int) -> Int {
  place(places, corner_of(shape, corner).x)
}

pub spec fn y_of(shape: Plan, places: [Int], corner: Int) -> Int {
  place(places, corner_of(shape, corner).y)
}

pub spec fn length_of(shape: Plan, places: [Int], run: Run) -> Int {
  match run.axis {
    :horizontal => x_of(shape, places, run.to) - x_of(shape, places, run.from)
    :vertical => y_of(shape, places, run.to) - y_of(shape, places, run.from)
  }
}

pub spec fn has_length(shape: Plan, places: [Int], measurement: Measurement) -> Bool {
  length_of(shape, places, measurement.run) == measurement.inches
}

pub spec fn touch(shape: Plan, places: [Int], one: Run, other: Run) -> Bool {
  x_of(shape, places, one.from) <= x_of(shape, places, other.to)
    and x_of(shape, places, other.from) <= x_of(shape, places, one.to)
    and y_of(shape, places, one.from) <= y_of(shape, places, other.to)
    and y_of(shape, places, other.from) <= y_of(shape, places, one.to)
}

// Walls meet at their own corners. Buildings that stand apart are each laid out by themselves.
pub spec fn may_touch(shape: Plan, one: Run, other: Run) -> Bool {
  one.from == other.from
    or one.from == other.to
    or one.to == other.from
    or one.to == other.to
    or corner_of(shape, one.from).building != corner_of(shape, other.from).building
}

pub spec fn walls_are_apart(shape: Plan, places: [Int]) -> Bool {
  every one in shape.walls {
    every other in shape.walls {
      may_touch(shape, one.run, other.run) or not touch(shape, places, one.run, other.run)
    }
  }
}

// Whether a layout could be built: no wall is under an inch, and none runs into another.
pub spec fn is_building(shape: Plan, places: [Int]) -> Bool {
  places.size == shape.line_count
    and walls_are_apart(shape, places)
    and every wall in shape.walls { length_of(shape, places, wall.run) >= 1 }
}

// Whether a layout has the measurements with these indexes.
pub spec fn has_all(
  shape: Plan,
  places: [Int],
  measurements: [Measurement],
  indexes: [Size],
) -> Bool {
  every index in indexes {
    index < measurements.size and has_length(shape, places, measurements[index])
  }
}

// Whether these are the indexes of measurements that no building has all at once.
pub spec fn is_impossible(shape: Plan, measurements: [Measurement], indexes: [Size]) -> Bool {
  (every index in indexes { index < measurements.size }) and every places: [Int] {
    not (is_building(shape, places) and has_all(shape, places, measurements, indexes))
  }
}

// This and the next two are about a layout whose places are in fifths of an inch.
pub spec fn has_typed_length(shape: Plan, places: [Int], measurement: Measurement) -> Bool {
  length_of(shape, places, measurement.run) == 5 * measurement.inches - measurement.rounded_by
}

pub spec fn is_built_as_typed(shape: Plan, places: [Int], typed: [Measurement]) -> Bool {
  is_building(shape, places)
    and (every wall in shape.walls { length_of(shape, places, wall.run) >= 5 })
    and every each in typed { has_typed_length(shape, places, each) }
}

pub spec fn is_impossible_as_typed(shape: Plan, typed: [Measurement]) -> Bool {
  every places: [Int] { not is_built_as_typed(shape, places, typed) }
}

// The rectangle between a vertical wall and the place where x is 0.
pub spec fn strip_of(shape: Plan, places: [Int], run: Run) -> Int {
  if run.axis is :horizontal { return 0 }
  x_of(shape, places, run.from) * length_of(shape, places, run)
}

// The surveyor's formula: the strips of a section's east walls, less those of its west walls.
pub spec fn section_area(shape: Plan, places: [Int], section: Int) -> Int {
  shape.walls.sum(wall => share_of(wall, section, strip_of(shape, places, wall.run)))
}

pub spec fn share_of(wall: Wall, section: Int, strip: Int) -> Int {
  (if wall.before is some(west) and west == section { strip } else { 0 })
    - (if wall.after is some(east) and east == section { strip } else { 0 })
}

// Whether a section's ground layer, which is its lowest that isn't a basement, has this use.
pub spec fn stands_on(section: Section, kind: Kind) -> Bool {
  section.layers.last_where(each => each.kind != :basement) is some(layer) and layer.kind == kind
}

// How many quarters of a floor a section has with this use.
pub spec fn quarters_of(section: Section, kind: Kind) -> Int {
  section.layers.sum(layer => if layer.kind == kind { layer.quarters } else { 0 })
}

// How many it has in all.
pub spec fn height_of(section: Section) -> Int { section.layers.sum(layer => layer.quarters) }

pub spec fn times_counted(shape: Plan, part: Part, index: Int) -> Int {
  section = shape.sections.get(index) else return 0
  match part {
    :section(only) => if index == only { 1 } else { 0 }
    :footprint => 1
    :ground(kind) => if stands_on(section, kind) { 1 } else { 0 }
    :quarter_floors(kind) => quarters_of(section, kind)
  }
}

pub spec fn area_of(shape: Plan, places: [Int], part: Part) -> Int {
  range_list(0, shape.sections.size).sum(section => {
    times_counted(shape, part, section) * section_area(shape, places, section)
  })
}

// This lets a claim speak of every layout, and not just of those whose numbers fit in 64 bits.
pub spec data Layout { places: List<Int> }

pub spec fn fits(shape: Plan, places: [Int], measurements: [Measurement]) -> Bool {
  places.size == shape.line_count and every each in measurements { has_length(shape, places, each) }
}

// Whether some measurements leave a run no other length. This and the next go by every layout that
// fits, whether or not it could be built.
pub spec fn fix_length(shape: Plan, measurements: [Measurement], run: Run, inches: Int) -> Bool {
  every layout: Layout {
    if fits(shape, layout.places, measurements) { length_of(shape, layout.places, run) == inches }
  }
}

pub spec fn fix_area(shape: Plan, measurements: [Measurement], part: Part, inches: Int) -> Bool {
  every layout: Layout {
    if fits(shape, layout.places, measurements) { area_of(shape, layout.places, part) == inches }
  }
}
