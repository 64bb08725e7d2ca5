// Works out areas in square inches, and which of them the measurements fix.
import ./plan { Line, Plan }

// The rectangle between a vertical wall and the place where x is 0. A section's area is the strips
// of its east walls less those of its west walls.
data Strip { area: i128, west: Size?, east: Size? }

// The footprint comes from the outside walls alone, and not from the sections.
pub data Areas { sections: List<i128>, footprint: i128 }

pub fn measure(shape: Plan, places: [Int]) -> Areas {
  claim result.sections.size == shape.sections.size
  claim result.sections.sum() == result.footprint

  strips = shape.walls.filter(wall => wall.run.axis is :vertical).map(wall => {
    span = shape.span(wall.run)
    x = places[shape.corners[wall.run.from].x]
    Strip {
      area: i128(x) * (places[span.high] - places[span.low]),
      west: wall.before,
      east: wall.after,
    }
  })

  add_up(strips, shape.sections.size)
}

fn add_up(strips: [Strip], section_count: Size) -> Areas {
  claim result.sections.size == section_count
  claim result.sections.sum() == result.footprint

  var sections = List.filled(section_count, i128(0)), footprint: i128 = 0
  for strip in strips {
    if strip.west is some(section) { sections[section] += strip.area }
    if strip.east is some(section) { sections[section] -= strip.area }
    match (strip.west, strip.east) {
      (some(_), none) => footprint += strip.area
      (none, some(_)) => footprint -= strip.area
      else => {}
    }
  }

  Areas { sections, footprint }
}

// Whether a weighted sum of the sections' areas stays the same however the groups of lines are
// moved. That can be so with walls unmeasured, since a bay adds as much wherever it is along its
// wall.
//
// The sum has a term ±x·y for each end of a vertical wall. Moving x's group by s and y's by t adds
// ±(s·t + s·y + t·x) to that, so the sum is fixed if the factors of every s·t, s and t cancel.
pub fn is_fixed(shape: Plan, places: [Int], group_of: [Line], weight: fn(Size) -> Int) -> Bool {
  var of_pair = Map<(Line, Line), Int>(), of_group = Map<Line, i128>()
  for wall in shape.walls {
    net = (wall.before.map(weight) else 0) - (wall.after.map(weight) else 0)
    if wall.run.axis is :horizontal or net == 0 { continue }

    for (end, factor) in [(wall.run.to, net), (wall.run.from, -net)] {
      corner = shape.corners[end]
      of_pair.get_or_insert((group_of[corner.x], group_of[corner.y]), 0) += factor
      of_group.get_or_insert(group_of[corner.x], 0) += i128(factor) * places[corner.y]
      of_group.get_or_insert(group_of[corner.y], 0) += i128(factor) * places[corner.x]
    }
  }

  of_pair.all((_, factor) => factor == 0) and of_group.all((_, factor) => factor == 0)
}
