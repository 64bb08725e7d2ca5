// Works out areas in square inches, and which of them the measurements fix.
import ./geometry { area_of, section_area, share_of, strip_of, times_counted }
import ./plan { Line, Part, Plan, Wall }

// The footprint comes from the outside walls alone, and not from the sections.
pub data Areas { sections: List<i128>, footprint: i128 }

pub spec fn Areas.are_of(self, shape: Plan, places: [Int]) -> Bool {
  @sections.size == shape.sections.size
    and @sections.sum() == @footprint
    and every index in 0..@sections.size { @sections[index] == section_area(shape, places, index) }
}

// A vertical wall's strip is the rectangle between it and the place where x is 0. A section's area
// is the strips of its east walls less those of its west walls.
pub fn measure(shape: Plan, places: [Int]) -> Areas {
  claim result.are_of(shape, places)

  var sections = List.filled(shape.sections.size, i128(0)), footprint: i128 = 0
  for at, wall in shape.walls {
    invariant sections.size == shape.sections.size and sections.sum() == footprint
    invariant every index in 0..sections.size {
      sections[index]
        == shape.walls[..at].sum(done => share_of(done, index, strip_of(shape, places, done.run)))
    }

    if wall.run.axis is :horizontal { continue }
    span = shape.span(wall.run)
    strip = i128(places[shape.corners[wall.run.from].x]) * (places[span.high] - places[span.low])
    prove strip == strip_of(shape, places, wall.run)
    if wall.before is some(section) { sections[section] += strip }
    if wall.after is some(section) { sections[section] -= strip }
    match (wall.before, wall.after) {
      (some(_), none) => footprint += strip
      (none, some(_)) => footprint -= strip
      else => {}
    }
  }

  Areas { sections, footprint }
}

pub fn Areas.of(self, shape: Plan, part: Part) -> i128 {
  claim every places: [Int] {
    if @are_of(shape, places) { result == area_of(shape, places, part) }
  }

  if part is :section(index) { return @sections[index] }
  if part is :footprint { return @footprint }

  var sum: i128 = 0
  for section, square_inches in @sections {
    invariant sum
      == range_list(0, section).sum(done => times_counted(shape, part, done) * @sections[done])

    sum += weight(shape, part, section) * square_inches
  }

  sum
}

// How many times a section counts toward a part.
fn weight(shape: Plan, part: Part, index: Size) -> Int {
  require index < shape.sections.size
  claim result == times_counted(shape, part, index)

  match part {
    :section(only) => if index == only { 1 } else { 0 }
    :footprint => 1
    :ground(kind) | :all_floors(kind) if shape.sections[index].kind != kind => 0
    :ground(_) => 1
    :all_floors(_) => shape.sections[index].floors
  }
}

// How many times a wall's strip counts toward a part. It's 0 unless the wall bounds that part.
pub fn net_weight(shape: Plan, part: Part, wall: Wall) -> Int {
  (wall.before.map(section => weight(shape, part, section)) else 0)
    - (wall.after.map(section => weight(shape, part, section)) else 0)
}

// Whether a part's area stays the same however the groups of lines are
// moved. That can be so with walls unmeasured, since a bay adds as much wherever it is along its
// wall.
//
// The sum has a term ±x·y for each end of a vertical wall. Moving x's group by s and y's by t adds
// ±(s·t + s·y + t·x) to that, so the sum is fixed if the factors of every s·t, s and t cancel.
pub fn is_fixed(shape: Plan, places: [Int], group_of: [Line], part: Part) -> Bool {
  var of_pair = Map<(Line, Line), Int>(), of_group = Map<Line, i128>()
  for wall in shape.walls {
    net = net_weight(shape, part, wall)
    if wall.run.axis is :horizontal or net == 0 { continue }

    for (end, factor) in [(wall.run.to, net), (wall.run.from, -net)] {
      corner = shape.corners[end]
      of_pair.get_or_insert((group_of[corner.x], group_of[corner.y]), 0) += factor
      of_group.get_or_insert(group_of[corner.x], 0) += i128(factor) * places[corner.y]
      of_group.get_or_insert(group_of[corner.y], 0) += i128(factor) * places[corner.x]
    }
  }

  of_pair.all((_, factor) => factor == 0) and of_group.all((_, factor) => factor == 0)
}
