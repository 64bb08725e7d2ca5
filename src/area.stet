// Works out areas in square inches, and which of them the measurements fix.
part proofs/area

import ./geometry { area_of, place, section_area, share_of, strip_of, times_counted }
import ./groups { Moves, keeps_axes_apart, moved }
import ./plan { Corner, Line, Part, Plan, Run, Wall }

// The footprint comes from the outside walls alone, and not from the sections.
pub data Areas { sections: List<i128>, footprint: i128 }

pub spec fn Areas.are_of(self, shape: Plan, places: [Int]) -> Bool {
  @sections.size == shape.sections.size
    and @sections.sum() == @footprint
    and every index in 0..@sections.size { @sections[index] == section_area(shape, places, index) }
}

// A vertical wall's strip is the rectangle between it and the place where x is 0. A section's area
// is the strips of its east walls less those of its west walls.
pub fn measure(shape: Plan, places: [Int]) -> Areas {
  claim result.are_of(shape, places)

  var sections = List.filled(shape.sections.size, i128(0)), footprint: i128 = 0
  for at, wall in shape.walls {
    invariant sections.size == shape.sections.size and sections.sum() == footprint
    invariant every index in 0..sections.size {
      sections[index]
        == shape.walls[..at].sum(done => share_of(done, index, strip_of(shape, places, done.run)))
    }

    if wall.run.axis is :horizontal { continue }
    span = shape.span(wall.run)
    strip = i128(places[shape.corners[wall.run.from].x]) * (places[span.high] - places[span.low])
    if wall.before is some(section) { sections[section] += strip }
    if wall.after is some(section) { sections[section] -= strip }
    match (wall.before, wall.after) {
      (some(_), none) => footprint += strip
      (none, some(_)) => footprint -= strip
      else => {}
    }
  }

  Areas { sections, footprint }
}

pub fn Areas.of(self, shape: Plan, part: Part) -> i128 {
  claim every places: [Int] {
    if @are_of(shape, places) { result == area_of(shape, places, part) }
  }

  if part is :section(index) { return @sections[index] }
  if part is :footprint { return @footprint }

  var sum: i128 = 0
  for section, square_inches in @sections {
    invariant sum
      == range_list(0, section).sum(done => times_counted(shape, part, done) * @sections[done])

    sum += weight(shape, part, section) * square_inches
  }

  sum
}

// How many times a section counts toward a part.
fn weight(shape: Plan, part: Part, index: Size) -> Int {
  require index < shape.sections.size
  claim result == times_counted(shape, part, index)

  match part {
    :section(only) => if index == only { 1 } else { 0 }
    :footprint => 1
    :ground(kind) => if shape.sections[index].ground().kind == kind { 1 } else { 0 }
    :quarter_floors(kind) => shape.sections[index].layers.sum(layer => if layer.kind == kind {
      Int(layer.quarters)
    } else {
      0
    })
  }
}

// How many times a wall's strip counts toward a part. It's 0 unless the wall bounds that part.
pub fn net_weight(shape: Plan, part: Part, wall: Wall) -> Int {
  claim result == net_count(shape, part, wall)

  (wall.before.map(section => weight(shape, part, section)) else 0)
    - (wall.after.map(section => weight(shape, part, section)) else 0)
}

// Whether a part's area stays the same however the groups of lines are moved. That can be so with
// walls unmeasured, since a bay adds as much wherever it is along its wall.
pub fn is_fixed(shape: Plan, places: [Int], group_of: [Line], part: Part) -> Bool {
  proved require places.size == shape.line_count and keeps_axes_apart(shape, group_of)
  claim result == every moves: Moves {
    area_of(shape, moved(places, group_of, moves), part) == area_of(shape, places, part)
  }

  terms = change_in_area(shape, places, group_of, part)
  var totals = Map<Pair, i128>()
  for at, term in terms {
    invariant every pair: Pair { (totals.get(pair) else 0) == total_of(terms[..at], pair) }

    totals.get_or_insert(term.pair, 0) += term.factor
  }

  proof cancel_or_show(shape, terms)
  totals.all((_, factor) => factor == 0)
}

// A factor times the moves of a group of vertical lines, a group of horizontal ones, or both.
data Term { pair: Pair, factor: i128 }
data Pair { x: Line?, y: Line? }

// A wall's strip is x·(bottom - top). Moving those three lines by s, b and t adds
// s·(bottom - top) + x·b - x·t + s·b - s·t to it.
fn change_in_area(shape: Plan, places: [Int], group_of: [Line], part: Part) -> List<Term> {
  proved require places.size == shape.line_count and keeps_axes_apart(shape, group_of)
  claim every term in result { is_in(shape, term.pair) }
  claim every moves: Moves {
    area_of(shape, moved(places, group_of, moves), part)
      == area_of(shape, places, part) + worth(result, moves)
  }

  var terms = List<Term>()
  for at, wall in shape.walls {
    invariant every term in terms { is_in(shape, term.pair) }
    invariant every moves: Moves {
      by_walls(shape, moved(places, group_of, moves), part, shape.walls[..at])
        == by_walls(shape, places, part, shape.walls[..at]) + worth(terms, moves)
    }

    if wall.run.axis is :horizontal { continue }
    net = i128(net_weight(shape, part, wall))
    if net == 0 { continue }

    spec earlier = terms
    Corner { x, y: top, .. } = shape.corners[wall.run.from]
    bottom = shape.corners[wall.run.to].y
    (s, b, t) = (group_of[x], group_of[bottom], group_of[top])
    terms.extend([
      Term { pair: Pair { x: s, y: none }, factor: net * (places[bottom] - places[top]) },
      Term { pair: Pair { x: none, y: b }, factor: net * places[x] },
      Term { pair: Pair { x: none, y: t }, factor: -net * places[x] },
      Term { pair: Pair { x: s, y: b }, factor: net },
      Term { pair: Pair { x: s, y: t }, factor: -net },
    ])

    prove every moves: Moves {
      worth(terms, moves) - worth(earlier, moves)
        == net_count(shape, part, wall) * strip_of(shape, moved(places, group_of, moves), wall.run)
          - net_count(shape, part, wall) * strip_of(shape, places, wall.run)
    } by {
      (by_s, by_b, by_t) = (place(moves.inches, s), place(moves.inches, b), place(moves.inches, t))
      moved_strip(shape, places, group_of, moves, wall.run)
      prove strip_of(shape, places, wall.run) == places[x] * (places[bottom] - places[top])
      prove worth(terms, moves) - worth(earlier, moves)
        == net * (places[bottom] - places[top]) * by_s
          + net * places[x] * by_b
          - net * places[x] * by_t
          + net * by_s * by_b
          - net * by_s * by_t
    }
  }

  prove every moves: Moves {
    area_of(shape, moved(places, group_of, moves), part)
      == by_walls(shape, moved(places, group_of, moves), part, shape.walls)
  } by {
    area_by_walls(shape, moved(places, group_of, moves), part)
  }

  proof area_by_walls(shape, places, part)
  terms
}
