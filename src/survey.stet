// Puts together all that a plan's measurements say: lengths, areas, conflicts and what's missing.
import graph
import ./area { Areas }
import ./conflicts
import ./crossing
import ./geometry { has_length, is_building }
import ./groups { keeps_axes_apart }
import ./labels { Kind }
import ./layout { Budget, Conflict, OutOfTries }
import ./plan { Line, Measurement, Part, Plan, Span, Wall }

// A figure is disputed if it rests on measurements that conflict.
pub type Length = measured(Int) | deduced(Int) | disputed | unknown
pub type Area = known(i128) | disputed | unknown

// The sections of one kind, by the ground that they cover and with every floor counted.
pub data Total { kind: Kind, ground: Area, all_floors: Area }

// `places` is one building that fits, for drawing. It includes guesses, and no figure does.
pub data Figures {
  lengths: List<Length>,
  sections: List<Area>,
  footprint: Area,
  totals: List<Total>,
  places: List<Int>,
}

// There are no figures if the search ran out of tries.
pub data Survey { conflicts: List<Conflict>, to_measure: List<Size>, figures: Figures? }

// This is a few seconds' work. A try costs more on a larger plan, so that gets fewer of them.
pub fn usual_tries(shape: Plan) -> Int { max(3_000_000 / shape.walls.size, 100) }

pub fn make(shape: Plan, measurements: [Measurement], tries: Int) -> Survey {
  claim if result.figures is some(figures) { adds_up(figures.sections, figures.footprint) }
  claim if result.figures is some(figures) { is_building(shape, figures.places) }

  // Rule 5.
  claim layout.are_real(shape, measurements, result.conflicts)

  // The only reason to give no figures is that the tries ran out.
  claim result.figures is not none or layout.fit failed

  disputes = conflicts.find(shape, measurements, tries)
  var survey = Survey {
    conflicts: disputes.conflicts,
    to_measure: walls_to_measure(shape, measurements),
    figures: none,
  }

  if not disputes.is_complete { return survey }

  all: List<Size> = List.filled_by(measurements.size, index => index)
  trusted = all.filter(index => not disputes.suspects.has(index))
  var budget = Budget { tries }
  fit = layout.fit(shape, measurements, trusted, edit budget) catch OutOfTries(_) { return survey }
  :places(places) = fit else panic("a conflict was missed")

  survey.figures = work_out(shape, places, trusted.map(index => measurements[index]), measurements)
  survey
}

// If every section has an area then so does the footprint, and it's their exact sum.
pub spec fn adds_up(sections: [Area], footprint: Area) -> Bool {
  if every section in sections { section is :known(_) } {
    footprint is :known(whole)
      and whole == sections.sum(section => if section is :known(part) { part } else { 0 })
  } else {
    true
  }
}

// The groups of lines that the trusted measurements make, and those that all of them would.
data Ties { trusted: List<Line>, hoped: List<Line> }

fn work_out(shape: Plan, places: [Int], trusted: [Measurement], all: [Measurement]) -> Figures {
  claim adds_up(result.sections, result.footprint)
  claim is_building(shape, result.places)

  if not is_faithful(shape, places, trusted) {
    panic("the layout couldn't be built as it's measured")
  }

  ties = Ties { trusted: groups.of(shape, trusted), hoped: groups.of(shape, all) }

  typed = Set.of(trusted.map(each => each.run))
  spans = shape.walls.map(wall => shape.span(wall.run))
  var lengths = List<Length>()
  for index, fixed in groups.fixed_lengths(
    places,
    trusted.map(each => shape.span(each.run)),
    spans,
  ) {
    lengths.push(match fixed {
      some(inches) if typed.has(shape.walls[index].run) => :measured(inches)
      some(inches) => :deduced(inches)
      none if is_tied(ties.hoped, spans[index]) => :disputed
      none => :unknown
    })
  }

  areas = area.measure(shape, places)
  sections: List<Area> = List.filled_by(shape.sections.size, index => {
    figure(shape, places, ties, areas, :section(index))
  })

  footprint: Area = if sections.all(section => section is :known(_)) {
    :known(areas.footprint)
  } else {
    figure(shape, places, ties, areas, :footprint)
  }

  totals = Kind.all.map(kind => Total {
    kind,
    ground: figure(shape, places, ties, areas, :ground(kind)),
    all_floors: figure(shape, places, ties, areas, :all_floors(kind)),
  })

  Figures { lengths, sections, footprint, totals, places }
}

fn is_faithful(shape: Plan, places: [Int], measurements: [Measurement]) -> Bool {
  claim if result {
    is_building(shape, places) and every each in measurements { has_length(shape, places, each) }
  }

  places.size == shape.line_count
    and measurements.all(each => distance(places, shape.span(each.run)) == each.inches)
    and shape.walls.all(wall => distance(places, shape.span(wall.run)) >= 1)
    and crossing.find(shape, places) is none
}

fn distance(places: [Int], span: Span) -> Int { places[span.high] - places[span.low] }

fn is_tied(group_of: [Line], span: Span) -> Bool { group_of[span.low] == group_of[span.high] }

// A part's area if the trusted measurements fix it, and otherwise why it's withheld.
fn figure(shape: Plan, places: [Int], ties: Ties, areas: Areas, part: Part) -> Area {
  proved require places.size == shape.line_count
  proved require keeps_axes_apart(shape, ties.trusted) and keeps_axes_apart(shape, ties.hoped)
  claim if result is :known(inches) and part is :section(index) { inches == areas.sections[index] }

  if area.is_fixed(shape, places, ties.trusted, part) { return :known(areas.of(shape, part)) }
  if area.is_fixed(shape, places, ties.hoped, part) { return :disputed }

  has_disputed_wall = shape.walls.any(wall => {
    span = shape.span(wall.run)
    area.net_weight(shape, part, wall) != 0
      and is_tied(ties.hoped, span)
      and not is_tied(ties.trusted, span)
  })

  if has_disputed_wall { :disputed } else { :unknown }
}

// The fewest walls from which all the rest would follow, once any conflicts are settled. Outside
// walls are preferred, since an assessor can reach those without going in.
fn walls_to_measure(shape: Plan, measurements: [Measurement]) -> List<Size> {
  var tied = graph.UnionFind.new()
  for each in measurements {
    _ = tied.union(shape.span(each.run).low, shape.span(each.run).high)
  }

  walls: List<Size> = List.filled_by(shape.walls.size, wall => wall)
  var needed = List<Size>()
  for wall in walls.sorted_by(each => is_inside(shape.walls[each])) {
    span = shape.span(shape.walls[wall].run)
    if tied.union(span.low, span.high) { needed.push(wall) }
  }

  needed.sorted()
}

fn is_inside(wall: Wall) -> Bool { wall.before is not none and wall.after is not none }
