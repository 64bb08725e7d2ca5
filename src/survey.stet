// Puts together all that a plan's measurements say: lengths, areas, conflicts and what's missing.
part proofs/survey

import ./area { Areas }
import ./conflicts
import ./crossing
import ./geometry {
  Layout, area_of, fits, fix_area, fix_length, height_of, is_building, length_of, quarters_of,
  section_area, stands_on, times_counted,
}
import ./groups { Moves, are_made_by, keeps_axes_apart, moved }
import ./labels { Section }
import ./layout { Budget, Conflict, OutOfTries }
import ./missing
import ./plan { Line, Measurement, Part, Plan, Run, Span }
import ./uses { Kind }

// A figure is disputed if it rests on measurements that conflict.
pub type Length = measured(Int) | deduced(Int) | disputed | unknown
pub type Area = known(i128) | disputed | unknown

// The layers of one kind, by the ground that they cover and with every floor counted. The second
// is in quarters of a square inch.
pub data Total { kind: Kind, ground: Area, quarter_floors: Area }

// `places` is one building that fits, for drawing. It includes guesses, and no figure does.
pub data Figures {
  lengths: List<Length>,
  sections: List<Area>,
  footprint: Area,
  totals: List<Total>,
  places: List<Int>,
}

// There are no figures if the search ran out of tries.
pub data Survey { conflicts: List<Conflict>, to_measure: List<Size>, figures: Figures? }

// This is a few seconds' work. A try costs more on a larger plan, so that gets fewer of them.
pub fn usual_tries(shape: Plan) -> Int { max(15_000_000 / shape.walls.size, 500) }

pub fn make(shape: Plan, measurements: [Measurement], tries: Int) -> Survey {
  // Rule 2.
  claim if result.figures is some(figures) { adds_up(figures.sections, figures.footprint) }

  // Rule 8.
  claim if result.figures is some(figures) {
    every total in figures.totals { total.adds_up(shape, figures.sections) }
  }

  claim if result.figures is some(figures) { figures.count_each_floor_once(shape) }

  // Rule 2, for the Ground totals.
  claim if result.figures is some(figures) { figures.ground_is_footprint() }

  // Rules 3 and 4. The figures are just those that follow without any measurement that's shown in a
  // conflict.
  claim if result.figures is some(figures) {
    figures.follow_from(shape, undisputed(measurements, result.conflicts))
  }

  // Rule 5.
  claim layout.are_real(shape, measurements, result.conflicts)

  // Rule 6.
  claim missing.are_just_enough(shape, measurements, result.to_measure)

  // The only reason to give no figures is that the tries ran out.
  claim result.figures is not none or Budget.spend failed

  disputes = conflicts.find(shape, measurements, tries)
  var survey = Survey {
    conflicts: disputes.conflicts,
    to_measure: missing.walls_to_measure(shape, measurements),
    figures: none,
  }

  if not disputes.is_complete { return survey }

  all: List<Size> = List.filled_by(measurements.size, index => index)
  trusted = all.filter(index => not disputes.suspects.has(index))
  var budget = Budget { tries }
  fit = layout.fit(shape, measurements, trusted, edit budget) catch OutOfTries(_) { return survey }
  :places(places) = fit else panic("a conflict was missed")

  kept = trusted.map(index => measurements[index])
  prove kept == undisputed(measurements, survey.conflicts) by {
    prove all == range_list(0, measurements.size)
    prove trusted == range_list(0, measurements.size)
      .filter(index => not layout.is_in_conflict(survey.conflicts, index))
  }

  survey.figures = work_out(shape, places, kept, measurements)
  survey
}

pub spec fn undisputed(measurements: [Measurement], shown: [Conflict]) -> [Measurement] {
  range_list(0, measurements.size)
    .filter(index => not layout.is_in_conflict(shown, index))
    .map(index => measurements[index])
}

// Some real building has these measurements, and each figure is given if they fix it, and only
// then.
pub spec fn Figures.follow_from(self, shape: Plan, trusted: [Measurement]) -> Bool {
  is_building(shape, @places)
    and fits(shape, @places, trusted)
    and @lengths.size == shape.walls.size
    and (every index, wall in shape.walls {
      @lengths[index].follows_from(shape, trusted, @places, wall.run)
    })
    and @sections.size == shape.sections.size
    and (every index in 0..shape.sections.size {
      @sections[index].follows_from(shape, trusted, @places, :section(index))
    })
    and @footprint.follows_from(shape, trusted, @places, :footprint)
    and @totals.map(total => total.kind) == Kind.all
    and every total in @totals {
      total.ground.follows_from(shape, trusted, @places, :ground(total.kind))
        and total.quarter_floors.follows_from(shape, trusted, @places, :quarter_floors(total.kind))
    }
}

pub spec fn Length.follows_from(
  self,
  shape: Plan,
  trusted: [Measurement],
  places: [Int],
  run: Run,
) -> Bool {
  is_typed = any each in trusted { each.run == run }
  match self {
    :measured(inches) => is_typed and fix_length(shape, trusted, run, inches)
    :deduced(inches) => not is_typed and fix_length(shape, trusted, run, inches)
    :disputed | :unknown => not fix_length(shape, trusted, run, length_of(shape, places, run))
  }
}

pub spec fn Area.follows_from(
  self,
  shape: Plan,
  trusted: [Measurement],
  places: [Int],
  part: Part,
) -> Bool {
  match self {
    :known(inches) => fix_area(shape, trusted, part, inches)
    :disputed | :unknown => not fix_area(shape, trusted, part, area_of(shape, places, part))
  }
}

// If every section has an area then so does the footprint, and it's their exact sum.
pub spec fn adds_up(sections: [Area], footprint: Area) -> Bool {
  if every section in sections { section is :known(_) } {
    footprint is :known(whole)
      and whole == sections.sum(section => if section is :known(part) { part } else { 0 })
  } else {
    true
  }
}

pub spec fn Total.adds_up(self, shape: Plan, areas: [Area]) -> Bool {
  @ground_adds_up(shape, areas) and @floors_add_up(shape, areas)
}

// If every section whose ground layer has a use has an area, then that use's ground is their exact
// sum.
pub spec fn Total.ground_adds_up(self, shape: Plan, areas: [Area]) -> Bool {
  if areas.size != shape.sections.size { return false }
  own = range_list(0, areas.size).filter(index => stands_on(shape.sections[index], @kind))
  if any index in own { areas[index] is not :known(_) } { return true }

  @ground is :known(ground) and ground == own.sum(index => inches_in(areas[index]))
}

// If every section that has a use on some layer has an area, then that use's total has each of them
// times its own floors there, and no others.
pub spec fn Total.floors_add_up(self, shape: Plan, areas: [Area]) -> Bool {
  if areas.size != shape.sections.size { return false }
  own = range_list(0, areas.size).filter(index => quarters_of(shape.sections[index], @kind) != 0)
  if any index in own { areas[index] is not :known(_) } { return true }

  @quarter_floors is :known(total)
    and total
      == own.sum(index => quarters_of(shape.sections[index], @kind) * inches_in(areas[index]))
}

// If every use has a ground total then so does the footprint, and it's their exact sum.
pub spec fn Figures.ground_is_footprint(self) -> Bool {
  if any total in @totals { total.ground is not :known(_) } { return true }
  @footprint is :known(whole) and whole == @totals.sum(total => inches_in(total.ground))
}

// If every section has an area, then the totals together have each floor once, whatever its use.
pub spec fn Figures.count_each_floor_once(self, shape: Plan) -> Bool {
  if @sections.size != shape.sections.size { return false }
  if any section in @sections { section is not :known(_) } { return true }

  @totals.sum(total => inches_in(total.quarter_floors)) == range_list(0, @sections.size)
    .sum(index => height_of(shape.sections[index]) * inches_in(@sections[index]))
}

pub spec fn inches_in(figure: Area) -> Int {
  if figure is :known(inches) { inches } else { 0 }
}

// What the figures are worked out from. `places` is one layout that has the trusted measurements.
// `tied` is the groups of lines that those make, and `hoped` the ones that all of them would.
data Evidence { places: List<Int>, areas: Areas, tied: List<Line>, hoped: List<Line> }

spec fn Evidence.rests_on(self, shape: Plan, trusted: [Measurement]) -> Bool {
  fits(shape, @places, trusted)
    and @areas.are_of(shape, @places)
    and are_made_by(shape, @tied, trusted)
    and keeps_axes_apart(shape, @hoped)
}

fn work_out(shape: Plan, places: [Int], trusted: [Measurement], all: [Measurement]) -> Figures {
  claim adds_up(result.sections, result.footprint)
  claim every total in result.totals { total.adds_up(shape, result.sections) }
  claim result.count_each_floor_once(shape) and result.ground_is_footprint()
  claim result.follow_from(shape, trusted)

  if not is_faithful(shape, places, trusted) {
    panic("the layout couldn't be built as it's measured")
  }

  evidence = Evidence {
    places,
    areas: area.measure(shape, places),
    tied: groups.of(shape, trusted),
    hoped: groups.of(shape, all),
  }

  typed = Set.of(trusted.map(each => each.run))
  lengths = shape.walls.map(wall => evidence.length(shape, wall.run, is_typed: typed.has(wall.run)))
  sections = List.filled_by(shape.sections.size, index => evidence.area(shape, :section(index)))
  footprint = evidence.area(shape, :footprint)
  totals = Kind.all.map(kind => Total {
    kind,
    ground: evidence.area(shape, :ground(kind)),
    quarter_floors: evidence.area(shape, :quarter_floors(kind)),
  })

  prove evidence.rests_on(shape, trusted)
  prove every index, wall in shape.walls {
    lengths[index].follows_from(shape, trusted, places, wall.run)
  }

  prove every index in 0..shape.sections.size {
    sections[index].follows_from(shape, trusted, places, :section(index))
  }

  figures = Figures { lengths, sections, footprint, totals, places }
  proof footprint_adds_up(shape, trusted, figures)
  proof grounds_make_footprint(shape, trusted, figures)
  proof totals_have_each_floor(shape, trusted, figures)
  prove every total in figures.totals { total.adds_up(shape, figures.sections) } by {
    total_adds_up(shape, trusted, figures, total)
  }

  figures
}

fn is_faithful(shape: Plan, places: [Int], measurements: [Measurement]) -> Bool {
  claim if result {
    is_building(shape, places) and fits(shape, places, measurements)
  }

  places.size == shape.line_count
    and measurements.all(each => distance(places, shape.span(each.run)) == each.inches)
    and shape.walls.all(wall => distance(places, shape.span(wall.run)) >= 1)
    and crossing.find(shape, places) is none
}

fn distance(places: [Int], span: Span) -> Int { places[span.high] - places[span.low] }

fn is_tied(group_of: [Line], span: Span) -> Bool { group_of[span.low] == group_of[span.high] }

fn Evidence.length(self, shape: Plan, run: Run, is_typed: Bool) -> Length {
  claim every trusted: [Measurement] {
    if @rests_on(shape, trusted) and is_typed == any each in trusted { each.run == run } {
      result.follows_from(shape, trusted, @places, run)
    }
  } by {
    groups.joined_if_fixed(shape, @tied, trusted, @places, run)
  }

  match groups.fixed_length(shape, @places, @tied, run) {
    some(inches) if is_typed => :measured(inches)
    some(inches) => :deduced(inches)
    none if is_tied(@hoped, shape.span(run)) => :disputed
    none => :unknown
  }
}

// A part's area if the trusted measurements fix it, and otherwise why it's withheld.
fn Evidence.area(self, shape: Plan, part: Part) -> Area {
  proved require @places.size == shape.line_count
  proved require keeps_axes_apart(shape, @tied) and keeps_axes_apart(shape, @hoped)
  claim every trusted: [Measurement] {
    if @rests_on(shape, trusted) { result.follows_from(shape, trusted, @places, part) }
  } by {
    unmoved_if_fixed(shape, @tied, trusted, @places, part)
  }

  if area.is_fixed(shape, @places, @tied, part) { return :known(@areas.of(shape, part)) }
  if area.is_fixed(shape, @places, @hoped, part) { return :disputed }

  has_disputed_wall = shape.walls.any(wall => {
    span = shape.span(wall.run)
    area.net_weight(shape, part, wall) != 0 and is_tied(@hoped, span) and not is_tied(@tied, span)
  })

  if has_disputed_wall { :disputed } else { :unknown }
}
