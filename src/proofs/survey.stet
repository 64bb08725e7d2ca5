// Why the areas follow from the measurements, and add up.
part of survey

// An area that no move of the groups can change is one that the measurements fix.
proof fn unmoved_if_fixed(
  shape: Plan,
  tied: [Line],
  trusted: [Measurement],
  places: [Int],
  part: Part,
) {
  require are_made_by(shape, tied, trusted), fits(shape, places, trusted)

  spec inches = area_of(shape, places, part)
  claim fix_area(shape, trusted, part, inches)
    == every moves: Moves { area_of(shape, moved(places, tied, moves), part) == inches }

  if fix_area(shape, trusted, part, inches) {
    prove every moves: Moves { area_of(shape, moved(places, tied, moves), part) == inches } by {
      groups.moving_keeps_fit(shape, tied, trusted, places, moves)
    }
  } else if every moves: Moves { area_of(shape, moved(places, tied, moves), part) == inches } {
    prove every other: Layout {
      if fits(shape, other.places, trusted) { area_of(shape, other.places, part) == inches }
    } by {
      groups.moving_reaches(shape, tied, trusted, places, other.places)
    }
  }
}

spec fn weighted_sum(shape: Plan, sections: [Area], part: Part) -> Int {
  range_list(0, sections.size)
    .sum(index => times_counted(shape, part, index) * inches_in(sections[index]))
}

// If each section of a part has an area then so does the part, and it's their sum.
proof fn known_from_sections(
  shape: Plan,
  trusted: [Measurement],
  figures: Figures,
  part: Part,
  figure: Area,
) {
  require figures.follow_from(shape, trusted),
    figure.follows_from(shape, trusted, figures.places, part)
  require every index, section in figures.sections {
    times_counted(shape, part, index) == 0 or section is :known(_)
  }

  claim figure is :known(inches) and inches == weighted_sum(shape, figures.sections, part)

  prove every other: Layout {
    if fits(shape, other.places, trusted) {
      area_of(shape, other.places, part) == weighted_sum(shape, figures.sections, part)
    }
  } by {
    prove every index in 0..shape.sections.size {
      times_counted(shape, part, index) * section_area(shape, other.places, index)
        == times_counted(shape, part, index) * inches_in(figures.sections[index])
    } by {
      area_of_section(shape, other.places, index)
    }
  }
}

proof fn area_of_section(shape: Plan, places: [Int], index: Size) {
  require index < shape.sections.size
  claim area_of(shape, places, :section(index)) == section_area(shape, places, index)

  sum_differs_at(
    range_list(0, shape.sections.size),
    index,
    section => times_counted(shape, :section(index), section)
      * section_area(shape, places, section),
    _ => 0,
  )
}

proof fn footprint_adds_up(shape: Plan, trusted: [Measurement], figures: Figures) {
  require figures.follow_from(shape, trusted)
  claim adds_up(figures.sections, figures.footprint)

  if every section in figures.sections { section is :known(_) } {
    known_from_sections(shape, trusted, figures, :footprint, figures.footprint)
  }
}

proof fn total_adds_up(shape: Plan, trusted: [Measurement], figures: Figures, total: Total) {
  require figures.follow_from(shape, trusted), figures.totals.has(total)
  claim total.adds_up(shape, figures.sections)

  areas = figures.sections
  all = range_list(0, areas.size)
  on_ground = all.filter(index => stands_on(shape.sections[index], total.kind))
  if every index in on_ground { areas[index] is :known(_) } {
    known_from_sections(shape, trusted, figures, :ground(total.kind), total.ground)
    prove weighted_sum(shape, areas, :ground(total.kind))
      == on_ground.sum(index => inches_in(areas[index]))
  }

  anywhere = all.filter(index => quarters_of(shape.sections[index], total.kind) != 0)
  if every index in anywhere { areas[index] is :known(_) } {
    known_from_sections(shape, trusted, figures, :quarter_floors(total.kind), total.quarter_floors)
    prove weighted_sum(shape, areas, :quarter_floors(total.kind)) == anywhere.sum(
      index => quarters_of(shape.sections[index], total.kind) * inches_in(areas[index])
    )
  }
}

// Each section stands on just one use, so the uses share out the footprint of any layout.
proof fn footprint_by_use(shape: Plan, places: [Int]) {
  claim Kind.all.sum(kind => area_of(shape, places, :ground(kind)))
    == area_of(shape, places, :footprint)

  sections = range_list(0, shape.sections.size)
  prove every index in sections {
    section_area(shape, places, index) == Kind.all.sum(
      kind => times_counted(shape, :ground(kind), index) * section_area(shape, places, index)
    )
  }

  sum_by_rows_or_columns(
    Kind.all,
    sections,
    (kind, index) => times_counted(shape, :ground(kind), index)
      * section_area(shape, places, index),
    kind => area_of(shape, places, :ground(kind)),
    index => times_counted(shape, :footprint, index) * section_area(shape, places, index),
  )
}

proof fn grounds_make_footprint(shape: Plan, trusted: [Measurement], figures: Figures) {
  require figures.follow_from(shape, trusted)
  claim figures.ground_is_footprint()

  if every total in figures.totals { total.ground is :known(_) } {
    prove every other: Layout {
      if fits(shape, other.places, trusted) {
        area_of(shape, other.places, :footprint)
          == figures.totals.sum(total => inches_in(total.ground))
      }
    } by {
      footprint_by_use(shape, other.places)
      sum_same(
        figures.totals,
        total => inches_in(total.ground),
        total => area_of(shape, other.places, :ground(total.kind)),
      )
    }
  }
}

proof fn height_by_use(section: Section) {
  claim Kind.all.sum(kind => quarters_of(section, kind)) == height_of(section)
}

// Each layer has just one use, so the uses share out the floors of any layout too.
proof fn floors_by_use(shape: Plan, places: [Int]) {
  claim Kind.all.sum(kind => area_of(shape, places, :quarter_floors(kind)))
    == range_list(0, shape.sections.size).sum(index => stacked_area(shape, places, index))

  sections = range_list(0, shape.sections.size)
  prove every index in sections {
    stacked_area(shape, places, index) == Kind.all.sum(
      kind => times_counted(shape, :quarter_floors(kind), index)
        * section_area(shape, places, index)
    )
  } by {
    height_by_use(shape.sections[index])
    sum_scaled(
      Kind.all,
      section_area(shape, places, index),
      kind => quarters_of(shape.sections[index], kind),
      kind => times_counted(shape, :quarter_floors(kind), index)
        * section_area(shape, places, index),
    )
  }

  sum_by_rows_or_columns(
    Kind.all,
    sections,
    (kind, index) => times_counted(shape, :quarter_floors(kind), index)
      * section_area(shape, places, index),
    kind => area_of(shape, places, :quarter_floors(kind)),
    index => stacked_area(shape, places, index),
  )
}

spec fn stacked_area(shape: Plan, places: [Int], index: Int) -> Int {
  section = shape.sections.get(index) else return 0
  height_of(section) * section_area(shape, places, index)
}

proof fn totals_have_each_floor(shape: Plan, trusted: [Measurement], figures: Figures) {
  require figures.follow_from(shape, trusted)
  claim figures.count_each_floor_once(shape)

  (areas, places) = (figures.sections, figures.places)
  if every area in areas { area is :known(_) } {
    prove every total in figures.totals {
      inches_in(total.quarter_floors) == area_of(shape, places, :quarter_floors(total.kind))
    } by {
      known_from_sections(
        shape,
        trusted,
        figures,
        :quarter_floors(total.kind),
        total.quarter_floors,
      )
    }

    prove every index in 0..areas.size {
      stacked_area(shape, places, index)
        == height_of(shape.sections[index]) * inches_in(areas[index])
    } by {
      area_of_section(shape, places, index)
    }

    sum_same(
      figures.totals,
      total => inches_in(total.quarter_floors),
      total => area_of(shape, places, :quarter_floors(total.kind)),
    )
    floors_by_use(shape, places)
  }
}
