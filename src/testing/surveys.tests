// Surveys a sketch for a test, and compares the figures with a made-up building's true ones.
import ../sketch { Sketch }
import ../survey { Area, Figures, Survey }
import ./buildings { Building }

pub data Surveyed { drawn: Sketch, found: Survey, figures: Figures }

// The search has to finish within `tries`, or else within as many as the command gives it.
pub fn surveyed(text: Str, tries: Int? = none) -> Surveyed {
  drawn = sketch.read(text)
  found = survey.make(drawn.plan, drawn.measurements, tries else survey.usual_tries(drawn.plan))
  figures = found.figures else panic("it ran out of tries")
  Surveyed { drawn, found, figures }
}

pub fn expect_nothing_false(building: Building, figures: Figures) {
  for index, side in building.sides() {
    if figures.lengths[index] is :measured(inches) | :deduced(inches) {
      expect inches == building.length(side)
    }
  }

  built = building.built()
  expect figures.sections.size == built.size
  for index, region in built { expect_area(figures.sections[index], building.area(region)) }
  expect_area(figures.footprint, built.sum(region => building.area(region)))
  for total in figures.totals {
    use = total.kind.name.upper_ascii()
    expect_area(total.ground, building.ground(use))
    expect_area(total.quarter_floors, building.quarter_floors(use))
  }
}

fn expect_area(given: Area, truth: Int) {
  if given is :known(inches) { expect inches == truth }
}
