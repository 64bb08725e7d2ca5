// A building's shape with no sizes. Nothing here says where anything was typed, so the code that
// works from a Plan can't take a count of characters for a length.
import ./labels { Section }
import ./length { Inches, Rounding, fifths_per_inch }
import ./uses { Kind }

pub type Axis = horizontal | vertical

// Walls that run on from each other lie on one line, and a line has one unknown: how far east it is
// if it's vertical, or how far south. Walls that merely line up in the sketch are on different
// ones.
pub type Line = Size

// `x` is the corner's vertical line, and `y` its horizontal one.
pub data Corner { x: Line, y: Line, building: Size }

// A straight way from one corner to another that's east or south of it.
pub data Run { from: Size, to: Size, axis: Axis }

// `before` is the section to the wall's north or west, and `after` the one to its south or east.
pub data Wall { run: Run, before: Size?, after: Size? }

// The vertical lines come first. Those of each axis are in the order that the sketch has them.
pub data Plan {
  vertical_count: Size,
  line_count: Size,
  corners: List<Corner>,
  walls: List<Wall>,
  sections: List<Section>,
}
  where every corner in corners { corner.x < vertical_count <= corner.y < line_count }
    and every wall in walls {
      wall.run.from < corners.size
        and wall.run.to < corners.size
        and (wall.before else -1) < sections.size
        and (wall.after else -1) < sections.size
    }

pub data Measurement { run: Run, inches: Inches, rounded_by: Rounding }

pub fn Measurement.typed_fifths(self) -> Int { @inches * fifths_per_inch - @rounded_by }

// Something that has an area. `quarter_floors` counts each section once for every quarter of a
// floor that it has, so that part floors need no rounding.
pub type Part = section(Size) | footprint | ground(Kind) | quarter_floors(Kind)

// The lines at the two ends of a run, whose distance is its length.
pub data Span { low: Line, high: Line }

pub fn Plan.span(self, run: Run) -> Span {
  from = @corners[run.from]
  to = @corners[run.to]
  match run.axis {
    :horizontal => Span { low: from.x, high: to.x }
    :vertical => Span { low: from.y, high: to.y }
  }
}

// Corners are lettered like a spreadsheet's columns, so that AA follows Z.
pub fn corner_name(corner: Size) -> Text {
  letter = "{Char(u8('A' + corner % 26))}"
  if corner < 26 { letter } else { corner_name(corner / 26 - 1) + letter }
}

pub fn Plan.section_name(self, section: Size) -> Text {
  "[{section + 1}] {@sections[section].name}".trim_end()
}

pub fn Run.name(self) -> Text { "{corner_name(@from)}-{corner_name(@to)}" }

expect [0, 25, 26, 701, 702].map(corner => corner_name(corner)) == ["A", "Z", "AA", "ZZ", "AAA"]
