// Reads a sketch for a test that compares refusals as well as what's accepted.
import ../grid { Mistake }
import ../sketch { Sketch }

pub type Reading = accepted(Sketch) | refused(Mistake)

pub fn reading(text: Str) -> Reading {
  :accepted(sketch.read(text) catch mistake { return :refused(mistake) })
}
