// Decides which lengths are typed in a gap in a wall.
import ./grid { Direction, Grid, Spot }
import ./lettering { Item }
import ./outline

// The cells that a length takes up between two others, which are its ends. `onward` is east or
// south.
data Gap { from: Spot, to: Spot, onward: Direction }

fn Gap.cells(self) -> List<Spot> {
  steps = @to.row - @from.row + @to.column - @from.column
  List.filled_by(steps - 1, step => @from.toward(@onward, step + 1))
}

// A length may fill one gap across, with a blank on each side, or one down at any of its cells.
fn gaps_at(drawn: Grid, length: Item) -> List<Gap> {
  across = Gap {
    from: drawn.past_one_blank(length.spot, :west),
    to: drawn.past_one_blank(length.spot.toward(:east, length.width - 1), :east),
    onward: :east,
  }

  [across] + length.cells()
    .map(cell => Gap { from: cell.toward(:north), to: cell.toward(:south), onward: :south })
}

// Two corners don't make a wall, since they may be the mouth of a notch.
fn Gap.is_in_wall(self, cornered: Grid) -> Bool {
  line = @onward.line_along()
  ends = [cornered.at(@from), cornered.at(@to)]
  ends.has(line) and ends.all(end => end == line or end is :corner(_))
}

// A length may be typed in a gap in its wall, as in +-- 24 --+. This draws the wall through it, and
// gives every corner its plus.
pub fn mend_walls(typed: Grid, items: [Item]) -> Grid {
  lengths = items.filter(item => item.meaning is :length(_))
  var cornered = typed.with_implied_corners()
  hidden = lengths.flat_map(length => hidden_corners(cornered, length))
  for spot in hidden { cornered.put(spot, :corner('+')) }

  var sketch = copy typed
  for gap in lengths.flat_map(length => gaps_at(typed, length)) {
    if not gap.is_in_wall(cornered) { continue }
    for cell in gap.cells() { sketch.put(cell, gap.onward.line_along()) }
  }

  sketch.with_implied_corners()
}

// A corner with no plus doesn't show if a length stands where its walls would meet, as in | 24 --.
fn hidden_corners(cornered: Grid, length: Item) -> List<Spot> {
  gaps = gaps_at(cornered, length)
  if gaps.any(gap => gap.is_in_wall(cornered)) { return [] }

  gaps.filter_map(gap => {
    (along, across) = (gap.onward.line_along(), gap.onward.line_across())
    ends = (cornered.at(gap.from), cornered.at(gap.to))
    if ends == (across, along) { gap.from } else if ends == (along, across) { gap.to } else { none }
  })
}

// Indoors, a length with only a corner at each end may be all that's left of a wall, as in + 12 +.
// Outdoors it's in the mouth of a notch.
pub fn refuse_filled_walls(cornered: Grid, items: [Item]) {
  var outdoors = Set<Spot>()
  for length in items.filter(item => item.meaning is :length(_)) {
    fills_one = gaps_at(cornered, length).any(
      gap => gap.is_between_corners(cornered)
        and outline.is_enclosed(cornered, gap.from.toward(gap.onward), edit outdoors)
    )
    if fills_one {
      fail length.mistake(
        "fills the gap between two corners. If there's a wall there, "
          + "draw some of the wall, as in +-12-+. Otherwise move the length"
      )
    }
  }
}

// There's no gap if the length is in a wall that runs the other way.
fn Gap.is_between_corners(self, cornered: Grid) -> Bool {
  [@from, @to].all(end => cornered.at(end) is :corner(_))
    and @cells().all(cell => cornered.at(cell) is :blank | :letter(_))
}
