// Decides which lengths are typed in a gap in a wall.
import ./grid { Cornered, Direction, Grid, Mark, Spot }
import ./lettering { Item }
import ./outline

// The cells that a length takes up between two others, which are its ends. `onward` is east or
// south.
data Gap { from: Spot, to: Spot, onward: Direction }

fn Gap.cells(self) -> List<Spot> {
  steps = @to.row - @from.row + @to.column - @from.column
  List.filled_by(steps - 1, step => @from.toward(@onward, step + 1))
}

// A length may fill one gap across, with a blank on each side, or one down at any of its cells.
// This only looks for blanks, so the grid may be at either stage.
fn gaps_at(grid: Grid, length: Item) -> List<Gap> {
  across = Gap {
    from: grid.past_one_blank(length.spot, :west),
    to: grid.past_one_blank(length.spot.toward(:east, length.width - 1), :east),
    onward: :east,
  }

  [across] + length.cells()
    .map(cell => Gap { from: cell.toward(:north), to: cell.toward(:south), onward: :south })
}

// What's at one end of a gap, once any corner with no plus is known for one.
fn end_at(typed: Grid, spot: Spot, hidden: Set<Spot>) -> Mark {
  if typed.implies_corner(spot) or hidden.has(spot) { :corner('+') } else { typed.at(spot) }
}

// Two corners don't make a wall, since they may be the mouth of a notch.
fn Gap.is_in_wall(self, typed: Grid, hidden: Set<Spot>) -> Bool {
  line = @onward.line_along()
  ends = [end_at(typed, @from, hidden), end_at(typed, @to, hidden)]
  ends.has(line) and ends.all(end => end == line or end is :corner(_))
}

// A length may be typed in a gap in its wall, as in +-- 24 --+. This draws the wall through it, and
// then gives every corner its plus, since a wall that's mended may make a new one.
pub fn mend_walls(take typed: Grid, items: [Item]) -> Cornered {
  lengths = items.filter(item => item.meaning is :length(_))
  hidden = Set.of(lengths.flat_map(length => hidden_corners(typed, length)))
  in_walls =
    lengths.flat_map(length => gaps_at(typed, length).filter(gap => gap.is_in_wall(typed, hidden)))

  for gap in in_walls {
    for cell in gap.cells() { typed.put(cell, gap.onward.line_along()) }
  }

  typed.with_implied_corners()
}

// A corner with no plus doesn't show if a length stands where its walls would meet, as in | 24 --.
fn hidden_corners(typed: Grid, length: Item) -> List<Spot> {
  (gaps, none_yet) = (gaps_at(typed, length), Set<Spot>())
  if gaps.any(gap => gap.is_in_wall(typed, none_yet)) { return [] }

  gaps.filter_map(gap => {
    (along, across) = (gap.onward.line_along(), gap.onward.line_across())
    ends = (end_at(typed, gap.from, none_yet), end_at(typed, gap.to, none_yet))
    if ends == (across, along) { gap.from } else if ends == (along, across) { gap.to } else { none }
  })
}

// Indoors, a length with only a corner at each end may be all that's left of a wall, as in + 12 +.
// Outdoors it's in the mouth of a notch.
pub fn refuse_filled_walls(cornered: Cornered, items: [Item]) {
  var outdoors = Set<Spot>()
  for length in items.filter(item => item.meaning is :length(_)) {
    fills_one = gaps_at(cornered.grid, length).any(
      gap => gap.is_between_corners(cornered)
        and outline.is_enclosed(cornered, gap.from.toward(gap.onward), edit outdoors)
    )
    if fills_one {
      fail length.mistake(
        "fills the gap between two corners. If there's a wall there, "
          + "draw some of the wall, as in +-12-+. Otherwise move the length"
      )
    }
  }
}

// There's no gap if the length is in a wall that runs the other way.
fn Gap.is_between_corners(self, cornered: Cornered) -> Bool {
  [@from, @to].all(end => cornered.at(end) is :corner(_))
    and @cells().all(cell => cornered.at(cell) is :blank | :letter(_))
}
