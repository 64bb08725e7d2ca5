# Notes

## Open questions about the spec
- **Other ways to give two counts.** Only ONE to TEN, with `&`, AND, OR or TO, get a count refused.
  `SINGLE & TWO STORY`, `ONE - TWO STORY` and `ONE / TWO STORY` get two floors, with no warning.
  Should they be refused too?
- **Inches after a decimal.** `24.5' 6"` has both marks but isn't one length, so it's two, and in a
  corner they can go to two walls. Should it be refused?

## Rules that must always hold
1. How long I draw a wall never changes its length, or any area.
2. The sections' areas, in whole square inches, add up exactly to the footprint.
3. A length or an area is given only if my measurements leave no other answer.
4. Measurements that can't all be right are shown together, and no area rests on any of them.
5. I'm never told of a conflict that isn't one.
6. Once I've measured the walls that it asks for, it asks for no more.
7. No length that I type is passed over: it goes to a wall, or the sketch is refused.
8. A section's word for floors is always counted or refused.
9. A length that I type one space from a word never goes to a wall.

## Other rules
### Walls
- A `-` that meets a `|` makes a corner even with no plus.
- Box-drawing corners that touch are joined only if they point at each other, so `┐┌` aren't.
- Walls that line up in the sketch, but aren't joined in a straight line, aren't taken to line up.
- An outline inside another is refused unless a wall joins the two.
- Tab stops are 8 columns apart. A character that isn't one column wide is refused.

### Numbers
- A number has to be within two blank rows or five spaces of its wall. Two columns count as one row.
- In a tie, a wall with no other number wins, then one whose middle third the number is at, and then
  one that it's centered on. A tie that's left is refused, unless the walls have to be equally long.
- A number's value never helps to choose its wall.
- A length that's typed in a wall needs a `-` or `|` of that wall left beside it.
- Punctuation doesn't part feet from inches, so `24' - 6` is refused. An `overall` does, so
  `24' overall 6` is two lengths.
- A mark that stands alone, such as `=` or `~`, is a word, so `~ 16'` is refused. A dash and
  `, ; : ( ) [ ] ?` are only punctuation.
- A size, such as `20' x 22'`, is refused however it's spaced.
- `2 CAR` is part of a garage's label. Anywhere else it's refused, since the number in `20 CAR PORCH`
  may be a length. `2-CAR PORCH` is read.
- A length is at most 99,999 feet, and a section has from 1 to 999 floors.

### Labels
- A section has one floor unless it says otherwise. Floors multiply a porch or a garage too.
- Punctuation doesn't hide a word, so `GARAGE*` is a garage. A word for floors that isn't part of a
  plain count is refused, as in `TWO STORY/BSMT`.
- A label is read straight through its lines, past any lengths and punctuation, so `ONE &` above
  `TWO STORY` is refused, and so is `ONE AND/OR TWO STORY`.
- A count of floors doesn't part a use from the word before it, so `POOL 2 STORY HOUSE` is unlabeled.
- A label that's only a count of floors is living space.
- A courtyard is in no area. Two uses in one section are refused, and so is a word outdoors.

### Conflicts and gaps
- It's a conflict if lengths don't add up, leave a wall under an inch, or make walls touch or cross.
  There's no tolerance, and two numbers that agree don't outvote a third.
- An area or a total is given whenever it's fixed, even if some of its walls aren't, as with a bay
  whose place along its wall is unknown. A figure that's fixed only because the walls have no room to
  move is withheld, as when two of them share 2 inches.
- Conflicts that share a measurement are shown in one block. The list of walls says "conflict" in
  place of any length that's in one, including an `overall`.
- It asks for the fewest walls that would fix all the rest, and prefers outside walls.

### The drawing
- A section that's too thin to show at the drawing's scale has no name in it.
