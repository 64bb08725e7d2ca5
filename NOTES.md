# Notes

## Rules that must always hold
1. How long I draw a wall never changes its length, or any area.
2. The sections' areas, in whole square inches, add up exactly to the footprint. So do the Ground
   totals, before they're rounded.
3. A length or an area is given only if my measurements leave no other answer.
4. Measurements that can't all be right are shown together, and no area rests on any of them.
5. I'm never told of a conflict that isn't one.
6. Once I've measured the walls that it asks for, it asks for no more.
7. No length that I type is passed over: it goes to a wall, or the sketch is refused.
8. Every floor that a label gives is counted exactly once, under its own use, or the sketch is refused.
   So no word for floors is passed over, and a basement, an attic or a garage never adds to the house.
9. A length that I type one space from a word never goes to a wall.
10. A length that I type in whole inches, however it's written, is never changed.
11. Which box-drawing lines I use for my walls never changes the report.
12. A length never makes a wall where I drew only corners.

## Other rules
### Walls
- A `-` that meets a `|` makes a corner even with no plus. So does one that a length in the other's
  wall reaches, as in `| 12 ---`.
- A dash with lettering on both sides is a corner only if an upright wall meets it and it ends a gap
  that has a length in it, as in `-- 12 - 14 --`. Even there, the dash in `24'-6"` or `24' - 6"` isn't,
  though the one in `24'- 6"` is.
- Box-drawing corners that touch are joined only if they point at each other, so `┐┌` aren't.
- A mark is any punctuation or symbol, so a row of letters such as `xxxx` is a word. A line of marks
  may mix them, may stop one blank short of each wall, and is refused outdoors too.
- A hyphen, or a mark that touches a word, neither makes a line of marks nor breaks one. Punctuation
  that touches a length is part of it unless it repeats, so `| (12) |` is no line and `|::12::|` is.
- Walls that line up in the sketch, but aren't joined in a straight line, aren't taken to line up.
- An outline inside another is refused unless a wall joins the two.
- Tab stops are 8 columns apart. A character that isn't one column wide is refused.

### Numbers
- A number has to be within two blank rows or five spaces of its wall. Two columns count as one row.
- In a tie, a wall with no other number wins, then one whose middle third the number is at, and then
  one that it's centered on. A tie that's left is refused, unless the walls have to be equally long.
- A number's value never helps to choose its wall.
- Each length in tenths is taken to the nearest inch by itself, before any other is deduced from it.
- A length that's typed in a wall needs a `-` or `|` of that wall left beside it.
- A courtyard is inside the outline, so a length that fills a gap between two corners is refused there
  too. A gap that the length's own wall crosses isn't one.
- Punctuation doesn't part feet from inches, so `24' - 6` is refused. An `overall` does, so
  `24' overall 6` is two lengths.
- A dash with a space on just one side is a wall, unless it's between feet and inches. So `12'- 12'`
  in a wall is two lengths, and so is `24.5'- 6"`.
- A mark that stands alone, such as `=` or `~`, is a word, so `~ 16'` is refused. A dash and
  `, ; : ( ) [ ] ?` are only punctuation.
- A size, such as `20' x 22'`, is refused however it's spaced.
- `2 CAR` is part of a garage's or a carport's layer. Anywhere else it's refused, since the number in
  `20 CAR PORCH` may be a length. `2-CAR PORCH` is read.
- A length is at most 99,999 feet, and a layer has from 0.25 to 999 floors.
- A count's fraction is 1/4, 1/2, 2/4 or 3/4. So `11/2 STORY` is refused, since it may be 1 1/2 with
  no space. A decimal needs a digit on each side of its point.
- A fraction is refused right after a number word, as in `ONE 1/2 STORY`.

### Labels
- A layer has one floor unless it says otherwise. Floors multiply a porch or a garage too.
- Punctuation doesn't hide a word, so `GARAGE*` is a garage. A word for floors that isn't part of a
  plain count is refused, as in `TWO STORY/BSMT`.
- A label is read straight through its lines, past any lengths and punctuation, so `ONE &` above
  `TWO STORY` is refused, and so is `ONE AND/OR TWO STORY`.
- A count of floors doesn't part a use from the word before it, so `POOL 2 STORY HOUSE` is an
  outbuilding. `NO POOL HOUSE` names no use.
- A layer that's only a count of floors is living space.
- Punctuation doesn't hide a word that parts a count from its use, so `2 STORY ADD-ON GARAGE` and
  `2 STORY W/GARAGE` are refused. The slash in `2 STORY BRICK/STONE GARAGE` isn't a lone one.
- If a layer names its use twice, a count only has to reach one of the two, so `2 STORY BARN & SHED`
  is read. A layer with no use, such as `2 STORY NO GARAGE`, is unlabeled and isn't refused.
- A courtyard is in no area. Two uses in one layer are refused, and so is a word outdoors.

### Layers
- Punctuation doesn't hide OVER either, so `LIVING-OVER-GARAGE` has two layers, and
  `OVER-SIZED GARAGE` is refused. `OVERSIZED` is just a word.
- No word reaches past an OVER, so `POOL OVER HOUSE` is unlabeled over house.
- A slab isn't a layer, so a basement may be over one, and `SHOP OVER SLAB` gets the note for a
  section with one layer. Its name still keeps its counts.
- A section gets one note, however many of its layers are unlabeled.

### Conflicts and gaps
- It's a conflict if lengths don't add up, leave a wall under an inch, or make walls touch or cross.
  There's no tolerance, and two numbers that agree don't outvote a third.
- A conflict with tenths in it is shown only if its lengths don't fit as they were typed either. If
  they do, or the tries run out before that's settled, the sketch is refused at the longest of them
  that was rounded. That comes before any other conflict is shown.
- An area or a total is given whenever it's fixed, even if some of its walls aren't, as with a bay
  whose place along its wall is unknown. A figure that's fixed only because the walls have no room to
  move is withheld, as when two of them share 2 inches.
- Conflicts that share a measurement are shown in one block. The list of walls says "conflict" in
  place of any length that's in one, including an `overall`.
- It asks for the fewest walls that would fix all the rest, and prefers outside walls.

### The drawing
- A section that's too thin to show at the drawing's scale has no name in it.
