# Notes

## Rules that must always hold
1. How long I draw a wall never changes its length, or any area.
2. The sections' areas, in whole square inches, add up exactly to the footprint. So do the Ground
   totals, before they're rounded.
3. A length or an area is given only if my measurements leave no other answer.
4. Measurements that can't all be right are shown together, and no area rests on any of them.
5. I'm never told of a conflict that isn't one.
6. Once I've measured the walls that it asks for, it asks for no more.
7. No length that I type is passed over: it goes to a wall, or the sketch is refused.
8. Every floor of every section is counted exactly once, under its own use. So a word for floors is
   always counted or refused, and a basement, an attic or a garage never adds to the house.
9. A length that I type one space from a word never goes to a wall.
10. A length that I type in whole inches, however it's written, is never changed.
11. Which box-drawing lines I use for my walls never changes the report.
12. A length never makes a wall where I drew only corners.

## Other rules
### Walls
- A `-` that meets a `|` makes a corner even with no plus. So does one that a length in the other's
  wall reaches, as in `| 12 ---`.
- A dash with lettering on both sides is a corner only if an upright wall meets it and it ends a gap
  that has a length in it, as in `-- 12 - 14 --`. Even there, the dash in `24'-6"` or `24' - 6"` isn't,
  though the one in `24'- 6"` is.
- A dash with a space on just one side is a wall, unless it's between feet and inches. So `12'- 12'`
  in a wall is two lengths.
- Box-drawing lines may be plain, heavy, double, dashed or rounded, and may be mixed. `╼` is a line, but
  diagonals and half lines, such as `╱` and `╴`, are refused. Corners that touch are joined only if they
  point at each other, so `┐┌` aren't.
- A line of any other punctuation or symbols, such as `:`, `.`, `=` or `–`, is refused if it runs
  straight from wall to wall, even outdoors. It may mix marks, a length or single blanks may break it,
  and it may stop one blank short of each wall. One mark alone is a line only between two corners.
- A hyphen, or a mark that's in a length or touches a word, neither makes such a line nor breaks one.
  Punctuation that touches a length is part of it unless it repeats, so `| (12) |` is no line and
  `|::12::|` is.
- A length that's typed in a wall needs a `-` or `|` of that wall left beside it, as in `+-12-+`. One
  that fills the gap between two corners, across or down, as in `+ 12 +`, is refused inside the outline,
  even in a courtyard. Outdoors, it may stand in the mouth of a notch. A gap that the length's own wall
  crosses isn't one.
- Walls that line up in the sketch, but aren't joined in a straight line, aren't taken to line up.
- An outline inside another is refused unless a wall joins the two.
- Tab stops are 8 columns apart. A character that isn't one column wide is refused.

### Lengths
- A number has to be within two blank rows or five spaces of its wall. Two columns count as one row.
- In a tie, a wall with no other number wins, then one whose middle third the number is at, and then
  one that it's centered on. A tie that's left is refused, unless the walls have to be equally long.
- A number's value never helps to choose its wall.
- A length is at most 99,999 feet. A decimal needs a digit on each side of its point, as a count's does.
- Tenths may be mixed with feet and inches, and `40.3`, `40.30'` and `40.3 ft` are all 40'4". Each is
  rounded by itself, before any other length is deduced from it.
- Feet and inches with a space between them need both marks, even if there's punctuation too. So
  `24' 6`, `24 6"`, `24' - 6` and `24'- 6` are refused. `24'6` and `24' 6"` are one length, and `12 8`,
  `12' 8'` and `24' overall 6` are two.
- One dash may go between feet and inches, in a wall or beside it, so `24'-6"`, `24' - 6"`, `24'- 6"`
  and `24' -6"` are one length.
- A length that's one space from a word is refused, as in `16' DOOR`, `DOOR: 16'`, `DOOR - 16'` and
  `PORCH 8`. Its units and its `overall` are part of it. A dash and `, ; : ( ) [ ] ?` are only
  punctuation, but any other mark that stands alone is a word, so `~ 16'` is refused.
- A size, such as `20' x 22'` or `20 BY 22`, is refused however it's spaced.
- `2 CAR` is refused outside a garage's or a carport's layer, since the number in `20 CAR PORCH` may be
  a length. `2-CAR PORCH` is read.

### Labels
- A word outdoors is refused.
- Punctuation doesn't hide a word. So `GARAGE*` is a garage, `LIVING-OVER-GARAGE` has two layers, and
  `OVER-SIZED GARAGE`, `2 STORY ADD-ON GARAGE` and `2 STORY W/GARAGE` are refused. So is a word for
  floors that isn't part of a plain count, as in `TWO STORY/BSMT`. `OVERSIZED` is just a word.
- A label is read straight through its lines, past any lengths and punctuation. A count doesn't part a
  use from the word before it either. `NO POOL HOUSE` names no use.
- Two uses in one layer are refused, as in `HOUSE WITH BASEMENT`.
- Floors multiply a porch or a garage too.
- A count's fraction is 1/4, 1/2, 2/4 or 3/4, and any other is refused. That includes `11/2 STORY`,
  which may be 1 1/2 with no space.
- A count is refused if its layer has SINGLE or ONE to TEN, and then `&`, AND, OR or TO, just before it,
  as in `ONE & TWO STORY` or `ONE AND/OR TWO STORY`. A fraction is refused right after such a number
  word, as in `ONE 1/2 STORY`. Other number words stay words, as in `THREE SEASON PORCH`.
- WITH, WITHOUT, W/, W/O, ON, AND, NO, NOT, `&` or a lone `/` is refused between a layer's count and its
  use, unless that use is house. So `2 STORY W/O GARAGE` is refused, while `2 STORY FRAME GARAGE`,
  `2 STORY BRICK/STONE GARAGE` and `HOUSE WITH 2 FLOORS` are read.
- If a layer names its use twice, a count only has to reach one of the two, so `2 STORY BARN & SHED`
  is read. A layer with no use, such as `2 STORY NO GARAGE`, is unlabeled and isn't refused.
- HALF or PARTIAL is refused in a layer that has a count, or is a basement or an attic.
- A count or an OVER is refused in a courtyard's label, as in `2 STORY COURTYARD UNIT`.

### Layers
- An OVER with nothing on one side is refused. So is ABOVE, BELOW or UNDER, anywhere in a label.
- No word reaches past an OVER, so `POOL OVER HOUSE` is unlabeled over house.
- After an OVER, a count that follows its layer's use is refused, unless that use is house.
- A section is refused if a basement isn't its lowest layer, or if its ground layer is missing, is an
  attic, or has less than one floor.
- What follows the last OVER is no layer if it has SLAB, CRAWL or CRAWLSPACE, and no use or count. So a
  basement may be over a slab, and `SHOP OVER SLAB` gets the note for a section with one layer. Its name
  still keeps its counts.
- A section gets one note, however many of its layers are unlabeled.

### Conflicts and gaps
- It's a conflict if lengths don't add up, leave a wall under an inch, or make walls touch or cross.
  There's no tolerance, and two numbers that agree don't outvote a third.
- A conflict with tenths in it is shown only if its lengths don't fit as they were typed either. If
  they do, or the tries run out before that's settled, the sketch is refused at the longest of them
  that was rounded. That comes before any other conflict is shown.
- An area or a total is given whenever it's fixed, even if some of its walls aren't, as with a bay
  whose place along its wall is unknown. A figure that's fixed only because the walls have no room to
  move is withheld, as when two of them share 2 inches.
- Conflicts that share a measurement are shown in one block. The list of walls says "conflict" in
  place of any length that's in one, including an `overall`.
- It asks for the fewest walls that would fix all the rest, and prefers outside walls.

### The drawing
- A section that's too thin to show at the drawing's scale has no name in it.
