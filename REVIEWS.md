# Reviews
Nothing below is still open. The bugs are fixed, and the owner has settled each other point, as README.md
and NOTES.md now have it.

## 2027-01-09, at a0c4c39
One small bug, which gives a wrong footprint and a false conflict, though with exit 1.

### What was tried
- About 35,000 made-up buildings of up to 130 walls, with true, missing and wrong numbers. Areas were
  compared with the true ones, and about 13,000 also had any conflicts checked against a separate
  search for sums that don't close. There was no wrong area, false conflict or missed sum.
- Every tenth, with each unit, trailing zeros and `overall`, beside a wall and in one: 6,615 sketches.
  The 24 given cases pass too.
- 40,000 garbled examples, with no crash. About 100 odd labels, and 50 odd sketches by hand.
- A file cut short at every byte, the same sketch up to 2,000 times, the report piped back in, a full
  disk, and plans of 1,500 walls. The slowest run took 7 s.

### Bug: a length in the mouth of a notch becomes a wall, if the corners have no plus
```text
      10          10
   -------- 12 --------
   |      |    |      |
   |    8 |    | 6    |
30 |      ------      |
   |   HOUSE          |
   --------------------
```
**The right answer** is a house and a footprint of 844 sq ft, with exit 0, which is what the same
sketch gets with a `+` at each corner. NOTES.md says that a `-` that meets a `|` is a corner even with
no plus, and that a length in a wall needs a `-` or `|` of that wall left beside it. This 12 has only
a corner on each side.

**The program** closes the notch, and adds an unlabeled section. It gives a footprint of 960.00, and a
CONFLICT between the 8 and the 6, against rule 5. The house gets no area, and the exit code is 1.

It happens with `|` for corners too. Here the footprint is given as 600.00, and the building's is 560.
With pluses, the 4 is refused as beside no wall.
```text
          30
   |-------------|
   |   HOUSE     | 8
   |      |------|
20 |      |      4
   |      |------|
   |         10  |
   |             | 8
   |             |
   |-------------|
```

### For the owner to decide
README.md or NOTES.md allows each of these, but each could hurt a user. All were seen.

1. **Correct sketches in tenths are often refused.** Of 1,000 buildings with every wall truly measured
   in tenths, 39% were refused for rounding: 31% of those with 6 to 12 walls, and 74% of those with 21
   to 30. This is the first open question in NOTES.md.
2. **That refusal hides real conflicts.** With one wall wrong by 5 feet, 30% of those buildings got only
   the message about rounding. A box with `20.6` across from `10.3` and `10.3`, and sides of `30` and
   `35`, says nothing of the 30 and the 35.
3. **Labels that give a wrong total, with exit 0.** Each is on a section of 1,200 sq ft.

   | Label | All floors |
   |-|-|
   | `2 STORY ABOVE GARAGE`, `GARAGE UNDER 2 STORY` | garage 2,400, no house |
   | `1 STORY / GARAGE`, `APARTMENT ABOVE GARAGE` | garage 1,200, no house |
   | `LIVING OVER GARAGE`, with `2 FLOORS` on the next line | garage 2,400, house 1,200 |
   | `HOUSE OVER BASEMENT`, with `2 STORY` on the next line | basement 2,400, house 1,200 |
   | `HALF LIVING OVER GARAGE`, `PARTIAL LIVING OVER GARAGE` | house 1,200, a whole floor |
   | `HOUSE OVER PART BASEMENT`, `HOUSE OVER BSMT/CRAWL` | basement 1,200, a whole floor |
   | `LIVING OVER GAR ON SLAB` | house 1,200, and the lower layer is dropped |
   | `STORAGE NOT FOR LIVING`, `CHICKEN HOUSE`, `SMOKE HOUSE` | house 1,200 |
   | `TWOSTORY HOUSE`, `TWO STRY HOUSE`, `ONE STORY AND A QUARTER HOUSE` | house 1,200 |
   | `PART TWO STORY HOUSE`, `ONE / TWO STORY HOUSE` | house 2,400 |

4. **Numbers that go to the wrong wall, with exit 0.**
   - `60` in the top wall, right above the wall between a house of 40 and its garage, goes to the
     garage alone. That makes it 1,800 sq ft, and not 600.
   - `40 overall` below a house stops at a porch of 10 that's in the way. With 6 beyond the porch, the
     house is 56 wide, and WALLS doesn't say "overall".
   - In a corner, `24.3' 6"` makes a room of 24'4" by 6", and `24 - 6` makes one of 24' by 6'.
   - An area of `1200` that's typed under HOUSE becomes the length of an unmeasured side.
5. **Rounding hides small mistakes.** `10.2` and `10.2` pass for `20.3`. Across from `20.4`, they leave
   an inch for a third wall, where as typed they leave nothing. `40.10` is 40'1", even if 40'10" was
   meant.
6. **The search gives up on smaller plans than README.md said,** which was 50 walls. It's rare: 4 of
   16,000 plans of up to 47 walls with one wrong number, and the smallest had 27. Below, only the 24 is
   wrong, and should be 14. The report is NO AREAS, even for the garage, and blames "too many conflicts
   or unmeasured walls". Ten copies of examples/conflict.txt in one file give up too.
   ```text
      +------48-------+---------44---------+
      |               |                    |
      |               9                   23
      |               |                    |
     31  HOUSE  +-16--+    PORCH    +--13--+
      |         |                   |
      |        26                  12
      |         |                   |
      |         +--------47---------+--15--+
      |                                    |
      |                                   23
      +-30-+              +---33----+      |
           |              |         |      |
          14              5        24      |
           |              |         |      |
           +--18--+       +-17-+    +--8---+
                  |            |
                 31           21
                  |            +-23-+
             +-1--+                 |         +----20----+
             |                     14         |          |
             8                      |        20  GARAGE  |
             +---------46-----------+         +----------+
   ```
7. **`2 1/2 CAR GARAGE` is refused,** with "1/2 isn't a length". `2.5 CAR GARAGE` is read.

The two limits on counts, such as `20 1/2 STORY`, work as the owner settled them.

## 2027-01-09, again, at 0a7d037
Two more bugs, both in reading the sketch. The first gives wrong areas with exit 0. The code is the same
as in the review above, so its bug is still there too.

### What was tried
- Nearly 200,000 made-up plans with courtyards and up to ten sections, flipped and turned, at widths from 40 to
  1,000. Turning a plan changed no area and no conflict, and nothing crashed. The search gave up on 166,
  and each of those had a wrong number.
- About 4,000 plans with conflicts among 8 to 10 numbers, some of them `overall`. Every subset of the
  numbers was tried through the program, and each smallest set that can't be right was shown in one block.
- About 1,500 fully measured plans of up to 30 walls, with many walls an inch out. None made the search give up.
- Walls in other kinds of line, dashes between feet and inches, more labels, the options, a link, a
  folder, tabs, and other line endings and encodings.

### Bug 1: an inside wall in dashed, heavy or double box-drawing lines is passed over
```text
         40
   ┌────────────┐
30 │  2 STORY   │
   ├┄┄┄┄┄┄┄┄┄┄┄┄┤
 8 │   PORCH    │
   └────────────┘
```
**The right answer** is a house of 1,200 sq ft with 2,400 on all floors, and a porch of 320, which is what
the same sketch gets with `─`. README.md says of walls that "Box-drawing characters work too", and names
no exception. Refusing the sketch would be safe too.

**The program** gives a house of 0.00, and a porch of 1,520.00 with 3,040.00 on all floors. It exits 0,
and the only sign is the line in the section's name.

The same happens with `╌`, `━` and `═`, and in an upright wall with `┆`, `┃` and `║`. With `HOUSE` and
`SHOP` for labels, the shop is added to the house. It's noticed if the two labels name different uses, as
`HOUSE` and `PORCH` do.

Walls of `.`, `=`, `_`, `–`, `¦`, `!` or `:` are lost in the same way, though README.md doesn't promise
those. The program's own drawing uses `.` and `:` for walls, and `:` leaves no sign in the name. This gets
a garage of 3,600.00 on all floors and no house, with exit 0:
```text
         40          20
   +------------+----------+
   |            :          |
30 |  2 STORY   :  GARAGE  |
   |            :          |
   +------------+----------+
```

### Bug 2: `24'- 6"` in a wall is a false conflict
```text
   +-- 24'- 6" --+
30 |    HOUSE    |
   +-------------+
```
**The right answer** is a house of 735 sq ft with exit 0, which is what `24'-6"` and `24' - 6"` get there.
NOTES.md says that punctuation, which includes a dash, doesn't part feet from inches. Rule 12 says that a
length in whole inches is never changed, however it's written.

**The program** reads two lengths, and says "These have to be equal, but A-B = 24' and A-B = 6"", against
rule 5. The house gets no area, and the exit code is 1.

`24' -6"` does the same. Beside the wall, both are refused with "a wall stops here".

### For the owner to decide
README.md or NOTES.md allows each of these, but each could hurt a user. All were seen.

1. **A shared wall that its length fills is no wall.** This is two floors of outbuilding and no house,
   with exit 0, and the 12 goes to the shed's far wall. With `+-12-+`, it's right.
   ```text
             40
      +--------------+
      |              |
   30 |   2 STORY    | 30
      |              |
      +-8-+ 12 +-----+
          |    |
          |SHED| 8
          +----+
   ```
2. **COURTYARD takes a section out of every area, even if its label has a count of floors.** Beside another
   section, `2 STORY COURTYARD UNIT` and `COURTYARD APARTMENTS` are left out of the footprint and of
   SECTIONS, with exit 0.
3. **More labels that give a wrong total, with exit 0.** Each is on a section of 1,200 sq ft.

   | Label | All floors |
   |-|-|
   | `2 STORY W/O GARAGE`, `2 STORY, NO ATTACHED GARAGE` | garage 2,400, no house |
   | `1 STORY WITH ATTIC OVER GARAGE` | attic 1,200, garage 1,200, no house |
   | `ONE AND A 1/2 STORY LIVING OVER GARAGE` | house 600 |
   | `HOUSE NOT OVER BASEMENT` | basement 1,200 |
   | `20 LEVEL PATIO`, where the 20 is meant for a wall | patio 24,000 |
