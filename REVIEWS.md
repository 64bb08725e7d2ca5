# Reviews

## 2027-01-09, at a0c4c39
One small bug, which gives a wrong footprint and a false conflict, though with exit 1.

### What was tried
- About 35,000 made-up buildings of up to 130 walls, with true, missing and wrong numbers. Areas were
  compared with the true ones, and about 13,000 also had any conflicts checked against a separate
  search for sums that don't close. There was no wrong area, false conflict or missed sum.
- Every tenth, with each unit, trailing zeros and `overall`, beside a wall and in one: 6,615 sketches.
  The 24 given cases pass too.
- 40,000 garbled examples, with no crash. About 100 odd labels, and 50 odd sketches by hand.
- A file cut short at every byte, the same sketch up to 2,000 times, the report piped back in, a full
  disk, and plans of 1,500 walls. The slowest run took 7 s.

### Bug: a length in the mouth of a notch becomes a wall, if the corners have no plus
```text
      10          10
   -------- 12 --------
   |      |    |      |
   |    8 |    | 6    |
30 |      ------      |
   |   HOUSE          |
   --------------------
```
**The right answer** is a house and a footprint of 844 sq ft, with exit 0, which is what the same
sketch gets with a `+` at each corner. NOTES.md says that a `-` that meets a `|` is a corner even with
no plus, and that a length in a wall needs a `-` or `|` of that wall left beside it. This 12 has only
a corner on each side.

**The program** closes the notch, and adds an unlabeled section. It gives a footprint of 960.00, and a
CONFLICT between the 8 and the 6, against rule 5. The house gets no area, and the exit code is 1.

It happens with `|` for corners too. Here the footprint is given as 600.00, and the building's is 560.
With pluses, the 4 is refused as beside no wall.
```text
          30
   |-------------|
   |   HOUSE     | 8
   |      |------|
20 |      |      4
   |      |------|
   |         10  |
   |             | 8
   |             |
   |-------------|
```

### For the owner to decide
README.md or NOTES.md allows each of these, but each could hurt a user. All were seen.

1. **Correct sketches in tenths are often refused.** Of 1,000 buildings with every wall truly measured
   in tenths, 39% were refused for rounding: 31% of those with 6 to 12 walls, and 74% of those with 21
   to 30. This is the first open question in NOTES.md.
2. **That refusal hides real conflicts.** With one wall wrong by 5 feet, 30% of those buildings got only
   the message about rounding. A box with `20.6` across from `10.3` and `10.3`, and sides of `30` and
   `35`, says nothing of the 30 and the 35.
3. **Labels that give a wrong total, with exit 0.** Each is on a section of 1,200 sq ft.

   | Label | All floors |
   |-|-|
   | `2 STORY ABOVE GARAGE`, `GARAGE UNDER 2 STORY` | garage 2,400, no house |
   | `1 STORY / GARAGE`, `APARTMENT ABOVE GARAGE` | garage 1,200, no house |
   | `LIVING OVER GARAGE`, with `2 FLOORS` on the next line | garage 2,400, house 1,200 |
   | `HOUSE OVER BASEMENT`, with `2 STORY` on the next line | basement 2,400, house 1,200 |
   | `HALF LIVING OVER GARAGE`, `PARTIAL LIVING OVER GARAGE` | house 1,200, a whole floor |
   | `HOUSE OVER PART BASEMENT`, `HOUSE OVER BSMT/CRAWL` | basement 1,200, a whole floor |
   | `LIVING OVER GAR ON SLAB` | house 1,200, and the lower layer is dropped |
   | `STORAGE NOT FOR LIVING`, `CHICKEN HOUSE`, `SMOKE HOUSE` | house 1,200 |
   | `TWOSTORY HOUSE`, `TWO STRY HOUSE`, `ONE STORY AND A QUARTER HOUSE` | house 1,200 |
   | `PART TWO STORY HOUSE`, `ONE / TWO STORY HOUSE` | house 2,400 |

4. **Numbers that go to the wrong wall, with exit 0.**
   - `60` in the top wall, right above the wall between a house of 40 and its garage, goes to the
     garage alone. That makes it 1,800 sq ft, and not 600.
   - `40 overall` below a house stops at a porch of 10 that's in the way. With 6 beyond the porch, the
     house is 56 wide, and WALLS doesn't say "overall".
   - In a corner, `24.3' 6"` makes a room of 24'4" by 6", and `24 - 6` makes one of 24' by 6'.
   - An area of `1200` that's typed under HOUSE becomes the length of an unmeasured side.
5. **Rounding hides small mistakes.** `10.2` and `10.2` pass for `20.3`. Across from `20.4`, they leave
   an inch for a third wall, where as typed they leave nothing. `40.10` is 40'1", even if 40'10" was
   meant.
6. **The search gives up on smaller plans than README.md said,** which was 50 walls. It's rare: 4 of
   16,000 plans of up to 47 walls with one wrong number, and the smallest had 27. Below, only the 24 is
   wrong, and should be 14. The report is NO AREAS, even for the garage, and blames "too many conflicts
   or unmeasured walls". Ten copies of examples/conflict.txt in one file give up too.
   ```text
      +------48-------+---------44---------+
      |               |                    |
      |               9                   23
      |               |                    |
     31  HOUSE  +-16--+    PORCH    +--13--+
      |         |                   |
      |        26                  12
      |         |                   |
      |         +--------47---------+--15--+
      |                                    |
      |                                   23
      +-30-+              +---33----+      |
           |              |         |      |
          14              5        24      |
           |              |         |      |
           +--18--+       +-17-+    +--8---+
                  |            |
                 31           21
                  |            +-23-+
             +-1--+                 |         +----20----+
             |                     14         |          |
             8                      |        20  GARAGE  |
             +---------46-----------+         +----------+
   ```
7. **`2 1/2 CAR GARAGE` is refused,** with "1/2 isn't a length". `2.5 CAR GARAGE` is read.

The two limits on counts, such as `20 1/2 STORY`, work as the owner settled them.
