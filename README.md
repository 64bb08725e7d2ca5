# floor-area

floor-area is a command for county assessors, who sketch a building as joined right-angled outlines and
measure only some of its walls. It reads such a sketch from a text file, deduces the other lengths, and
prints separate areas for the house, porch, garage and other uses. The sketch doesn't have to be to
scale. The report also redraws the building to scale, shows any measurements that conflict, and lists
the walls that still need measuring.

## Running it
This sketch is in examples/home.txt:

```text
# 14 Alder Lane
            40
   +-------------------+
   |                   |    20'6"
   |       HOUSE       +------------+
30 |     2 FLOORS      |            |
   |                   |   GARAGE   | 22
   |   12              |            |
   +------+-------+----+------------+
          |       |
          | PORCH | 8
          |       |
          +-------+
             16
```

Build the program and run it on that sketch, from the top of this project:

    stet build
    tmp/main examples/home.txt

The report begins like this:

```text
AREAS
          Ground sq ft  All floors sq ft
  house       1,200.00          2,400.00
  porch         128.00            128.00
  garage        451.00            451.00

SECTIONS
              Use     Floors  Ground sq ft  Ground sq in
  [1] HOUSE   house        2      1,200.00       172,800
  [2] GARAGE  garage       1        451.00        64,944
  [3] PORCH   porch        1        128.00        18,432
  Footprint                       1,779.00       256,176

DRAWING
  A column is 1' and a row is 2'. Lengths in parentheses are deduced.

         A----------------- 40' -----------------B
         |                                       |
         |                                       | (8')
         |                                       |
         |                                       C------ 20'6" -------D
         |                                       |                    |
         |                                       |                    |
     30' |               [1] HOUSE               |                    |
         |                                       |                    |
         |                                 (22') |     [2] GARAGE     | 22'
         |                                       |                    |
         |                                       |                    |
         |                                       |                    |
         |                                       |                    |
         |                                       |                    |
         E--- 12' ---F---- (16') ----G-- (12') --H----- (20'6") ------I
                     |               |
                (8') |   [3] PORCH   | 8'
                     |               |
                     J----- 16' -----K

WALLS
  A-B    40'  top of [1] HOUSE                  typed at line 2, column 13
  A-E    30'  left of [1] HOUSE                 typed at line 6, column 1
  B-C     8'  right of [1] HOUSE                deduced
```

With no file, the program reads standard input. `--width COLUMNS` sets the drawing's width, which is 80
unless you say. There are more sketches in examples/, each with its report in a .out file.

## Your first sketch
1. **Draw the walls** with `-` and `|`, and put a `+` at each corner. A wall runs from one `+` to the
   next, and every outline has to close. Buildings may stand apart. Box-drawing characters work too.
2. **Label each section** by typing its use inside it, such as `HOUSE`, `PORCH`, `GARAGE` or `DECK`. It
   has one floor unless you add a count, such as `2 FLOORS`, `TWO-STORY` or `1 1/2 STORY`. A count alone
   is living space. Label enclosed open ground `COURTYARD`, which is in no area.
3. **Type the lengths that you measured,** such as `24`, `24.5`, `24'6"`, `24 ft 6 in` or `294"`. Put
   each on either side of its wall, or in a gap in the wall, as in `+-- 24 --+`. It goes to the nearest
   wall. Keep it two spaces from any word, or across a wall from it. A length has to be in whole inches
   or in tenths of a foot, which are taken to the nearest inch.
4. **Add `overall` to the length of a whole side** that other walls divide, as in `40 overall`. That
   runs both ways along the face that it's typed on, until the side turns or a wall blocks it.
5. **Put anything else in a note,** which begins with `#` and runs to the end of the line.

If the program can't read a sketch, it refuses it, and gives the line, the column and the reason.

## Reading the report
AREAS has the totals for each use. It always lists house, porch and garage, and lists another use only
if the sketch has it. SECTIONS shows how each label was read, and WALLS shows which wall each length
went to, so check those two against what you meant.

The report for examples/conflict.txt gives the garage's area but not the house's, and says why:

```text
CONFLICT
  These have to be equal, but G-H = 40' and A-B + C-D = 39'.
  A-B  24'  line 1, column 8
  C-D  15'  line 4, column 18
  G-H  40'  line 11, column 13

STILL TO MEASURE
  Any other unknown wall will follow from these.
  B-C  right of [1] HOUSE  starts at line 2, column 13
```

| Exit code | Meaning |
|-|-|
| 0 | Every layer has a use, every section has an area, and nothing conflicts. |
| 1 | The report shows a conflict, or a missing label or area. |
| 2 | The sketch or the command line can't be read, or a length can't be used. The message says where. |
| 3 | The report couldn't be written. |

## Sections with layers
`OVER` divides a label into layers, top first, and each covers the whole section. This is
examples/layers.txt:

```text
            36                  24
   +------------------+-------------------+
   |                  |                   |
   |   1 1/2 STORY    |   1/2 STORY       |
28 |   OVER BASEMENT  |   OVER            | 22
   |                  |   2 CAR GARAGE    |
   |                  |                   |
   |                  +-------------------+
   |                  |
   +---------+--------+
   |         |
12 |  DECK   |
   |         |
   +---------+
       16
```

```text
AREAS
            Ground sq ft  All floors sq ft
  house         1,008.00          1,776.00
  porch             0.00              0.00
  garage          528.00            528.00
  deck            192.00            192.00
  basement          0.00          1,008.00

SECTIONS
                                   Use                      Floors  Ground sq ft  Ground sq in
  [1] 1 1/2 STORY OVER BASEMENT    house over basement  1.5 over 1      1,008.00       145,152
  [2] 1/2 STORY OVER 2 CAR GARAGE  house over garage    0.5 over 1        528.00        76,032
  [3] DECK                         deck                          1        192.00        27,648
  Footprint                                                             1,728.00       248,832
```

- **Each layer is read like a whole label,** with one use and its own count. Put the count just before
  the use, as in `2 STORY HOUSE OVER 1/2 STORY BSMT`.
- **Ground** counts a section under the use of its ground layer, which is the lowest that isn't a
  basement. **All floors** counts each layer under its own use, as the section's area times its floors.

## The words that it knows
These lists are closed, and any other word changes nothing. So `TWO FAMILY HOUSE` and `BILEVEL HOUSE`
are houses with one floor, and `PART BASEMENT` and `HALF LIVING OVER GARAGE` count whole floors.
Capitals don't matter.

| Use | Words |
|-|-|
| house | HOUSE, LIVING, HOME, DWELLING |
| porch | PORCH |
| garage | GARAGE, which may have `2 CAR` |
| deck | DECK |
| patio | PATIO |
| carport | CARPORT, which may have `2 CAR` |
| outbuilding | OUTBUILDING, SHED, BARN, and HOUSE right after POOL, HEN, GREEN, BOAT, PUMP or WELL, even as one word |
| attic | ATTIC |
| basement | BASEMENT, BSMT, CELLAR |
| in no area | COURTYARD |

- **A use doesn't count** right after NON, NOT or NO.
- **The words for floors** are FLOOR, FLOORS, FLR, FLRS, LEVEL, LEVELS, STORY, STORIES, STOREY, STOREYS,
  STORIED, STY and ST. Each needs a count just before it. So `2 ST.` is two floors, and `BI-LEVEL` and
  `SPLIT LEVEL` are refused.
- **A count** is ONE to TEN, SINGLE, or any multiple of a quarter from 0.25 to 999, written like `2`,
  `1.75`, `1 3/4`, `1-3/4`, `1¾`, `3/4` or `¾`.

[NOTES.md](NOTES.md) has the finer rules for walls, lengths, labels and layers, with the few other words
that they use. Look there when a sketch is refused and you want to know why.

## Limits
- **A number measures one wall** unless it's marked `overall`. A `60` that's meant for a house and its
  garage together goes to one of them, with no warning.
- **A number that stands by itself near a wall is a length,** even if it was meant as a year or an
  area. Put those in a note.
- **Pluses that touch are joined,** so draw a shared wall once. `++` puts a thin section between two
  outlines, and can make their depths a conflict.
- **When the search for conflicts gives up, no area is given,** and no drawing. It stops after a few
  seconds' worth of tries, and shows the conflicts that it found. In a winding outline that's nearly
  all measured, even one wrong number can use it up. That's rare, but has happened with 27 walls.
- **Finer decimals have to be whole inches,** so `24.25` is read and `24.33` isn't. Parts of an inch,
  as in `294.3"` and `24'6.5"`, are refused.
- **Tenths that fit only before they're rounded are refused.** `10.3` and `10.3` make `20.6`, but 10'4"
  and 10'4" don't make 20'7". That's no conflict, and nothing says which wall should lose the inch.
  Move one of them to a note, or write them in feet and inches that fit.
- **Tenths are rounded before any sum or product,** so an area can differ a little from the product of
  the typed decimals. `40.3` by `30.2` is 1,216.72 square feet, and not 1,217.06. A deduced length can
  be a little off their sum or difference too.
- **Rounding can hide a small difference.** `10.2` and `10.2` agree with `20.3`, since both come to
  20'4".
- **A whole number one space before a fraction is part of the count.** `20 1/2 STORY` is 20.5 floors,
  with no warning, even if the 20 was meant for a wall.
- **One that's further from it is a length.** A `1` that's two spaces or a line away from `1/2 STORY`
  is taken for a wall's length, and leaves half a floor, with no warning.
- **Two counts that are joined some other way aren't noticed.** `ONE - TWO STORY` and `ONE / TWO STORY`
  get two floors, with no warning.
- **Inches after a decimal are another length.** `24.5' 6"` is two lengths, and in a corner they can go
  to two walls, with no warning. `24.5'- 6"` in a wall is two lengths too.
- **Only a word parts POOL from HOUSE.** An `&` or a count doesn't, so `POOL & 2 STORY HOUSE` is two
  floors of outbuilding, with no warning.
- **A row of letters such as `xxxx` is a word,** so a shared wall that's drawn that way can be lost,
  with no warning.
- **A layer with no known use is unlabeled,** as a `GAZEBO` is, or the top of
  `BONUS ROOM OVER GARAGE`. Those have their own total, and are in the footprint.

## How sure the answers are
The proofs start from the walls, labels and numbers as they were read, and stop before the report is
printed. They don't rule out a crash.

A *measurement* here is a length after it's taken to the nearest inch. So tenths that disagree as
typed, but agree once they're rounded, count as agreeing. A *layout* is any way to place the walls,
and a *figure* is a length, an area or a total. An area is what the surveyor's formula gives for a
section's walls. src/geometry.stet has the exact terms, and most of the claims are at the top of `make`
in src/survey.stet.

### What is proved
- A figure that's given is the same in every layout that has your measurements, leaving out those that
  are shown in a conflict. So no figure rests on one of those.
- The report has no figures at all only if the search for conflicts ran out of tries. Nothing proves
  that the tries are enough, and sometimes they aren't, as Limits says.
- Otherwise a figure is withheld only if two layouts with those measurements disagree on it, though
  they may be ones that couldn't be built.
- When every section has an area, so does the footprint, and in square inches it's their exact sum.
- A use's Ground is the exact sum of the sections whose ground layer has that use. Its All floors has
  each section's area times the floors that have that use there, and no others, so a layer that was
  read as a basement, an attic or a garage never adds to the house. Each total is given when all the
  sections in it have areas. The square feet that are printed are rounded.
- When every section has an area, the All floors totals together count each floor exactly once.
- When every Ground total is given, so is the footprint, and in square inches it's their exact sum.
- A section that's accepted has a ground layer of at least one floor that isn't an attic, and any
  basement is its lowest layer. Reading the layers from the label is only tested.
- A layer with a count of floors is never left out as a courtyard. Recognizing the count, and
  dividing the label into layers, are only tested.
- It never asks for a wall that follows from your measurements. Once each wall that it asks for has a
  number, it asks for no more, and every wall follows unless there's a conflict.
- In a sketch that's accepted, each length that was recognized becomes one measurement with that
  value. Recognizing it, and choosing its wall, are only tested.
- Rounding takes a length to the nearest inch, and doesn't change one that's in whole inches. Reading
  its digits and units is only tested.
- A sketch with no rounded length is never refused because of rounding.

### What is checked on every run
These checks are proved to pass nothing wrong. If one fails, the program stops with no report.
- If there are figures, some real building has all the measurements that aren't shown in a conflict.
  It has no wall under an inch, and no walls that touch or cross.
- No real building has all the measurements of a conflict, whether they don't add up or would make
  walls cross.
- If a conflict that's shown has a rounded length, then no building has its lengths as they were typed
  either, with walls placed to a fifth of an inch. If this check fails, the sketch is refused.

### What is only tested
Most of these are tested against made-up buildings whose true sizes are known. The helpers that make
those are in src/testing/, and `stet test --scripts` runs all the tests.
- The program reads the sketch's walls, each section's layers with their uses and floors, and which wall
  or whole side each number belongs to. That's tried on roomy sketches, and without layers on cramped
  ones, but on none from a real assessor. A misread sketch gives wrong areas that no proof would
  notice, so check the report's SECTIONS and WALLS against what you meant.
- A word for floors is counted or refused, and a length that's one space from a word is refused, as
  are feet and inches that lack a mark. Each of the words listed above is tried, in several layouts.
- Which box-drawing lines you use changes nothing, and a corner that's drawn with `-` or `|` is read
  as one with a plus. A length makes no wall between two corners, and a wall that's filled by its
  length or drawn in other marks is refused.
- A count that may belong to another use is refused. Each use is tried with each word that may part it
  from its count.
- A conflict with tenths in it is shown if it's wrong as typed too. But if anything else in the sketch
  is refused for rounding, no conflict is shown until that's mended.
- Each area is the true one, and stretching a sketch changes no length or area.
- Unless the search gives up, every set of measurements that can't all be right is shown in one block,
  and no conflict includes a measurement that has no part in it. That's compared with a search of every
  order that the walls could come in, for up to seven numbers.
- A withheld figure is rightly called a conflict or unknown, and a conflict's explanation is true.
- No wall that it asks for would follow from the others that it asks for.
- The figures are printed as they were worked out, and the exit code agrees with them.
- The drawing is to the scale that it states, with each length by its wall and each name in its
  section.
