# floor-area

Reads a building's outline that isn't drawn to scale, deduces the lengths of its unlabeled walls, and
prints separate areas for the house, porch and garage. It also redraws the building to scale, shows
measurements that conflict, and lists the walls that still need measuring.

    stet build
    tmp/main examples/home.txt

With no file, it reads standard input. `--width COLUMNS` sets the drawing's width, which is 80 unless
you say. This is examples/home.txt:

```text
# 14 Alder Lane
            40
   +-------------------+
   |                   |    20'6"
   |       HOUSE       +------------+
30 |     2 FLOORS      |            |
   |                   |   GARAGE   | 22
   |   12              |            |
   +------+-------+----+------------+
          |       |
          | PORCH | 8
          |       |
          +-------+
             16
```

And this is how its report begins:

```text
AREAS
          Ground sq ft  All floors sq ft
  house       1,200.00          2,400.00
  porch         128.00            128.00
  garage        451.00            451.00

SECTIONS
              Use     Floors  Ground sq ft  Ground sq in
  [1] HOUSE   house        2      1,200.00       172,800
  [2] GARAGE  garage       1        451.00        64,944
  [3] PORCH   porch        1        128.00        18,432
  Footprint                       1,779.00       256,176

DRAWING
  A column is 1' and a row is 2'. Lengths in parentheses are deduced.

         A----------------- 40' -----------------B
         |                                       |
         |                                       | (8')
         |                                       |
         |                                       C------ 20'6" -------D
         |                                       |                    |
         |                                       |                    |
     30' |               [1] HOUSE               |                    |
         |                                       |                    |
         |                                 (22') |     [2] GARAGE     | 22'
         |                                       |                    |
         |                                       |                    |
         |                                       |                    |
         |                                       |                    |
         |                                       |                    |
         E--- 12' ---F---- (16') ----G-- (12') --H----- (20'6") ------I
                     |               |
                (8') |   [3] PORCH   | 8'
                     |               |
                     J----- 16' -----K

WALLS
  A-B    40'  top of [1] HOUSE                  typed at line 2, column 13
  A-E    30'  left of [1] HOUSE                 typed at line 6, column 1
  B-C     8'  right of [1] HOUSE                deduced
  ...
```

The report for examples/conflict.txt gives the garage's area but not the house's, and says why:

```text
CONFLICT
  These have to be equal, but G-H = 40' and A-B + C-D = 39'.
  A-B  24'  line 1, column 8
  C-D  15'  line 4, column 18
  G-H  40'  line 11, column 13

STILL TO MEASURE
  Any other unknown wall will follow from these.
  B-C  right of [1] HOUSE  starts at line 2, column 13
```

| Exit code | Meaning |
|-|-|
| 0 | Every section has a use and an area, and nothing conflicts. |
| 1 | The report shows a conflict, or a missing label or area. |
| 2 | The sketch or the command line can't be read. The message says where. |
| 3 | The report couldn't be written. |

## Drawing a sketch
- **Walls** are `-` and `|`, with `+` at the corners. Box-drawing characters work too. A wall runs
  from one `+` to the next, and every outline has to close. Buildings may stand apart.
- **Lengths** look like `24`, `24.5`, `24'6"`, `24 ft 6 in` or `294"`, and have to be whole inches.
  Type one on either side of its wall, or in a gap in the wall, as in `+-- 24 --+`. It goes to the
  nearest wall, and the report's WALLS list says which that was.
- **A whole side** that other walls divide is measured by `40 overall`. That runs both ways along the
  face that it's typed on, until the side turns or a wall blocks it.
- **Labels** go inside. Each needs `HOUSE` (or `LIVING`, `HOME` or `DWELLING`), `PORCH` or `GARAGE` in
  it, and may say `2 FLOORS` or `TWO-STORY`. Label enclosed open ground `COURTYARD`.
- **Notes** begin with `#`, and run to the end of the line.

NOTES.md has the finer rules.

## How sure the answers are
**Proved**
- When every section has an area, so does the footprint, and in square inches it's their exact sum.
  The square feet that are printed beside them are rounded.
- A deduced length is the same in every layout that has the measurements that were trusted. Finding
  the walls and numbers that this works from, and printing it, are only tested.

**Checked on every run**
- The layout that the figures come from has every trusted measurement, and no wall under an inch.
- A set of lengths that's said not to close is added up again, by a check that's proved to pass only
  if no layout could have them.

**Only tested,** mostly against made-up buildings whose true sizes are known
- Reading the sketch, and deciding which wall each number belongs to.
- Each area is the true one, and is given exactly when the measurements fix it.
- Stretching a sketch changes no length or area.
- Every conflicting measurement is shown and no area rests on one, including where walls would cross.
- The walls that it asks for are enough, and each is needed.
- The drawing, and the rest of the report.
