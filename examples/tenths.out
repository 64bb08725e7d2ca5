AREAS
          Ground sq ft  All floors sq ft
  house       1,216.72          1,216.72
  porch           0.00              0.00
  garage          0.00              0.00

SECTIONS
             Use    Floors  Ground sq ft  Ground sq in
  [1] HOUSE  house       1      1,216.72       175,208
  Footprint                     1,216.72       175,208

DRAWING
  A column is 9" and a row is 1'6". Lengths in parentheses are deduced.

         A----------------------- 40'4" -----------------------B
         |                                                     |
         |                                                     |
         |                                                     |
         |                                                     |
         |                                                     |
         |                                                     |
         |                                                     |
         |                                                     |
         |                                                     |
   30'2" |                      [1] HOUSE                      | (30'2")
         |                                                     |
         |                                                     |
         |                                                     |
         |                                                     |
         |                                                     |
         |                                                     |
         |                                                     |
         |                                                     |
         |                                                     |
         C---------------------- (40'4") ----------------------D

WALLS
  A-B  40'4"  top of [1] HOUSE     typed at line 1, column 18
  A-C  30'2"  left of [1] HOUSE    typed at line 4, column 2
  B-D  30'2"  right of [1] HOUSE   deduced
  C-D  40'4"  bottom of [1] HOUSE  deduced
