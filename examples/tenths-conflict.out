AREAS
          Ground sq ft  All floors sq ft
  house       conflict          conflict
  porch           0.00              0.00
  garage          0.00              0.00

SECTIONS
             Use    Floors  Ground sq ft  Ground sq in
  [1] HOUSE  house       1      conflict      conflict
  Footprint                     conflict      conflict

CONFLICT
  These have to be equal, but C-D = 43'4" and A-B = 40'4".
  A-B  40'4"  line 1, column 18
  C-D  43'4"  line 7, column 18

DRAWING
  A column is 6" and a row is 1'. Lengths in parentheses are deduced.
  Dotted walls are drawn at a guess, since they're unknown (?) or in conflict (!).

         A........ ! ........B
         |                   |
         |                   |
         |                   |
         |                   |
         |                   |
         |                   |
         |                   |
         |                   |
         |                   |
         |                   |
         |                   |
         |                   |
         |                   |
         |                   |
     30' |     [1] HOUSE     | (30')
         |                   |
         |                   |
         |                   |
         |                   |
         |                   |
         |                   |
         |                   |
         |                   |
         |                   |
         |                   |
         |                   |
         |                   |
         |                   |
         |                   |
         C........ ! ........D

WALLS
  A-B  conflict  top of [1] HOUSE     typed at line 1, column 18
  A-C       30'  left of [1] HOUSE    typed at line 4, column 4
  B-D       30'  right of [1] HOUSE   deduced
  C-D  conflict  bottom of [1] HOUSE  typed at line 7, column 18
