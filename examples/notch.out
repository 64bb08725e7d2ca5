AREAS
          Ground sq ft  All floors sq ft
  house         844.00            844.00
  porch           0.00              0.00
  garage          0.00              0.00

SECTIONS
             Use    Floors  Ground sq ft  Ground sq in
  [1] HOUSE  house       1        844.00       121,536
  Footprint                       844.00       121,536

DRAWING
  A column is 9" and a row is 1'6". Lengths in parentheses are deduced.

         A--- 10' ----B
         |            |               C---- 10' ----D
         |            | 8'            |             |
         |            |            6' |             |
         |            |               |             |
         |            E----- 12' -----F             |
         |                                          |
         |                                          |
         |                                          |
         |                                          |
     30' |                                          | (28')
         |                                          |
         |                [1] HOUSE                 |
         |                                          |
         |                                          |
         |                                          |
         |                                          |
         |                                          |
         |                                          |
         |                                          |
         G----------------- (32') ------------------H

WALLS
  A-B  10'  top of [1] HOUSE     typed at line 1, column 7
  A-G  30'  left of [1] HOUSE    typed at line 5, column 1
  B-E   8'  right of [1] HOUSE   typed at line 4, column 9
  C-D  10'  top of [1] HOUSE     typed at line 1, column 19
  C-F   6'  left of [1] HOUSE    typed at line 4, column 18
  D-H  28'  right of [1] HOUSE   deduced
  E-F  12'  top of [1] HOUSE     typed at line 2, column 13
  G-H  32'  bottom of [1] HOUSE  deduced
