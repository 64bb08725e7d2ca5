AREAS
               Ground sq ft  All floors sq ft
  house            1,200.00          1,200.00
  porch                0.00              0.00
  garage               0.00              0.00
  outbuilding        120.00            120.00

SECTIONS
                        Use          Floors  Ground sq ft  Ground sq in
  [1] TWO FAMILY HOUSE  house             1      1,200.00       172,800
  [2] POOL HOUSE        outbuilding       1        120.00        17,280
  Footprint                                      1,320.00       190,080

DRAWING
  A column is 9" and a row is 1'6". Lengths in parentheses are deduced.

         A----------------------- 40' ------------------------B
         |                                                    |
         |                                                    |
         |                                                    |
         |                                                    |
         |                                                    |
         |                                                    |
         |                                                    |
         |                                                    |
         |                                                    |
     30' |                [1] TWO FAMILY HOUSE                | (30')
         |                                                    |
         |                                                    |
         |                                                    |
         |                                                    |
         |                                                    |
         |                                                    |
         |                                                    |
         |                                                    |
         |                                                    |
         G---------------------- (40') -----------------------H

         C----- 12' -----D
         |               |
         |               |
   (10') | [2] POOL HOUSE| 10'
         |               |
         |               |
         |               |
         E---- (12') ----F

WALLS
  A-B  40'  top of [1] TWO FAMILY HOUSE     typed at line 1, column 11
  A-G  30'  left of [1] TWO FAMILY HOUSE    typed at line 4, column 1
  B-H  30'  right of [1] TWO FAMILY HOUSE   deduced
  C-D  12'  top of [2] POOL HOUSE           typed at line 1, column 34
  C-E  10'  left of [2] POOL HOUSE          deduced
  D-F  10'  right of [2] POOL HOUSE         typed at line 4, column 43
  E-F  12'  bottom of [2] POOL HOUSE        deduced
  G-H  40'  bottom of [1] TWO FAMILY HOUSE  deduced
