AREAS
          Ground sq ft  All floors sq ft
  house       1,200.00          2,400.00
  porch         128.00            128.00
  garage        451.00            451.00

SECTIONS
              Use     Floors  Ground sq ft  Ground sq in
  [1] HOUSE   house        2      1,200.00       172,800
  [2] GARAGE  garage       1        451.00        64,944
  [3] PORCH   porch        1        128.00        18,432
  Footprint                       1,779.00       256,176

DRAWING
  A column is 1' and a row is 2'. Lengths in parentheses are deduced.

         A----------------- 40' -----------------B
         |                                       |
         |                                       | (8')
         |                                       |
         |                                       C------ 20'6" -------D
         |                                       |                    |
         |                                       |                    |
     30' |               [1] HOUSE               |                    |
         |                                       |                    |
         |                                 (22') |     [2] GARAGE     | 22'
         |                                       |                    |
         |                                       |                    |
         |                                       |                    |
         |                                       |                    |
         |                                       |                    |
         E--- 12' ---F---- (16') ----G-- (12') --H----- (20'6") ------I
                     |               |
                (8') |   [3] PORCH   | 8'
                     |               |
                     J----- 16' -----K

WALLS
  A-B    40'  top of [1] HOUSE                  typed at line 2, column 13
  A-E    30'  left of [1] HOUSE                 typed at line 6, column 1
  B-C     8'  right of [1] HOUSE                deduced
  C-D  20'6"  top of [2] GARAGE                 typed at line 4, column 29
  C-H    22'  between [1] HOUSE and [2] GARAGE  deduced
  D-I    22'  right of [2] GARAGE               typed at line 7, column 39
  E-F    12'  bottom of [1] HOUSE               typed at line 8, column 8
  F-G    16'  between [1] HOUSE and [3] PORCH   deduced
  F-J     8'  left of [3] PORCH                 deduced
  G-H    12'  bottom of [1] HOUSE               deduced
  G-K     8'  right of [3] PORCH                typed at line 11, column 21
  H-I  20'6"  bottom of [2] GARAGE              deduced
  J-K    16'  bottom of [3] PORCH               typed at line 14, column 14
