AREAS
          Ground sq ft  All floors sq ft
  house       conflict          conflict
  porch       conflict          conflict
  garage        440.00            440.00

SECTIONS
              Use     Floors  Ground sq ft  Ground sq in
  [1] HOUSE   house        1      conflict      conflict
  [2] GARAGE  garage       1        440.00        63,360
  [3] PORCH   porch        1      conflict      conflict
  Footprint                       conflict      conflict

CONFLICT
  A-B = 30' leaves no room for F-G beside E-F = 32'.
  A-B  30'  line 1, column 13
  E-F  32'  line 5, column 8

DRAWING
  A column is 9" and a row is 1'6". Lengths in parentheses are deduced.
  Dotted walls are drawn at a guess, since they're unknown (?) or in conflict (!).

         A........... ! ............B
         |                          |
         |                          |
         |                          |
         |                          |
         |                          |
         |                          |
         |                          |
     24' |        [1] HOUSE         | (24')
         |                          |
         |                          |
         |                          |
         |                          |
         |                          |
         |                          |
         |                          |
         E.... ! .....F..... ! .....G
         |            |
      8' | [3] PORCH  | (8')
         |            |
         |            |
         J.... ! .....K

         C---------- 20' -----------D
         |                          |
         |                          |
         |                          |
         |                          |
         |                          |
         |                          |
     22' |        [2] GARAGE        | (22')
         |                          |
         |                          |
         |                          |
         |                          |
         |                          |
         |                          |
         |                          |
         H--------- (20') ----------I

WALLS
  A-B  conflict  top of [1] HOUSE                 typed at line 1, column 13
  A-E       24'  left of [1] HOUSE                typed at line 3, column 1
  B-G       24'  right of [1] HOUSE               deduced
  C-D       20'  top of [2] GARAGE                typed at line 1, column 36
  C-H       22'  left of [2] GARAGE               typed at line 3, column 28
  D-I       22'  right of [2] GARAGE              deduced
  E-F  conflict  between [1] HOUSE and [3] PORCH  typed at line 5, column 8
  E-J        8'  left of [3] PORCH                typed at line 7, column 2
  F-G  conflict  bottom of [1] HOUSE
  F-K        8'  right of [3] PORCH               deduced
  H-I       20'  bottom of [2] GARAGE             deduced
  J-K  conflict  bottom of [3] PORCH
