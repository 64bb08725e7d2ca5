AREAS
          Ground sq ft  All floors sq ft
  house       conflict          conflict
  porch           0.00              0.00
  garage        240.00            240.00

SECTIONS
              Use     Floors  Ground sq ft  Ground sq in
  [1] HOUSE   house        1      conflict      conflict
  [2] GARAGE  garage       1        240.00        34,560
  Footprint                       conflict      conflict

CONFLICT
  These have to be equal, but G-H = 40' and A-B + C-D = 39'.
  A-B  24'  line 1, column 8
  C-D  15'  line 4, column 18
  G-H  40'  line 11, column 13

STILL TO MEASURE
  Any other unknown wall will follow from these.
  B-C  right of [1] HOUSE  starts at line 2, column 13

DRAWING
  A column is 9" and a row is 1'6". Lengths in parentheses are deduced.
  Dotted walls are drawn at a guess, since they're unknown (?) or in conflict (!).

         A.... ! .....B
         |            : ?
         |            :
         |            C..... ! .....D
         |                          :
         |                          : ?
         |                          :
         |                          E----- 12' -----F
         |                          |               |
         |                          |               |
     30' |                          |               |
         |        [1] HOUSE         |               |
         |                          |               |
         |                    (20') |   [2] GARAGE  | 20'
         |                          |               |
         |                          |               |
         |                          |               |
         |                          |               |
         |                          |               |
         |                          |               |
         G........... ! ............H---- (12') ----I

WALLS
  A-B  conflict  top of [1] HOUSE                  typed at line 1, column 8
  A-G       30'  left of [1] HOUSE                 typed at line 6, column 1
  B-C   unknown  right of [1] HOUSE
  C-D  conflict  top of [1] HOUSE                  typed at line 4, column 18
  D-E   unknown  right of [1] HOUSE
  E-F       12'  top of [2] GARAGE                 typed at line 6, column 28
  E-H       20'  between [1] HOUSE and [2] GARAGE  deduced
  F-I       20'  right of [2] GARAGE               typed at line 8, column 36
  G-H  conflict  bottom of [1] HOUSE               typed at line 11, column 13
  H-I       12'  bottom of [2] GARAGE              deduced
