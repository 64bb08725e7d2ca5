AREAS
          Ground sq ft  All floors sq ft
  house         913.61            913.61
  porch           0.00              0.00
  garage        598.00            598.00

SECTIONS
              Use     Floors  Ground sq ft  Ground sq in
  [1] HOUSE   house        1        913.61       131,560
  [2] GARAGE  garage       1        598.00        86,112
  Footprint                       1,511.61       217,672

DRAWING
  A column is 1' and a row is 2'. Lengths in parentheses are deduced.

         A------------- (36'8") --------------B-------- (24') --------C
         |                                    |                       |
         |                                    |                       |
         |                                    |                       |
         |                                    |                       |
         |                                    |                       |
  24'11" |             [1] HOUSE     (24'11") |       [2] GARAGE      |
         |                                    |                       |
         |                                    |                       |
         |                                    |                       |
         |                                    |                       |
         |                                    |                       |
         D------------- (36'8") --------------E--------- 24' ---------F

WALLS
  A-B   36'8"  top of [1] HOUSE                  deduced
  A-D  24'11"  left of [1] HOUSE                 typed at line 4, column 1
  B-C     24'  top of [2] GARAGE                 deduced
  B-E  24'11"  between [1] HOUSE and [2] GARAGE  deduced
  C-F  24'11"  right of [2] GARAGE               deduced
  D-E   36'8"  bottom of [1] HOUSE               deduced
  E-F     24'  bottom of [2] GARAGE              typed at line 7, column 32
  A-C   60'8"  overall                           typed at line 1, column 17
