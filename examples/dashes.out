AREAS
          Ground sq ft  All floors sq ft
  house         735.00            735.00
  porch           0.00              0.00
  garage        615.00          1,230.00

SECTIONS
                    Use     Floors  Ground sq ft  Ground sq in
  [1] HOUSE         house        1        735.00       105,840
  [2] FRAME GARAGE  garage       2        615.00        88,560
  Footprint                             1,350.00       194,400

DRAWING
  A column is 9" and a row is 1'6". Lengths in parentheses are deduced.

         A------------ 24'6" -------------B--------- 20'6" ----------C
         |                                |                          |
         |                                |                          |
         |                                |                          |
         |                                |                          |
         |                                |                          |
         |                                |                          |
         |                                |                          |
         |                                |                          |
         |                                |                          |
     30' |           [1] HOUSE      (30') |     [2] FRAME GARAGE     | (30')
         |                                |                          |
         |                                |                          |
         |                                |                          |
         |                                |                          |
         |                                |                          |
         |                                |                          |
         |                                |                          |
         |                                |                          |
         |                                |                          |
         D----------- (24'6") ------------E-------- (20'6") ---------F

WALLS
  A-B  24'6"  top of [1] HOUSE                        typed at line 2, column 11
  A-D    30'  left of [1] HOUSE                       typed at line 4, column 1
  B-C  20'6"  top of [2] FRAME GARAGE                 typed at line 1, column 36
  B-E    30'  between [1] HOUSE and [2] FRAME GARAGE  deduced
  C-F    30'  right of [2] FRAME GARAGE               deduced
  D-E  24'6"  bottom of [1] HOUSE                     deduced
  E-F  20'6"  bottom of [2] FRAME GARAGE              deduced
