AREAS
          Ground sq ft  All floors sq ft
  house       1,200.00          2,400.00
  porch         320.00            320.00
  garage        600.00            600.00

SECTIONS
              Use     Floors  Ground sq ft  Ground sq in
  [1]         house        2      1,200.00       172,800
  [2] GARAGE  garage       1        600.00        86,400
  [3] PORCH   porch        1        320.00        46,080
  Footprint                       2,120.00       305,280

DRAWING
  A column is 1' and a row is 2'. Lengths in parentheses are deduced.

         A----------------- 40' -----------------B------- 20' -------C
         |                                       |                   |
         |                                       |                   |
         |                                       |                   |
         |                                       |                   |
         |                                       |                   |
         |                                       |                   |
     30' |                  [1]            (30') |     [2] GARAGE    | (30')
         |                                       |                   |
         |                                       |                   |
         |                                       |                   |
         |                                       |                   |
         |                                       |                   |
         |                                       |                   |
         |                                       |                   |
         D---------------- (40') ----------------E------ (20') ------F
         |                                       |
      8' |               [3] PORCH               | (8')
         |                                       |
         G---------------- (40') ----------------H

WALLS
  A-B  40'  top of [1]                  typed at line 1, column 13
  A-D  30'  left of [1]                 typed at line 4, column 2
  B-C  20'  top of [2] GARAGE           typed at line 1, column 29
  B-E  30'  between [1] and [2] GARAGE  deduced
  C-F  30'  right of [2] GARAGE         deduced
  D-E  40'  between [1] and [3] PORCH   deduced
  D-G   8'  left of [3] PORCH           typed at line 8, column 3
  E-F  20'  bottom of [2] GARAGE        deduced
  E-H   8'  right of [3] PORCH          deduced
  G-H  40'  bottom of [3] PORCH         deduced
