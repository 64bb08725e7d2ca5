AREAS
          Ground sq ft  All floors sq ft
  house       1,200.00          2,400.00
  porch         300.00            600.00
  garage        600.00          1,200.00

SECTIONS
              Use     Floors  Ground sq ft  Ground sq in
  [1] HOUSE   house        2      1,200.00       172,800
  [2] GARAGE  garage       2        600.00        86,400
  [3] PORCH   porch        2        300.00        43,200
  Footprint                       2,100.00       302,400

DRAWING
  A column is 1'6" and a row is 3'. Lengths in parentheses are deduced.

                                                   10'
         A---------- 40' -----------B--- 20' ----C------D
         |                          |            |      |
         |                          |            |      |
         |                          |            |      |
         |                          |            |      |
     30' |        [1] HOUSE   (30') | [2] GARAGE | [3]  | (30')
         |                          |            |      |
         |                          |            |      |
         |                          |            |      |
         |                          |            |      |
         E--------- (40') ----------F-- (20') ---G------H
                                                  (10')

WALLS
  A-B  40'  top of [1] HOUSE                  typed at line 1, column 11
  A-E  30'  left of [1] HOUSE                 typed at line 4, column 1
  B-C  20'  top of [2] GARAGE                 typed at line 1, column 28
  B-F  30'  between [1] HOUSE and [2] GARAGE  deduced
  C-D  10'  top of [3] PORCH                  typed at line 1, column 42
  C-G  30'  between [2] GARAGE and [3] PORCH  deduced
  D-H  30'  right of [3] PORCH                deduced
  E-F  40'  bottom of [1] HOUSE               deduced
  F-G  20'  bottom of [2] GARAGE              deduced
  G-H  10'  bottom of [3] PORCH               deduced
