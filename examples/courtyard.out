AREAS
               Ground sq ft  All floors sq ft
  house              856.00            856.00
  porch                0.00              0.00
  garage               0.00              0.00
  outbuilding        280.00            280.00

SECTIONS
             Use          Floors  Ground sq ft  Ground sq in
  [1] HOUSE  house             1        856.00       123,264
  [2] SHED   outbuilding       1        280.00        40,320
  Footprint                           1,136.00       163,584

DRAWING
  A column is 1'6" and a row is 3'. Lengths in parentheses are deduced.

         A------------- 48' -------------B
         |                               |
   (12') |                               |
         |                               |
         C- 14' --D---- 20' ----E        |
         |        |             |  [1]   | 32'
         |        |             |        |
     20' |[2] SHED| (20') (20') |        |
         |        |             |        |
         |        |             |        |
         |        |             |        |
         F--------G--- (20') ---H--------I
           (14')                  (14')

WALLS
  A-B  48'  top of [1] HOUSE                typed at line 2, column 22
  A-C  12'  left of [1] HOUSE               deduced
  B-I  32'  right of [1] HOUSE              typed at line 7, column 43
  C-D  14'  between [1] HOUSE and [2] SHED  typed at line 5, column 7
  C-F  20'  left of [2] SHED                typed at line 7, column 1
  D-E  20'  bottom of [1] HOUSE             typed at line 5, column 19
  D-G  20'  right of [2] SHED               deduced
  E-H  20'  left of [1] HOUSE               deduced
  F-G  14'  bottom of [2] SHED              deduced
  G-H  20'  outdoors                        deduced
  H-I  14'  bottom of [1] HOUSE             deduced
