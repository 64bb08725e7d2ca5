AREAS
               Ground sq ft  All floors sq ft
  house                0.00              0.00
  porch                0.00              0.00
  garage               0.00              0.00
  outbuilding        128.98            128.98

SECTIONS
             Use          Floors  Ground sq ft  Ground sq in
  [1] SHED   outbuilding       1        128.98        18,573
  Footprint                             128.98        18,573

DRAWING
  A column is 3" and a row is 6". Lengths in parentheses are deduced.

         A--------------------- 12'7" ---------------------B
         |                                                 |
         |                                                 |
         |                                                 |
         |                                                 |
         |                                                 |
         |                                                 |
         |                                                 |
         |                                                 |
         |                                                 |
   10'3" |                     [1] SHED                    | (10'3")
         |                                                 |
         |                                                 |
         |                                                 |
         |                                                 |
         |                                                 |
         |                                                 |
         |                                                 |
         |                                                 |
         |                                                 |
         |                                                 |
         C-------------------- (12'7") --------------------D

WALLS
  A-B  12'7"  top of [1] SHED     typed at line 1, column 18
  A-C  10'3"  left of [1] SHED    typed at line 4, column 1
  B-D  10'3"  right of [1] SHED   deduced
  C-D  12'7"  bottom of [1] SHED  deduced
