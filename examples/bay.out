AREAS
          Ground sq ft  All floors sq ft
  house         630.00          1,260.00
  porch           0.00              0.00
  garage          0.00              0.00

SECTIONS
             Use    Floors  Ground sq ft  Ground sq in
  [1]        house       2        630.00        90,720
  Footprint                       630.00        90,720

STILL TO MEASURE
  No area depends on these, but the drawing does.
  C-D  bottom of [1]  starts at line 5, column 9

DRAWING
  A column is 6" and a row is 1'. Lengths in parentheses are deduced.
  Dotted walls are drawn at a guess, since they're unknown (?) or in conflict (!).

         A--------------------------- 30' ---------------------------B
         |                                                           |
         |                                                           |
         |                                                           |
         |                                                           |
         |                                                           |
         |                                                           |
         |                                                           |
         |                                                           |
         |                                                           |
     20' |                                                           | (20')
         |                            [1]                            |
         |                                                           |
         |                                                           |
         |                                                           |
         |                                                           |
         |                                                           |
         |                                                           |
         |                                                           |
         |                                                           |
         C........ ? ........D                   E........ ? ........F
                          3' |                   | 3'
                             |                   |
                             G------- 10' -------H

WALLS
  A-B      30'  top of [1]     typed at line 1, column 21
  A-C      20'  left of [1]    typed at line 3, column 6
  B-F      20'  right of [1]   deduced
  C-D  unknown  bottom of [1]
  D-G       3'  left of [1]    typed at line 7, column 14
  E-F  unknown  bottom of [1]
  E-H       3'  right of [1]   typed at line 7, column 29
  G-H      10'  bottom of [1]  typed at line 9, column 21
