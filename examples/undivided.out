AREAS
            Ground sq ft  All floors sq ft
  house          unknown          1,440.00
  porch             0.00              0.00
  garage         unknown           unknown
  basement          0.00           unknown

SECTIONS
                          Use                    Floors  Ground sq ft  Ground sq in
  [1] HOUSE OVER CELLAR   house over basement  1 over 1       unknown       unknown
  [2] LIVING OVER GARAGE  house over garage    1 over 1       unknown       unknown
  Footprint                                                  1,440.00       207,360

STILL TO MEASURE
  Any other unknown wall will follow from these.
  A-B  top of [1] HOUSE OVER CELLAR  starts at line 2, column 4

DRAWING
  A column is 1' and a row is 2'. Lengths in parentheses are deduced.
  Dotted walls are drawn at a guess, since they're unknown (?) or in conflict (!).

         A............. ? .............B............. ? .............C
         |                             |                             |
         |                             |                             |
         |                             |                             |
         |                             |                             |
         |                             |                             |
     24' |    [1] HOUSE OVER CELLAR    |    [2] LIVING OVER GARAGE   | (24')
         |                             |                             |
         |                             |                             |
         |                             |                             |
         |                             |                             |
         |                             |                             |
         D............. ? .............E............. ? .............F

WALLS
  A-B  unknown  top of [1] HOUSE OVER CELLAR
  A-D      24'  left of [1] HOUSE OVER CELLAR                             typed at line 4, column 1
  B-C  unknown  top of [2] LIVING OVER GARAGE
  B-E      24'  between [1] HOUSE OVER CELLAR and [2] LIVING OVER GARAGE  deduced
  C-F      24'  right of [2] LIVING OVER GARAGE                           deduced
  D-E  unknown  bottom of [1] HOUSE OVER CELLAR
  E-F  unknown  bottom of [2] LIVING OVER GARAGE
  A-C      60'  overall                                                   typed at line 1, column 16
