AREAS
               Ground sq ft  All floors sq ft
  house                0.00            440.00
  porch              264.00            264.00
  garage             440.00            440.00
  outbuilding        528.00          1,056.00

SECTIONS
                          Use                  Floors  Ground sq ft  Ground sq in
  [1] LIVING-OVER-GARAGE  house over garage  1 over 1        440.00        63,360
  [2] BARN & SHED         outbuilding               2        528.00        76,032
  [3] PORCH NON-LIVING    porch                     1        264.00        38,016
  Footprint                                                1,232.00       177,408

DRAWING
  A column is 1' and a row is 2'. Lengths in parentheses are deduced.

         A------- 20' -------B--------- 24' ---------C--- 12' ---D
         |                   |                       |           |
         |                   |                       |           |
         |                   |                       |           |
         |                   |                       |           |
     22' |        [1]  (22') |    [2] BARN & SHED    |    [3]    | (22')
         |                   |                       |           |
         |                   |                       |           |
         |                   |                       |           |
         |                   |                       |           |
         |                   |                       |           |
         E------ (20') ------F-------- (24') --------G-- (12') --H

WALLS
  A-B  20'  top of [1] LIVING-OVER-GARAGE                       typed at line 1, column 14
  A-E  22'  left of [1] LIVING-OVER-GARAGE                      typed at line 4, column 1
  B-C  24'  top of [2] BARN & SHED                              typed at line 1, column 34
  B-F  22'  between [1] LIVING-OVER-GARAGE and [2] BARN & SHED  deduced
  C-D  12'  top of [3] PORCH NON-LIVING                         typed at line 1, column 54
  C-G  22'  between [2] BARN & SHED and [3] PORCH NON-LIVING    deduced
  D-H  22'  right of [3] PORCH NON-LIVING                       deduced
  E-F  20'  bottom of [1] LIVING-OVER-GARAGE                    deduced
  F-G  24'  bottom of [2] BARN & SHED                           deduced
  G-H  12'  bottom of [3] PORCH NON-LIVING                      deduced
