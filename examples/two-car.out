AREAS
          Ground sq ft  All floors sq ft
  house           0.00              0.00
  porch         196.00            196.00
  garage        539.00            539.00

SECTIONS
                          Use     Floors  Ground sq ft  Ground sq in
  [1] 2 CAR GARAGE        garage       1        539.00        77,616
  [2] THREE SEASON PORCH  porch        1        196.00        28,224
  Footprint                                     735.00       105,840

DRAWING
  A column is 6" and a row is 1'. Lengths in parentheses are deduced.

         A-------------------- 24'6" ---------------------B
         |                                                |
         |                                                |
         |                                                |
         |                                                |
         |                                                |
         |                                                |
         |                                                |
         |                                                |
         |                                                |
         |                                                |
     22' |                [1] 2 CAR GARAGE                | (22')
         |                                                |
         |                                                |
         |                                                |
         |                                                |
         |                                                |
         |                                                |
         |                                                |
         |                                                |
         |                                                |
         |                                                |
         C------------------- (24'6") --------------------D
         |                                                |
         |                                                |
         |                                                |
    (8') |             [2] THREE SEASON PORCH             | 8'
         |                                                |
         |                                                |
         |                                                |
         E------------------- (24'6") --------------------F

WALLS
  A-B  24'6"  top of [1] 2 CAR GARAGE                              typed at line 1, column 11
  A-C    22'  left of [1] 2 CAR GARAGE                             typed at line 4, column 1
  B-D    22'  right of [1] 2 CAR GARAGE                            deduced
  C-D  24'6"  between [1] 2 CAR GARAGE and [2] THREE SEASON PORCH  deduced
  C-E     8'  left of [2] THREE SEASON PORCH                       deduced
  D-F     8'  right of [2] THREE SEASON PORCH                      typed at line 9, column 21
  E-F  24'6"  bottom of [2] THREE SEASON PORCH                     deduced
