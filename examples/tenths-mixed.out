AREAS
            Ground sq ft  All floors sq ft
  house         1,034.40          1,551.60
  porch           136.00            136.00
  garage          450.87            450.87
  basement          0.00          1,034.40

SECTIONS
                             Use                      Floors  Ground sq ft  Ground sq in
  [1] 1 1/2 STORY OVER BSMT  house over basement  1.5 over 1      1,034.40       148,954
  [2] 2 CAR GARAGE           garage                        1        450.87        64,925
  [3] PORCH                  porch                         1        136.00        19,584
  Footprint                                                       1,621.27       233,463

DRAWING
  A column is 1' and a row is 2'. Lengths in parentheses are deduced.

         A-------------- 36'10" --------------B------ 20'5" ------C
         |                                    |                   |
         |                                    |                   |
         |                                    |                   |
         |                                    |                   |
         |                            (22'1") |  [2] 2 CAR GARAGE | 22'1"
         |                                    |                   |
   28'1" |     [1] 1 1/2 STORY OVER BSMT      |                   |
         |                                    |                   |
         |                                    |                   |
         |                                    |                   |
         |                                    D----- (20'5") -----E
         |                                    | (6')
         |                                    |
         F---- (16') ----G----- (20'10") -----H
         |               |
    8'6" |   [3] PORCH   | (8'6")
         |               |
         I----- 16' -----J

WALLS
  A-B  36'10"  top of [1] 1 1/2 STORY OVER BSMT                        typed at line 2, column 15
  A-F   28'1"  left of [1] 1 1/2 STORY OVER BSMT                       typed at line 5, column 1
  B-C   20'5"  top of [2] 2 CAR GARAGE                                 typed at line 1, column 37
  B-D   22'1"  between [1] 1 1/2 STORY OVER BSMT and [2] 2 CAR GARAGE  deduced
  C-E   22'1"  right of [2] 2 CAR GARAGE                               typed at line 5, column 51
  D-E   20'5"  bottom of [2] 2 CAR GARAGE                              deduced
  D-H      6'  right of [1] 1 1/2 STORY OVER BSMT                      deduced
  F-G     16'  between [1] 1 1/2 STORY OVER BSMT and [3] PORCH         deduced
  F-I    8'6"  left of [3] PORCH                                       typed at line 12, column 1
  G-H  20'10"  bottom of [1] 1 1/2 STORY OVER BSMT                     deduced
  G-J    8'6"  right of [3] PORCH                                      deduced
  I-J     16'  bottom of [3] PORCH                                     typed at line 15, column 11
