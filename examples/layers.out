AREAS
            Ground sq ft  All floors sq ft
  house         1,008.00          1,776.00
  porch             0.00              0.00
  garage          528.00            528.00
  deck            192.00            192.00
  basement          0.00          1,008.00

SECTIONS
                                   Use                      Floors  Ground sq ft  Ground sq in
  [1] 1 1/2 STORY OVER BASEMENT    house over basement  1.5 over 1      1,008.00       145,152
  [2] 1/2 STORY OVER 2 CAR GARAGE  house over garage    0.5 over 1        528.00        76,032
  [3] DECK                         deck                          1        192.00        27,648
  Footprint                                                             1,728.00       248,832

DRAWING
  A column is 1' and a row is 2'. Lengths in parentheses are deduced.

         A--------------- 36' ---------------B--------- 24' ---------C
         |                                   |                       |
         |                                   |                       |
         |                                   |                       |
         |                                   |                       |
         |                             (22') |          [2]          | 22'
         |                                   |                       |
     28' |   [1] 1 1/2 STORY OVER BASEMENT   |                       |
         |                                   |                       |
         |                                   |                       |
         |                                   |                       |
         |                                   D-------- (24') --------E
         |                                   | (6')
         |                                   |
         F---- (16') ----G------ (20') ------H
         |               |
         |               |
     12' |    [3] DECK   | (12')
         |               |
         |               |
         I----- 16' -----J

WALLS
  A-B  36'  top of [1] 1 1/2 STORY OVER BASEMENT                                       typed at line 1, column 13
  A-F  28'  left of [1] 1 1/2 STORY OVER BASEMENT                                      typed at line 5, column 1
  B-C  24'  top of [2] 1/2 STORY OVER 2 CAR GARAGE                                     typed at line 1, column 33
  B-D  22'  between [1] 1 1/2 STORY OVER BASEMENT and [2] 1/2 STORY OVER 2 CAR GARAGE  deduced
  C-E  22'  right of [2] 1/2 STORY OVER 2 CAR GARAGE                                   typed at line 5, column 45
  D-E  24'  bottom of [2] 1/2 STORY OVER 2 CAR GARAGE                                  deduced
  D-H   6'  right of [1] 1 1/2 STORY OVER BASEMENT                                     deduced
  F-G  16'  between [1] 1 1/2 STORY OVER BASEMENT and [3] DECK                         deduced
  F-I  12'  left of [3] DECK                                                           typed at line 12, column 1
  G-H  20'  bottom of [1] 1 1/2 STORY OVER BASEMENT                                    deduced
  G-J  12'  right of [3] DECK                                                          deduced
  I-J  16'  bottom of [3] DECK                                                         typed at line 15, column 8
