AREAS
           Ground sq ft  All floors sq ft
  house        1,199.42          1,897.73
  porch            0.00              0.00
  garage           0.00              0.00
  deck             0.00            248.33
  patio          248.33            248.33
  carport        491.67            491.67
  attic            0.00            796.91

SECTIONS
                                            Use                    Floors  Ground sq ft  Ground sq in
  [1] ATTIC OVER 1¾ STORY OVER CRAWL SPACE  attic over house  1 over 1.75        796.91       114,755
  [2] HOUSE                                 house                    1.25        402.51        57,961
  [3] 2 CAR CARPORT                         carport                     1        491.67        70,800
  [4] DECK OVER PATIO                       deck over patio      1 over 1        248.33        35,760
  Footprint                                                                    1,939.42       279,276

DRAWING
  A column is 1' and a row is 2'. Lengths in parentheses are deduced.

         A-------- 24'7" ---------B-- 12'5" --C
         |                        |           |
         |                        |           |
         |                        |           |
         |                        |           |
         |                        |           |
         |                        |           |
         |                        |           |
   32'5" |          [1]   (32'5") | [2] HOUSE | (32'5")
         |                        |           |
         |                        |           |
         |                        |           |
         |                        |           |
         |                        |           |
         |                        |           |
         |                        |           |
         D------- (24'7") --------E- (12'5") -F
         |                        |           |
         |                        |           |
         |                        |           |
         |                        |           |
     20' |   [3] 2 CAR CARPORT    |    [4]    | (20')
         |                        |           |
         |                        |           |
         |                        |           |
         |                        |           |
         G------- (24'7") --------H- (12'5") -I

WALLS
  A-B  24'7"  top of [1] ATTIC OVER 1¾ STORY OVER CRAWL SPACE                         typed at line 1, column 16
  A-D  32'5"  left of [1] ATTIC OVER 1¾ STORY OVER CRAWL SPACE                        typed at line 5, column 1
  B-C  12'5"  top of [2] HOUSE                                                        typed at line 1, column 36
  B-E  32'5"  between [1] ATTIC OVER 1¾ STORY OVER CRAWL SPACE and [2] HOUSE          deduced
  C-F  32'5"  right of [2] HOUSE                                                      deduced
  D-E  24'7"  between [1] ATTIC OVER 1¾ STORY OVER CRAWL SPACE and [3] 2 CAR CARPORT  deduced
  D-G    20'  left of [3] 2 CAR CARPORT                                               typed at line 10, column 5
  E-F  12'5"  between [2] HOUSE and [4] DECK OVER PATIO                               deduced
  E-H    20'  between [3] 2 CAR CARPORT and [4] DECK OVER PATIO                       deduced
  F-I    20'  right of [4] DECK OVER PATIO                                            deduced
  G-H  24'7"  bottom of [3] 2 CAR CARPORT                                             deduced
  H-I  12'5"  bottom of [4] DECK OVER PATIO                                           deduced
