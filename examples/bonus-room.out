AREAS
               Ground sq ft  All floors sq ft
  house                0.00              0.00
  porch                0.00              0.00
  garage             480.00            480.00
  outbuilding        240.00            240.00
  unlabeled          200.00            680.00

SECTIONS
                              Use                      Floors  Ground sq ft  Ground sq in
  [1] BONUS ROOM OVER GARAGE  unlabeled over garage  1 over 1        480.00        69,120
  [2] GAZEBO                  unlabeled                     1        200.00        28,800
  [3] GREENHOUSE              outbuilding                   1        240.00        34,560
  Footprint                                                          920.00       132,480
  [1] BONUS ROOM OVER GARAGE needs a use on each side of OVER.
  [2] GAZEBO needs a use, such as HOUSE, PORCH, GARAGE, OUTBUILDING or COURTYARD.

DRAWING
  A column is 9" and a row is 1'6". Lengths in parentheses are deduced.

         A------------- 24' -------------B--- 10' ----C----- 12' -----D
         |                               |            |               |
         |                               |            |               |
         |                               |            |               |
         |                               |            |               |
         |                               |            |               |
     20' |   [1] BONUS ROOM OVER GARAGE  | [2] GAZEBO | [3] GREENHOUSE| (20')
         |                               |            |               |
         |                               |            |               |
         |                               |            |               |
         |                               |            |               |
         |                               |            |               |
         |                               |            |               |
         E------------ (24') ------------F-- (10') ---G---- (12') ----H

WALLS
  A-B  24'  top of [1] BONUS ROOM OVER GARAGE                  typed at line 1, column 12
  A-E  20'  left of [1] BONUS ROOM OVER GARAGE                 typed at line 4, column 1
  B-C  10'  top of [2] GAZEBO                                  typed at line 1, column 29
  B-F  20'  between [1] BONUS ROOM OVER GARAGE and [2] GAZEBO  deduced
  C-D  12'  top of [3] GREENHOUSE                              typed at line 1, column 44
  C-G  20'  between [2] GAZEBO and [3] GREENHOUSE              deduced
  D-H  20'  right of [3] GREENHOUSE                            deduced
  E-F  24'  bottom of [1] BONUS ROOM OVER GARAGE               deduced
  F-G  10'  bottom of [2] GAZEBO                               deduced
  G-H  12'  bottom of [3] GREENHOUSE                           deduced
