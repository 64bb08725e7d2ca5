AREAS
          Ground sq ft  All floors sq ft
  house       conflict          conflict
  porch           0.00              0.00
  garage          0.00              0.00

SECTIONS
             Use    Floors  Ground sq ft  Ground sq in
  [1] HOUSE  house       1      conflict      conflict
  Footprint                     conflict      conflict

CONFLICT
  These make walls run into each other, such as B-E and G-H.
  B-E  20'  line 3, column 10
  A-G  20'  line 4, column 1

STILL TO MEASURE
  Any other unknown wall will follow from these.
  C-F  left of [1] HOUSE  starts at line 1, column 20

DRAWING
  A column is 9" and a row is 1'6". Lengths in parentheses are deduced.
  Dotted walls are drawn at a guess, since they're unknown (?) or in conflict (!).

         A--- 10' ----B               C---- 10' ----D
         :            :               :             :
         :            :               :             :
         :            : !           ? :             :
         :            :               :             :
         :            :               :             :
       ! : [1] HOUSE  :               :             : ?
         :            E----- 12' -----F             :
         :                                          :
         :                                          :
         :                                          :
         :                                          :
         :                                          :
         G----------------- (32') ------------------H

WALLS
  A-B       10'  top of [1] HOUSE     typed at line 1, column 7
  A-G  conflict  left of [1] HOUSE    typed at line 4, column 1
  B-E  conflict  right of [1] HOUSE   typed at line 3, column 10
  C-D       10'  top of [1] HOUSE     typed at line 1, column 23
  C-F   unknown  left of [1] HOUSE
  D-H   unknown  right of [1] HOUSE
  E-F       12'  top of [1] HOUSE     typed at line 5, column 15
  G-H       32'  bottom of [1] HOUSE  deduced
