      10          10
   -------- 12 --------
   |      |    |      |
   |    8 |    | 6    |
30 |      ------      |
   |   HOUSE          |
   --------------------
