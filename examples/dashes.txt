                                   20' -6"
   +----- 24'- 6" -----+--------------------------+
   |                   |                          |
30 |       HOUSE       |   2 STORY FRAME GARAGE   |
   |                   |                          |
   +-------------------+--------------------------+
