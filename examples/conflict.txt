       24
   +--------+
   |        |
   |        |    15
   |        +---------+
30 |                  |    12
   |   HOUSE          +----------+
   |                  |  GARAGE  | 20
   |                  |          |
   +------------------+----------+
            40
