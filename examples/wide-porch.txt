   +--------30--------+       +----20----+
   |                  |       |          |
24 |      HOUSE       |    22 |  GARAGE  |
   |                  |       |          |
   +---32----+--------+       +----------+
   |         |
 8 |  PORCH  |
   |         |
   +---------+
