            36                  24
   +------------------+-------------------+
   |                  |                   |
   |   1 1/2 STORY    |   1/2 STORY       |
28 |   OVER BASEMENT  |   OVER            | 22
   |                  |   2 CAR GARAGE    |
   |                  |                   |
   |                  +-------------------+
   |                  |
   +---------+--------+
   |         |
12 |  DECK   |
   |         |
   +---------+
       16
