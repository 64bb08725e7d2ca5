                                    20.4'
     +------- 36.8 -------+---------------------+
     |                    |                     |
     |    1 1/2 STORY     |                     |
28.1 |    OVER BSMT       |    2 CAR GARAGE     | 22.1 ft
     |                    |                     |
     |                    |                     |
     |                    +---------------------+
     |                    |
     +----------+---------+
     |          |
8'6" |  PORCH   |
     |          |
     +----------+
          16
