                60.7 overall
     +-----------------+----------------+
     |                 |                |
24.9 |      HOUSE      |     GARAGE     |
     |                 |                |
     +-----------------+----------------+
                               24
