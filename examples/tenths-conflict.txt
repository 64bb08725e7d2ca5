                 40.3
      +------------------------+
      |                        |
   30 |         HOUSE          |
      |                        |
      +------------------------+
                 43.3
