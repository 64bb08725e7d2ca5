                 40.3
      +------------------------+
      |                        |
 30.2 |         HOUSE          |
      |                        |
      +------------------------+
