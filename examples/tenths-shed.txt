                 12.60
      +------------------------+
      |                        |
10.25 |          SHED          |
      |                        |
      +------------------------+
