          40               20            10
   +---------------+---------------+-------------+
   |               |               |             |
30 |  HOUSE        |  GARAGE       | PORCH       |
   |  TWO LEVELS   |  2 ST.        | TWO-STORIED |
   |               |               |             |
   +---------------+---------------+-------------+
