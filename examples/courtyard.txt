# Parcel 12-345, built 1962
   +-----------------48-----------------+
   |               HOUSE                |
   |                                    |
   +--14--+-------20-------+            |
   |      |                |            |
20 | SHED |   COURTYARD    |            | 32  # taped twice
   |      |                |            |
   +------+----------------+------------+
