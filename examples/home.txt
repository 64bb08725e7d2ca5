# 14 Alder Lane
            40
   +-------------------+
   |                   |    20'6"
   |       HOUSE       +------------+
30 |     2 FLOORS      |            |
   |                   |   GARAGE   | 22
   |   12              |            |
   +------+-------+----+------------+
          |       |
          | PORCH | 8
          |       |
          +-------+
             16
