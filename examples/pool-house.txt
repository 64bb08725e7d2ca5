          40                     12
   +---------------+       +------------+
   |               |       |            |
30 |  TWO FAMILY   |       | POOL HOUSE | 10
   |  HOUSE        |       |            |
   |               |       +------------+
   +---------------+
