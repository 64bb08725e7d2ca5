   +---------20---------+--------24---------+--------12--------+
   |                    |                   |                  |
   |                    |   2 STORY         |   PORCH          |
22 | LIVING-OVER-GARAGE |   BARN & SHED     |   (NON-LIVING)   |
   |                    |                   |                  |
   +--------------------+-------------------+------------------+
