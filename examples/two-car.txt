          24' 6"
   +-------------------+
   |                   |
22 |   2 CAR GARAGE    |
   |                   |
   +-------------------+
   |                   |
   |   THREE SEASON    |
   |         PORCH  8' |
   |                   |
   +-------------------+
