           24               10             12
   +----------------+-------------+----------------+
   |                |             |                |
20 |  BONUS ROOM    |  GAZEBO     |  GREENHOUSE    |
   |  OVER GARAGE   |             |                |
   |                |             |                |
   +----------------+-------------+----------------+
