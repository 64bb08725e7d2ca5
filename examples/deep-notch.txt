   +--10--+        +--10--+
   |      |        |      |
   |     20        |      |
20 |      |        |      |
   |      +---12---+      |
   |        HOUSE         |
   |                      |
   +----------------------+
