               60 overall
   +----------------+----------------+
   |                |                |
24 |  HOUSE OVER    |  LIVING OVER   |
   |  CELLAR        |  GARAGE        |
   |                |                |
   +----------------+----------------+
