               24'7"               12'5"
       +-------------------+-----------------+
       |                   |                 |
       |  ATTIC OVER       |  HOUSE          |
32'5"  |  1¾ STORY OVER    |  1-1/4 STORY    |
       |  CRAWL SPACE      |                 |
       |                   |                 |
       +-------------------+-----------------+
       |                   |                 |
    20 |  2 CAR CARPORT    |  DECK OVER      |
       |                   |  PATIO          |
       |                   |                 |
       +-------------------+-----------------+
