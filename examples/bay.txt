	+-----------30-----------+
	|                        |
     20	|        2 STORY         |
	|                        |
	+------+          +------+
	       |          |
	     3 |          | 3
	       |          |
	       +----10----+
