
1901780000 22608 39 2 5239
