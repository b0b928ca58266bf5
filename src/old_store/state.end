
67962265 11033 5 3 10873
