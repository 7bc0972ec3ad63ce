
4159806108 115379 75 2 5243
