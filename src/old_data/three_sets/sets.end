
17519175 235 4 1 15
