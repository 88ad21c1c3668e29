
2184213496 1 

112598285 15 ƒP¯q?tX!1 25544 2072-01-06T00:00:00Z 10 2O2 25544 51.64 8

1732734467 =89
