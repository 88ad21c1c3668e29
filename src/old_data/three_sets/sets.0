
2184213496 1 

3771016472 15 ƒP¯q?tX1 1 2027-01-01T00:00:00Z 1 8R2 1 51.64 -0.1 1 2

1507149824 88 ƒP¯q?tX1 2 2027-01-01T00:00:00Z 1 9R2 2 51.64 -0.1 1 3

2063720329 161 ƒP¯q?tX1 3 2027-01-01T00:00:00Z 1 0R2 3 51.64 -0.1 1 4

2302092792 =235
