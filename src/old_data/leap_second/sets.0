
2184213496 1 

1477820861 15 ƒP¯q?tX1 7 2017-01-01T00:00:00.2Z 1 5G2 7 x 9

793672413 15 ƒP¯q?tX1 7 2016-12-31T23:59:60.5Z 2 8G2 7 x 9

3519305704 15 ƒP¯q?tX1 8 2026-01-01T00:00:00Z 1 4G2 8 x 0

1337658978 =204
