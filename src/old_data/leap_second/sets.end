
1368925001 204 4 1 15
