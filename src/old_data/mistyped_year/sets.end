
4072843356 89 2 1 15
