
3833873437 82214 1001 1 15
