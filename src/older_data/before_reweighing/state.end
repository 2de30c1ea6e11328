
4001938994 5384 14 2 3620
