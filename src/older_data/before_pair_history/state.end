
1819182575 4641 14 2 3404
