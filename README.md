# manyflows

Finds what share of many simultaneous demands a network can carry, with the paths that carry it and
link prices that bound the best possible answer.
