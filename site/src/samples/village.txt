# A made-up game of workers and fields, whose moves have several words. The rows are as in chess.txt.
first 7 0 1 chop wood, fish, build hut, fish, hire hand, trade
first 3 1 1 chop wood, fish, build hut, plow, hire hand, sow
first 2 0 2 chop wood, fish, build hut, plow, quarry, sow
first 1 0 5 chop wood, fish, build boat, plow, fish, sow
first 1 1 2 chop wood, fish, build boat, trade, fish, hire hand
first 3 1 3 chop wood, plow, build hut, sow, hire hand, reap
first 0 1 4 chop wood, plow, fish, sow, build boat, reap
first 2 0 1 chop wood, quarry, build hut, build well
first 5 1 2 plow, chop wood, sow, build hut, reap, hire hand
first 3 0 0 plow, chop wood, sow, fish, reap, trade
first 1 0 3 plow, chop wood, trade, build hut, sow, fish
first 2 2 2 plow, fish, sow, trade, reap, hire hand
first 1 0 5 trade, chop wood, hire hand, build hut, plow, fish
first 0 1 3 trade, plow, hire hand, sow
first 2 0 1 fish, chop wood, trade, build hut
second 6 1 2 chop wood, plow, build hut, sow, fish, reap
second 2 0 1 chop wood, plow, quarry, sow, build well, reap
second 2 1 6 chop wood, fish, build hut, trade, hire hand, plow
second 3 1 3 plow, chop wood, sow, build hut, reap, fish
second 1 0 3 plow, trade, sow, hire hand
second 4 0 1 fish, chop wood, trade, build boat
