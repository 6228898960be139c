1 lot 7 species=cod grade=A vessel=Tern boxes=10 price=60.00 step=0.25
2 start
4 stop anna
5 take 4
6 start 58.00
7 tick
8 tick 5
9 stop bram
10 take 6
12 start 58.00
13 tick 8
14 stop bram
15 take 5
16 lot 8 species=haddock boxes=6 price=41.00
17 start
18 tick 3
19 stop anna
20 take 6
21 end
