1 lot 7 species=cod grade=A vessel=Tern boxes=10 price=60.00 step=0.25
2 start
3 tick 12
4 stop anna
5 take 4
6 start 58.00
7 tick
9 stop bram
10 take 6
11 void 9
12 start 58.00
13 tick 8
14 stop bram
15 take 5
