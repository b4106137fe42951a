..............................xxxxxxxxxxxxxx
..............................xxxxxxxxxxxxxx
..............................xxxxxxxxxxxxxx
..............................xxxxxxxxxxxxxx
..............................xxxxxxxxxxxxxx
..............................xxxxxxxxxxxxxx
..............................xxxxxxxxxxxxxx
.............fffffffff........xxxxxxxxxxxxxx
............ffffffffffff......xxxxxxxxxxxxxx
..........fffffffffffffffff...xxxxxxxxxxxxxx
..........fffffffffffffffffff.xxxxxxxxxxxxxx
.........fffffffffffffffffffffffxxxxxxxxxxxx
.........ffffffffffffffffffffffffxxxxxxxxxxx
........fffffffffffffffffffffffffffxxxxxxxxx
........fffffffffffffffff++++fffffffxxxxxxxx
........fffffffffffffffff++++ffffffffxxxxxxx
........fffffffffffffGGGf++++ffffffffxxxxxxx
........ffffffffffffGGGGG++++fffffffffxxxxxx
........fffffffffffGGCCCGGffffffffffff......
=========E=========GGCCCGGffffffffffff......
.........fGGGGfffffGGCCCGGffffffffffff......
.........fGGGGffffffGGGGGfffffffffffff......
..........GGGGfffffffGGGffffffffffffff......
..........ffffffffffff=fffffffffffffff......
...........fffffffffff=ffffffffffffff.......
...........fffffffffff=fffffffffffff........
............ffffffffff=fffffffffffff........
.............fffffffff=fffffffffff..........
..............ffffffff=ffffffffff...........
...............fffffff=fffffffff............
................ffffff=ffffff...............
..................ffffEfff..................
......................=.....................
......................=.....................
......................=.....................
......................=.....................
......................=.....................
......................=.....................
