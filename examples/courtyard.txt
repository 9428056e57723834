// A walled courtyard with a tower, stairs, an arch and a pond.
b = #e0906c
d = #c79a62
g = #94c46c
s = #ecd9a4
w = #6cb8ea

// y = 0
#############
#############
#############
#############
#############
#############
#############
#########www#
#########www#
#########www#
#########www#
#############

// y = 1
ggggggggggggg
gsssssssggggg
gsssssssggggg
gsssssssggggg
gsssssssggggg
gsssssssggggg
gsssssssggggg
gggggssgg...g
gggggssgg...g
gggggssgg...g
gggggssgg...g
gggggssgggggg

// y = 2
bbb##########
bbb.###......
b.b.###......
#.......b..b.
#............
#...d........
#............
#............
#............
#.dd.........
#..d.........
#............

// y = 3
bbb##########
bbb.##.......
b.b.##.......
#.......b..b.
#............
#............
#............
#............
.............
...d.........
#............
#............

// y = 4
bbb##########
bbb.#........
bbb.#........
#.......bbbb.
#............
#............
#............
#............
#............
#............
#............
#............

// y = 5
bbb.#.#.#.#.#
bbb..........
bbb..........
.............
.............
#............
.............
#............
.............
#............
.............
#............

// y = 6
b.b..........
.............
b.b..........
