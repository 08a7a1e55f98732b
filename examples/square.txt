# ABCD is a square, and ABE is an equilateral triangle inside it.
triangle ABE ADE BCE CDE
rays A: B E D
rays B: A E C
around E: A B C D
AB = BC = CD = DA
AB = BE = EA
DAB = ABC = 90
find DEC
