# In the isosceles triangle ABC, the bisector of the angle at B meets AC at D.
triangle ABC
line A D C
rays B: A D C
AB = AC
BAC = 40
ABD = DBC
find BDC
