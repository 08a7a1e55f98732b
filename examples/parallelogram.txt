# In the parallelogram ABCD, the bisector of the angle at A meets DC at its midpoint M.
triangle ADM BCM
line D M C
AB || DC
AD || BC
rays A: D M B
AD = BC
DM = MC
DAM = MAB
find AMB
