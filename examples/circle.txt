# The tangent at A meets the chord BC, produced, at T.
circle A B C D
tangent TA
line T B C
ATB = 40
TAB = 30
find BDC
