# Langley's "adventitious angles", which angle chasing alone leaves open.
triangle ABC BCE BCF BEF
line A F B
line A E C
rays B: A E C
rays C: A F B
rays E: F B C
AB = AC
BAC = 20
CBE = 60
BCF = 50
find BEF

# The helper point G sets off a chain of isosceles triangles.
triangle BCG BEG BFG EFG
line A E G C
rays B: A E G C
CBG = 20
