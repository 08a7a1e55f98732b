#!/bin/sh
# Runs figures far larger than a student's through the built program, $PROGRAM.
set -e

# Two sets of seven parallels, which cross at 49 points.
for i in 1 2 3 4 5 6 7; do
  echo "line P${i}1 P${i}2 P${i}3 P${i}4 P${i}5 P${i}6 P${i}7"
  echo "line P1$i P2$i P3$i P4$i P5$i P6$i P7$i"
  echo "P11P12 || P${i}1P${i}2"
  echo "P11P21 || P1${i}P2$i"
done > grid
printf 'P12P11P21 = 70\nfind P76P77P67\n' >> grid
"$PROGRAM" grid > out
grep -qx '∠P76P77P67 = 70°' out

# The same on one line.
tr '\n' ';' < grid | "$PROGRAM" > joined
sed 's/given on line .*/given on line 1/' out | cmp - joined

# A line of 100,000 parts, whose last can't be read.
code=0
{ yes '∠ABC = 40;' | head -n 100000 | tr -d '\n'; echo AB; } | "$PROGRAM" 2> err || code=$?
test "$code" = 2
grep -qx 'angles: line 1, column 1000003: expected = or ||' err

# A zigzag of 25 equal segments between two rays, closed off as an isosceles triangle.
{
  echo "line O $(seq -s ' ' -f 'P%g' 1 2 25)"
  echo "line O $(seq -s ' ' -f 'P%g' 2 2 25)"
  for i in $(seq 1 24); do echo "OP1 = P${i}P$((i + 1))"; done
  printf 'OP24 = OP25\nfind P1OP2\n'
} > zigzag
"$PROGRAM" zigzag > out
grep -qx '∠P1OP2 = 180/49°' out

# One ray that's given as 24 angles of 0°, which joins every two of its 25 points.
{
  for i in $(seq 1 24); do echo "P${i}OP$((i + 1)) = 0"; done
  printf 'ZOP1 = 30\nfind ZOP25\n'
} > ray
"$PROGRAM" ray > out
grep -qx '∠ZOP25 = 30°' out

# A circle of eight points, with two tangents and every order given. Then one angle is wrong.
cat > circle <<END
circle O: A B C D E F G H
around O: A B C D E F G H
tangent TA TC
rays C: T B A
AB = BC = CD = DE = EF = FG = GH = HA
find ATC TCE
END
"$PROGRAM" circle > out
grep -qx '∠ATC = 90°' out
grep -qx '∠TCE = 135°' out

echo 'ATC = 80' >> circle
code=0
"$PROGRAM" circle > out || code=$?
test "$code" = 3

# A polygon of twelve tangents round a circle. Then one of them runs between two chords.
{
  echo "circle O: $(seq -s ' ' -f 'P%g' 0 11)"
  for i in $(seq 0 11); do
    next=$(((i + 1) % 12))
    echo "tangent T${i}P$i T${i}P$next; line T$i P$next T$next; P0P1 = P${i}P$next"
  done
  echo 'rays P0: T0 P1 P2; find P0T0P1'
} > polygon
"$PROGRAM" polygon > out
grep -qx '∠P0T0P1 = 150°' out

echo 'rays P5: P4 T5 P6' >> polygon
code=0
"$PROGRAM" polygon > out || code=$?
test "$code" = 3
grep -q "a tangent can't run between two chords" out

# A list of 100,000 points, whose last gap is wider.
code=0
echo "line $(seq -s ' ' -f 'P%g' 1 99999)  Q; find ABC" | "$PROGRAM" 2> err || code=$?
test "$code" = 2
grep -q 'column 6: expected one list of points' err
