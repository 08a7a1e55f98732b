# Notes

## Open questions about the spec
There are none.

## Rules that must always hold
1. Every step I'm shown follows exactly from my facts or from earlier steps, and names its reason. One that says "substitute", "add" or "combine" does just that.
2. I'm given a value for an angle only if the equations force it, so it's true of every drawing that fits my facts. It's never rounded. Which side of a chord the center is on, and which way a tangent runs, are never guessed.
3. If the equations do force my angle, I'm not told that it's open.
4. If the rules show that my facts contradict each other, I get no answer at all. The facts that I'm told contradict each other really do, and none of them is a bystander.
5. Two sides are called equal because of equal angles only in a triangle that can't be flat.
6. Two facts aren't answered as if they were one. That covers a list of points with uneven gaps, and a fact that ends with a number, followed by a space and a fact that begins with an angle.
7. Saying the same thing in one of these other ways changes no value, and neither hides nor adds a contradiction:
   - Writing `AB || AC` for `BAC = 0`, or the reverse.
   - Starting a circle's list at another point, or reversing it, so long as the list is accepted.
   - Joining two lines with `;`. An angle's argument is then the same too, but for its line numbers.

## Other rules that a user would notice

### Reading a problem
- A problem with no `find` is refused.
- In a list of points, a tab and a space are different gaps. The white space before its first point and after its last isn't a gap.
- Each part that can't be read gets its own message, from left to right. Its column counts characters from the start of the whole line.
- A lost colon is reported ahead of any other mistake in its circle's list. Like any circle that's refused, that one is no circle to its tangents, so they're refused too.
- Two `circle` facts are two circles even if they're written alike, so a tangent at a point that's on both is refused.

### Segments, triangles and ranges
- Geometry is applied only to drawn segments: those that a fact or a question mentions, those between the ends of two stated parallels, those along a line that's found to be straight, the one between the ends of the arms of an angle of 0°, every chord and radius, and those from any point on a tangent to where it touches and to the center. So adding a question can settle another angle, or expose a contradiction.
- Any three points that are joined to each other have an angle sum. They're known not to be flat if they're listed as a triangle, or once an angle of theirs is kept from 0° and 180°, either by its value or by an equation between just it and an angle of a known triangle, as when it's equal to that, its supplement or half of it. So a few triangles have to be listed: `triangle PQR` and `ABC = ACB = 2 PQR` don't give AB = AC.
- An angle that's given or forced to be 0° doesn't say which of its ends is nearer. An angle from its ray is the same by either name, and that step cites the 0°, unless a straight line already gives it.
- An angle outside 0° to 180°, such as a reflex one, is a contradiction. That range also decides which way round a point is shorter. If it shows that neither way is, and each way has a ray in it, the angle is 180°.
- A segment that's as long as a part of itself is a contradiction, even if their line is given in overlapping pieces.

### Circles and tangents
- An `around` fact shows that the way from one ray to another is within 180° only if they're next to each other, or if the equations show that the gaps along that way add up to the angle between them.
- In `rays` or `around`, a radius or a chord may be named by any point that's known to be on its ray.
- The angle at the center is used for the chord AB and the point C if ∠ACB has a value, or if one `rays` or `around` fact has OA, OB and OC and shows a way from OA to OB that's within 180°. The chords from O of another circle count as a `rays` fact. A value of 90° makes AB a diameter. Three angles at the center that total 360° don't count as the order of the radii.
- A tangent AT and two chords AB and AC are known to be in some order if `rays` says so, if T, B and C are on a straight line in that order, or if the equations force the angles beside the middle ray to add up to the angle across it. `around` puts AT first if the way from AT to AB is within 180°, and AC comes after it. It puts AT in the middle if the way from AB past AT to AC is within 180°, or the ways from AT to AB and to AC both are, in opposite directions. It isn't enough that AT is listed between them, since the other way round may be the shorter.
- A point is known to be on a tangent's line if it makes a straight line, or an angle of 0°, with two points that are. A right angle with the radius isn't enough. `tangent TA SA` doesn't say whether T and S are on one side of A.

### Answers
- A value is an exact decimal if it has one, and otherwise a fraction.
- The answer's first line spells the angle as it was asked for. Steps put its arms in alphabetical order, and may rearrange a given equation.
- The givens from one line's parts come in order from left to right, and so do the answers.
- An argument is short, but not always the shortest. Each question gets a whole argument of its own.
- A step of algebra is named by its equations as they're printed. An angle cancels only if none of it is left. A sum is still "add" once like terms are collected, even across the `=`, but is "combine" if it's then divided through or has its sides swapped.
- If an angle is left open, each center that has three or more points on one circle, and no `rays` or `around` fact, gets one hint, in the order of the circles. Each hint has a blank line of its own.

### Contradictions
- A conflict is a set of facts, none of which these rules could spare. Each part of a line is a fact of its own, and is listed by itself, with its line's number and without the rest of that line. A fact that only draws a segment for it needn't be listed.
- Conflicts that share no fact are all reported, even if they share a line, in the order of their first facts. Of several that overlap, one is, and another may show once it's mended: of `ABC = 10`, `ABC = 20` and `ABC = 30`, just two are shown.
- Every conflict that lists a parallel ends with the reminder of which way parallels point. Those for `around` and then `circle` follow it.
- A fact whose angles cancel is shown as 0° equal to its right side less its left, so `ABC = 40 = 50.5` has "0° = 10.5°", and `ABC + 1/3 = ABC` has "0° = -1/3°".
