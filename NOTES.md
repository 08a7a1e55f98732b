# Notes

## Open questions about the spec
- Should a number that's worked out be unscaled too, as a fact's is? The reason "a shorter way round would need 0° = -2160°" shows a multiple of the real difference if the facts have fractions, as in `around E: B C F D A; FEC = FED; AED = 180/7; line AFD; find FED`. It's left as it was, since that equation isn't a fact.

## Rules that must always hold
1. Every step I'm shown follows exactly from my facts or from earlier steps, and names its reason.
2. I'm given a value for an angle only if the equations force it, and it's never rounded.
3. If the equations do force my angle, I'm not told that it's open.
4. If the rules show that my facts contradict each other, I get no answer at all.
5. The facts that I'm told contradict each other really do, and none of them is a bystander.
6. Two sides are called equal because of equal angles only in a triangle that can't be flat.
7. If I end one fact with a number, leave a space and begin another with an angle, they're never answered as if they were one.
8. `BAC = 0` and `AB || AC` say the same thing: swapping one for the other changes no value, and neither hides nor adds a contradiction.
9. A value is true of every drawing that fits my facts. Which side of a chord the center is on, and which way a tangent runs, are never guessed.
10. Among the lists that are accepted, starting a circle's at another point, or reversing it, changes no value, and neither hides nor adds a contradiction.
11. The rules about circles and tangents change nothing in a problem that has no circle.
12. Joining two lines with `;` changes no value, and neither hides nor adds a contradiction. An angle's argument is the same, but for its line numbers.
13. Semicolons change nothing in a problem that has no `;` outside its comments.
14. A list of points with uneven gaps is never answered.
15. A step that says "substitute", "add" or "combine" does just that.

## Other rules that a user would notice
- Points with different names are different points. An angle is from 0° to 180°, so a reflex one is a contradiction.
- The order of rays is given by two facts: `rays` for rays within half a turn, and `around` for rays that go all the way round with no gap above 180°.
- `AB || DC` says that A to B and D to C point the same way.
- A triangle needn't be listed: any three points that are joined to each other have an angle sum. Listing one says that it isn't flat, which the program can't always work out, so a few must be: `triangle PQR` and `ABC = ACB = 2 PQR` don't give AB = AC.
- Geometry is applied only to drawn segments: those that a fact or a question mentions, those between the ends of two stated parallels, those along a line that's found to be straight, the one between the ends of the arms of an angle of 0°, every chord and radius, and those from any point on a tangent to where it touches and to the center. So adding a question can settle another angle, or expose a contradiction.
- Three joined points that weren't listed as a triangle become one once an angle of theirs is kept from 0° and 180°, either by its value or by an equation between just it and an angle of a known triangle, as when it's equal to that, its supplement or half of it. An angle that's forced to 180° becomes a straight line.
- An angle that's given or forced to be 0° has both arms on one ray, though that doesn't say which end is nearer. The arms point the same way, and an angle from that ray is the same by either name. That step cites the 0°, unless a straight line already gives it.
- Ranges can refute facts, and decide which way round a point is shorter, but give no value by themselves. So `ABC + DEF = 0` leaves both open, and `ABC + DEF = 360`, `ABP = 30`, `PBC = 40` is answered, though ABC has to be straight. If ranges show that neither way round is shorter, and each way has a ray in it, the angle is 180°.
- A segment that's as long as a part of itself is a contradiction, even if their line is given in overlapping pieces.
- The angle at the center is used for the chord AB and the point C if one `rays` or `around` line has OA, OB and OC, or if ∠ACB has a value. The chords from O of another circle count as a `rays` line. A value of 90° makes AB a diameter. With `around`, A and B have to be next to each other, or the equations have to show which way between them is within 180°. Three angles at the center that total 360° don't count as the order of the radii.
- In `rays` or `around`, a radius or a chord may be named by any point that's known to be on its ray.
- AT, AB and AC are known to be in that order if `rays` says so, if TBC is straight, or if the equations force ∠TAB + ∠BAC = ∠TAC. `around` says so too, if the way from AT to AB is known to be within 180°, as above, and AC comes after it.
- AT is known to be between AB and AC if `rays` says so, if BTC is straight, or if the equations force ∠BAT + ∠TAC = ∠BAC. `around` says so too, if the way from AB past AT to AC is known to be within 180°, or the ways from AT to AB and to AC both are, in opposite directions. It isn't enough that AT is listed between them, since the other way round may be the shorter.
- A point is known to be on a tangent's line if it makes a straight line, or an angle of 0°, with two points that are. A right angle with the radius isn't enough. `tangent TA SA` doesn't say whether T and S are on one side of A.
- A lost colon is reported ahead of any other mistake in its circle's list. Like any circle that's refused, that one is no circle to its tangents, so they're refused too.
- Two `circle` facts are two circles even if they're written alike, so a tangent at a point that's on both is refused.
- Every conflict that lists a parallel ends with the reminder of which way parallels point. Those for `around` and then `circle` follow it.
- If an angle is left open, each center that has three or more points on one circle, and no `rays` or `around` line, gets one hint, in the order of the circles. Each hint has a blank line of its own.
- A value is an exact decimal if it has one, and otherwise a fraction.
- A fact whose angles cancel is shown as 0° equal to its right side less its left, so `ABC = 40 = 50.5` has "0° = 10.5°", and `ABC + 1/3 = ABC` has "0° = -1/3°".
- The answer's first line spells the angle as it was asked for. Steps put its arms in alphabetical order, and may rearrange a given equation.
- A step of algebra is named by its equations as they're printed. An angle cancels only if none of it is left. A sum is still "add" once like terms are collected, even across the `=`, but is "combine" if it's then divided through or has its sides swapped.
- An argument is short, but not always the shortest. Each question gets a whole argument of its own.
- A conflict is a set of facts, none of which these rules could spare. Each part of a line is a fact of its own, and is listed by itself, with its line's number and without the rest of that line. A fact that only draws a segment for it needn't be listed. Conflicts that share no fact are all reported, even if they share a line, in the order of their first facts. Of several that overlap, one is, and another may show once it's mended: of `ABC = 10`, `ABC = 20` and `ABC = 30`, just two are shown.
- In a list of points, a tab and a space are different gaps. The white space before its first point and after its last isn't a gap.
- The givens from one line's parts come in order from left to right, and so do the answers.
- Each part that can't be read gets its own message, from left to right. Its column counts characters from the start of the whole line.
- A problem with no `find` is refused.
