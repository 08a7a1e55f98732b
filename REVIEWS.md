# Reviews

## 2027-01-08, at 2cc7fe6
One bug, a small one, in reading a problem. None was found in the geometry, the algebra or the semicolons.

### Bug: two lists of points, with commas inside and a space between, are read as one
- **Input:** `line A,B,C D,E,F; find ABE`
- **Right answer:** a refusal, with exit code 2, as `line ABC DEF` and `line A B C, D E F` get. NOTES.md says that `line`, `rays`, `around` and `circle` each take one list, and "what could be several is refused". Read as two lines, these facts leave ∠ABE open.
- **What it did:** it printed `∠ABE = 180°`, from "ABCDEF is a straight line, given on line 1", and exited with 0.

The other lists do the same. `circle A,B,C D,E,F; ACB = 40; find ADB` gives 40°, where two circles leave it open, and `rays O: A,B C,D` and `around O: A,B,C D,E,F` are accepted. So are `line ABC D E F` and `line A B C    D E F`. It can also turn a sound problem into a contradiction: `line A,E,B C,F,D; AB || CD; AEF = 70; find EFD` exits with 3, and gives 70° with two `line` facts. Three such lists, as in `line A,B,C D,E,F G,H,I`, are refused.

### For the owner to decide
README.md or NOTES.md allows each of these, but each could hurt a student.
1. **Impossible facts about tangents get an answer, with no warning.** Each of these exits with 0:
   - `circle A B C; tangent TA; rays A: B T C; TAB = 30; TAC = 40; find BAC` gives 70°, with the tangent between two chords.
   - `circle O: A B C; tangent TA SA; TAS = 50; find TAS` gives 50°, with two tangent lines at one point.
   - `circle O: A B C; tangent TA TB TC; ATB = 50; find AOB` gives 130°, with three tangents from one point.
2. **So do other impossible facts.** `triangle ABC; line B D C; AB = AC; BD = DC; BAD = 10; CAD = 30; find ADB` gives 100°, though congruence makes ∠BAD equal ∠CAD. `ABC + DEF = 360; ABP = 30; PBC = 40; find ABP` gives 30°, though ABC has to be straight.
3. **Two facts with no space between them are one chain.** `ABC = 40∠ACB = 50; find ACB` gives 1.25°. A paste that loses a line break would do that.
4. **A forgotten colon puts the center on the circle.** `circle O A B C; AOB = 100; find ACB` gives 100°, where the student expects 50°. Only the wording of step 1 shows it.
5. **Two names for one point can be called a contradiction.** `circle O: A B C; ACB = 90; line A M B; BAC = 30; MC = MA; find ABC OCM` exits with 3, since M turns out to be O, and nothing in the reply says that this is why.
6. **A tangent where two circles meet can't be stated.** `circle A B C; circle A B D; tangent DA` is refused, and that's a common textbook figure.

### What was tried
- About 48,000 generated problems: true facts about figures with coordinates, the same with one random fact added, and wholly random facts. Values for the true ones were compared with the coordinates. Each problem was rerun with its facts shuffled, its points renamed, its lists turned or reversed, and `BAC = 0` written as parallels, and each conflict was checked for a bystander. There was no wrong value, no difference and no panic.
- About 48,000 more, grown a fact at a time, with many angles of 0° and 180°. Each printed substitution was redone in exact fractions. No added fact lost a value, giving an answer back as a fact changed nothing, the facts outside all conflicts agreed, and joining the lines of an answered problem with `;` changed only its line numbers.
- Large figures: circles of up to 18 points, with and without `around`, tangents or a wrong angle; 36 rays round a point; 220 questions at once; a number of 20,000 digits. The slowest took 11 seconds, in line with README.md.
- By hand: textbook figures, empty parts, odd white space and line ends, unusual numbers, a file given twice, the output piped back in, a folder, a missing file, and a full or closed output.

## 2027-01-08, at bd4191d
A second review, of what the first left out: the names of the reasons, crowded figures with several circles, and facts that say next to nothing. One more small bug, in a reason's name. No value was wrong. The bug above is still there.

### Bug: adding two equations is called a substitution
- **Input:** `around O: A B C D; AOB = 30; BOC = 40; find AOC`
- **Right answer:** 70°, with a reason for step 4 that a student could follow, such as adding (2) and (3). SPEC.md has every step's reason named, and README.md says that a step is a use of the very rule that it names.
- **What it did:** it gave 70°, by way of these steps. Step 4 is true, but (2) and (3) share no angle and no number, so there's nothing to substitute. A student who copies it gives a wrong reason.

      2.  ∠AOB = 30°         given on line 1
      3.  ∠BOC = 40°         given on line 1
      4.  ∠AOB + ∠BOC = 70°  substitute (2) into (3)

`around O: A B C D E; AOB = 30; BOC = 40; COD = 50; find AOD` does the same in step 5. In a longer argument it's harder to see through: one generated figure got `2∠GBP + ∠GBX = 2∠BPX + ∠GBL + 2∠LBZ + 90°` by "substituting" `2∠GBP + ∠GBX = 2∠BPX + 270°` into `∠GBL + 2∠LBZ = 180°`.

### For the owner to decide
These follow the six above. Every step in them is true.

7. **A straight line can be called an isosceles triangle.** `circle U: J Q Y P; JPY = 90; find YJU` finds ∠JUY = 180° in step 4, and step 8 is "base angles of isosceles triangle JUY". "Exterior angle of triangle" is said of flat ones too, in `OWB = 180; WOB = 0; QOB = 180; find WQB`. NOTES.md allows a flat triangle its angle sum, and doesn't mention these two. A teacher might not accept them.
8. **A long line that's given in overlapping pieces is slow, if it has a parallel.** With `OP0P1 = 20; OQ || P0P1; find QOP0`, a line through P0 to P25 takes a second as one fact, 50 seconds as two that share two points, and two minutes as 24 of three points each. Two pieces take 12 seconds with 20 points, and under a second with 12, so a textbook figure is safe.
9. **One wrong angle can make a large figure much slower.** Twelve equal corners round a circle, with their tangents and `around` at the center, take a second, and 30 seconds with a wrong value added. README.md gives no times for contradictions.

### What was tried
- About 5,800 figures of up to 16 points, constructed with coordinates, with up to five circles, their tangents, and the orders of the rays. Every printed equation and value was measured in the figure. Each problem was rerun with facts dropped, with every fact twice, and with a student's slips: two points swapped, a parallel reversed, `rays` for `around`, or a wrong angle. There was no false step, no panic and no dependence on order, and the facts outside the conflicts agreed. A doubled circle with a tangent is refused, as NOTES.md says. The longest argument had 287 steps.
- About 120,000 readable problems, grown a fact at a time from random circles, including ones of one point or with a shared center, and from tangents, lines of two points, factors of 0, mixed chains and repeats. There was no panic, no added fact lost a value, and shuffling and renaming a sample changed nothing.
- Stars of up to 60 points, polygons round a circle, ladders of 26 parallels, and 400 separate problems in one file, which took 7 seconds with a contradiction in each.
- By hand: 21 ways to separate `ABC = 40` from `ACB = 50`, numbers just inside and outside 180°, a segment equal to its part across five pieces of a line, the order of the hints, a link, a loop of links, a pipe as the file, a closed input, and text that isn't UTF-8.
