# Reviews

## 2027-01-08, at 2cc7fe6
One bug, a small one, in reading a problem. None was found in the geometry, the algebra or the semicolons.

### Bug: two lists of points, with commas inside and a space between, are read as one
- **Input:** `line A,B,C D,E,F; find ABE`
- **Right answer:** a refusal, with exit code 2, as `line ABC DEF` and `line A B C, D E F` get. NOTES.md says that `line`, `rays`, `around` and `circle` each take one list, and "what could be several is refused". Read as two lines, these facts leave ∠ABE open.
- **What it did:** it printed `∠ABE = 180°`, from "ABCDEF is a straight line, given on line 1", and exited with 0.

The other lists do the same. `circle A,B,C D,E,F; ACB = 40; find ADB` gives 40°, where two circles leave it open, and `rays O: A,B C,D` and `around O: A,B,C D,E,F` are accepted. So are `line ABC D E F` and `line A B C    D E F`. It can also turn a sound problem into a contradiction: `line A,E,B C,F,D; AB || CD; AEF = 70; find EFD` exits with 3, and gives 70° with two `line` facts. Three such lists, as in `line A,B,C D,E,F G,H,I`, are refused.

### For the owner to decide
README.md or NOTES.md allows each of these, but each could hurt a student.
1. **Impossible facts about tangents get an answer, with no warning.** Each of these exits with 0:
   - `circle A B C; tangent TA; rays A: B T C; TAB = 30; TAC = 40; find BAC` gives 70°, with the tangent between two chords.
   - `circle O: A B C; tangent TA SA; TAS = 50; find TAS` gives 50°, with two tangent lines at one point.
   - `circle O: A B C; tangent TA TB TC; ATB = 50; find AOB` gives 130°, with three tangents from one point.
2. **So do other impossible facts.** `triangle ABC; line B D C; AB = AC; BD = DC; BAD = 10; CAD = 30; find ADB` gives 100°, though congruence makes ∠BAD equal ∠CAD. `ABC + DEF = 360; ABP = 30; PBC = 40; find ABP` gives 30°, though ABC has to be straight.
3. **Two facts with no space between them are one chain.** `ABC = 40∠ACB = 50; find ACB` gives 1.25°. A paste that loses a line break would do that.
4. **A forgotten colon puts the center on the circle.** `circle O A B C; AOB = 100; find ACB` gives 100°, where the student expects 50°. Only the wording of step 1 shows it.
5. **Two names for one point can be called a contradiction.** `circle O: A B C; ACB = 90; line A M B; BAC = 30; MC = MA; find ABC OCM` exits with 3, since M turns out to be O, and nothing in the reply says that this is why.
6. **A tangent where two circles meet can't be stated.** `circle A B C; circle A B D; tangent DA` is refused, and that's a common textbook figure.

### What was tried
- About 48,000 generated problems: true facts about figures with coordinates, the same with one random fact added, and wholly random facts. Values for the true ones were compared with the coordinates. Each problem was rerun with its facts shuffled, its points renamed, its lists turned or reversed, and `BAC = 0` written as parallels, and each conflict was checked for a bystander. There was no wrong value, no difference and no panic.
- About 48,000 more, grown a fact at a time, with many angles of 0° and 180°. Each printed substitution was redone in exact fractions. No added fact lost a value, giving an answer back as a fact changed nothing, the facts outside all conflicts agreed, and joining the lines of an answered problem with `;` changed only its line numbers.
- Large figures: circles of up to 18 points, with and without `around`, tangents or a wrong angle; 36 rays round a point; 220 questions at once; a number of 20,000 digits. The slowest took 11 seconds, in line with README.md.
- By hand: textbook figures, empty parts, odd white space and line ends, unusual numbers, a file given twice, the output piped back in, a folder, a missing file, and a full or closed output.
