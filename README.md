# Angle chasing with reasons

This command is for geometry students who need to justify an answer as well as find it. You list the facts about a figure and ask for an angle. It prints the angle's value with a numbered argument, which gives the reason for every step. If it can't, it says that its rules leave the angle open, or shows which of your facts contradict each other.

## Running it
Build the program in this folder, and give it a file that holds a problem:

    stet build
    tmp/main examples/bisector.txt

That file says:

    # In the isosceles triangle ABC, the bisector of the angle at B meets AC at D.
    triangle ABC
    line A D C
    rays B: A D C
    AB = AC
    BAC = 40
    ABD = DBC
    find BDC

The program prints:

    ∠BDC = 75°

       1.  ADC is a straight line               given on line 3
       2.  BA, BD, BC are in order within 180°  given on line 4
       3.  AB = AC                              given on line 5
       4.  ∠BAC = 40°                           given on line 6
       5.  ∠ABD = ∠CBD                          given on line 7
       6.  ∠ABC + ∠ACB + ∠BAC = 180°            angle sum of triangle ABC
       7.  ∠ABC + ∠ACB = 140°                   substitute (4) into (6)
       8.  ∠ABC = ∠ACB                          base angles of isosceles triangle ABC (3)
       9.  ∠ABC = 70°                           substitute (7) into (8)
      10.  ∠ACB = 70°                           substitute (9) into (8)
      11.  ∠ACB = ∠BCD                          two names for one angle (1)
      12.  ∠BCD = 70°                           substitute (10) into (11)
      13.  ∠ABC = ∠ABD + ∠CBD                   adjacent angles add up (2)
      14.  ∠ABD = 35°                           substitute (5, 9) into (13)
      15.  ∠CBD = 35°                           substitute (14) into (5)
      16.  ∠BCD + ∠BDC + ∠CBD = 180°            angle sum of triangle BCD
      17.  ∠BDC = 75°                           substitute (12, 15) into (16)

With no file, it reads standard input, so you can try a short problem like this:

    echo 'triangle ABC; AB = AC; BAC = 40; find ABC' | tmp/main

It exits with 0 if every angle is found, 1 if one is left open, 2 if the problem can't be read, 3 if the facts contradict each other, and 4 if the output can't be written. A closed pipe ends it quietly with 141.

## What it knows
The program works with triangles, straight lines, parallels, equal sides, the order of the rays at a point, circles and tangents. Apart from the rules about [circles](#circles), it knows these:
- A triangle's angles add up to 180°, and an exterior angle equals the sum of the two opposite it.
- Angles on a straight line add up to 180°, and those round a point to 360°. Adjacent angles add up, and vertically opposite ones are equal.
- At parallels, alternate angles are equal, corresponding angles are equal, and co-interior angles add up to 180°.
- Equal sides of a triangle give equal angles, and equal angles give equal sides.
- An angle of 180° makes a straight line. One of 0° has both arms on one ray, so `BAC = 0` says the same as `AB || AC`.

It solves the resulting equations exactly. A step of algebra says "substitute" if an angle of the equations that it cites cancels, or if it sets equal two amounts that equal the same number. Otherwise it says "add" if it's their plain sum, left sides with left and right with right, and else "combine".

The program can't see your drawing, so if an angle is left open, first check that you've said which rays lie between which.

## Writing a problem
Write facts and questions in any order, each on a line of its own or with `;` between them. `#` starts a comment. A point is a capital letter, perhaps with a number or primes, such as `A`, `P1` or `B'`.

| Write | It says |
|-|-|
| `triangle ABC ABD` | Each of these is a triangle, so its corners aren't on one line. |
| `line A D C` | These points are on a straight line, in this order. |
| `AB \|\| DC` | These are parallel, **and A to B points the same way as D to C**. The parallelogram ABCD has `AB \|\| DC` and `AD \|\| BC`. |
| `AB = AC` | These sides are equal. |
| `rays B: A D C` | The rays BA, BD and BC come in this order, **within 180°**. Use this at a corner. |
| `around P: A B C` | The rays PA, PB and PC come in this order all the way round P, **with no gap above 180°**. |
| `circle A B C D` | Three or more points are on one circle, **in this order**, either way round. |
| `circle O: A B C` | The same, with center O. One point is enough. |
| `tangent TA TB` | Each line touches a circle at its **second** point. That has to be on exactly one circle, whose `circle` fact doesn't name T. |
| `ABC = 40` | The angle at B is 40°. Any linear equation will do, such as `ABD = DBC`, `ABC = 2 ACB - 7.5` or `∠ABC + angle ACB = 180/7°`. |
| `find BDC` | Work out this angle. You can ask for several. |

Rays can be listed clockwise or counterclockwise. `=` and `||` can be chained, as in `AB = BC = CA`.

## Circles
The file examples/circle.txt has a circle and a tangent:

    # The tangent at A meets the chord BC, produced, at T.
    circle A B C D
    tangent TA
    line T B C
    ATB = 40
    TAB = 30
    find BDC

For that, `tmp/main examples/circle.txt` prints:

    ∠BDC = 80°

       1.  A, B, C, D are in order on a circle  given on line 2
       2.  TA is a tangent at A                 given on line 3
       3.  TBC is a straight line               given on line 4
       4.  ∠ATB = 40°                           given on line 5
       5.  ∠BAT = 30°                           given on line 6
       6.  ∠BAT = ∠ACB                          alternate segment (1, 2, 3)
       7.  ∠ACB = 30°                           substitute (5) into (6)
       8.  ∠ABC = ∠ATB + ∠BAT                   exterior angle of triangle ABT (3)
       9.  ∠ABC = 70°                           substitute (4, 5) into (8)
      10.  ∠ABC + ∠ACB + ∠BAC = 180°            angle sum of triangle ABC
      11.  ∠BAC = 80°                           substitute (7, 9) into (10)
      12.  ∠BAC = ∠BDC                          angles in the same segment (1)
      13.  ∠BDC = 80°                           substitute (11) into (12)

A problem may have several circles. You needn't say that three points on a circle make a triangle, that the chords from a point come in the circle's order, or that radii are equal. The other rules are: angles in the same segment, opposite angles of a cyclic quadrilateral, the angle in a semicircle, the angle at the center, a tangent meeting its radius, the alternate segment, and two tangents from one point. Any other point that's known to be on a tangent's line serves as T does.

These tangents are contradictions:
- One that runs between two chords, as in `tangent TA` with `rays A: B T C` or `line B T C`.
- Two at one point, as in `tangent TA SA`, if TAS is a known triangle, or ∠TAS has any value but 0° or 180°.
- Three from one point to one circle, as in `tangent TA TB TC`.

Two things are never guessed:
- **Which side of a chord the center is on.** The angle at the center needs the order of the radii, as in `around O: A B C` or `rays O: A C B`, or a value for the angle on the circle.
- **Which way a tangent runs.** The alternate segment needs the tangent's order with any two chords, as in `rays A: T B C` or `line T B C`.

## Fine points of writing
Each part of a line is read as if it had a line of its own, and an empty part is ignored. Line numbers stay those of your file, so several steps may be "given on line 1". A comment runs to the end of the line, semicolons and all.

Between two `=` signs, a number may not be followed by white space and then an angle, since `ABC = 40 ACB = 50` could be two facts. So write `ABC = 2 * ACB = 80` or `ABC = 2ACB = 80`. Before the first `=` and after the last, `2 ACB` is fine. The rule goes by the white space alone, so `ABC=40ACB=50` is still a chain, in which ∠ABC is 40 times ∠ACB.

`line`, `rays`, `around` and `circle` each take one list of points, and every gap in it has to be written exactly alike, spaces included. So `ABC`, `A B C` and `A, B, C` are fine, and `AB C`, `A, B,C` and `A,B,C D,E,F` are refused. Evenly spaced points are always one list: `line A B C D E F` is one line, even if you meant two.

A `circle` with no colon may not start at a point with the letter O (`O`, `O1`, `O'`), since `circle O A B C` has probably lost its colon. If O really is on the circle, write `circle A B C O`. No other letter is suspected, so `circle M A B C` puts M on the circle.

## Limits
**The rules don't cover all of geometry.**
- The program doesn't know about congruence or similarity.
- An answer doesn't show that your figure exists. Facts can be impossible for a reason beyond these rules, such as congruence or the law of sines, and that isn't noticed.
- Every angle is from 0° to 180°, but that range alone gives no value. So `ABC + DEF = 0` leaves both angles open. `ABC + DEF = 360` isn't seen to make both straight, and is answered even beside `ABP = 30; PBC = 40`.
- Points with different names are taken to be different points. So if your M turns out to be your O, true facts may be called contradictory.
- Circles are never merged or discovered. `circle A B C D` and `circle A B C E` aren't seen to be one circle, and equal sides or angles never put points on one.
- A tangent at a point where two circles meet can't be stated.

**A reason can be true but oddly worded.**
- A flat triangle may be named in a reason. For example, `circle U: J Q Y P; JPY = 90; find YJU` cites "isosceles triangle JUY", though JUY is a diameter.
- The equation in "a shorter way round would need …" may be a multiple of the real one.

**Large figures can be slow.** A textbook figure takes milliseconds, and a grid of 49 points takes about a second.
- The time grows steeply if every point is joined to every other. A regular polygon with all its diagonals takes 3 seconds with 12 corners, and a minute with 18.
- Angles of 0° join points too. Two lines that run along one ray take a second with 12 points each, and up to 20 seconds with 20.
- A circle of eight points with two tangents takes under a second. With `around` at its center, one of 12 points takes a second, and one of 20 takes half a minute.
- A long line that's given in overlapping pieces is slow if it has a parallel. It takes 12 seconds with 20 points.
- One wrong angle can make a large figure much slower.

## What is proved, and what is only tested
### Checked on every run, by checks that are proved
The code that searches for an argument isn't proved. Instead, each result is checked before it's printed, and those checks are proved (src/check.stet and src/solution.stet). If a result failed one, the program would stop and print no answer. All of this holds for a result that passes:
- A step that's "given on line N" is a statement that was read from line N.
- Every other step, of geometry or of algebra, is true of any figure that the steps it cites are true of. It cites only earlier steps, and every step leads to the last.
- In any figure that your facts describe, the angle has exactly the value that was found.
- The facts that are listed as a conflict are just those that its argument rests on, and no figure has them all. So facts that are true of some figure are never called contradictory.
- There are answers only if the rules found no contradiction, and some sizes from 0° to 180° satisfy all the equations that they found, with no known triangle flat.
- An angle is called open only if those equations have two solutions that differ on it. One of them may have angles outside 0° to 180°.

### What the proofs assume
The proofs take points with different names to be different points. They take a figure to be a compass bearing and a length from each point to each other (src/geometry.stet). The rules are proved from five postulates, which are assumed:
1. The way back has the same length, which isn't zero, and the opposite bearing.
2. Going straight on keeps the bearing, and adds the lengths.
3. If C is to the right of AB, then A is to the right of BC.
4. In a triangle, two sides are equal just when the angles opposite them are.
5. If P and Q are each as far from A as from B, then PQ makes equal angles with PA and PB. Only the halving of the angles between two tangents, and between their radii, needs this.

Circles bring two more assumptions, which are what their facts are taken to mean:
- Every circle has a center among the figure's points, even if you don't name it. The circle's points are equally far from that, and their radii come in the listed order.
- A tangent is the line at right angles to the radius. So "tangent meets radius" is assumed, and the other rules about circles are proved.

Bearings and lengths are whole numbers of a unit, which can be as small as you like. So the proofs don't directly cover a figure with an irrational one, and most have one, such as a square with its diagonal. That the rules hold for those too is only tested.

### Only tested
Every run checks that a step is a use of the very rule that it names, in the triangle that it names, though all algebra is one rule to that check. The proof shows that the step follows, and not that its name is the right one, so that part of the check is only tested.

The rest of these are tested too, and not proved:
- Real figures obey the postulates, and a fact about triangles, lines, parallels, sides, rays, circles or tangents means to the proofs what it means in a figure. Both are tried on generated figures with coordinates.
- No fact is left out and no rule is left unapplied, which could leave an angle open or hide a contradiction. On generated problems of up to seven points, the equations and contradictions have to be those of a slow model that tries every rule on every choice of points. It shares the program's algebra, but none of its rules.
- As much follows from `BAC = 0` as from `AB || AC`, and as much follows from a circle's list wherever it starts and whichever way it goes. Both are tried on generated problems.
- Joining lines with `;` changes nothing in a reply but its line numbers, and nothing in a refusal but its lines and columns. That's tried on generated problems too.
- "Substitute", "add" or "combine" is the right word for a step. A test redoes the printed steps of generated problems.
- The checks never stop a fair result.
- These rules could spare none of a conflict's facts, and separate conflicts are all reported.
- The problem is read correctly. That includes splitting its lines at `;`, refusing uneven gaps or a lost colon, and finding each tangent's circle.
- The exit code is right, and the steps, the value, the hints and the reminders are printed correctly. Each reason's words are pinned by an example.

To run the proofs and the tests yourself, use `stet prove` and `stet test --scripts`.

## The code
The modules are in src/, and a problem goes through them in this order:
1. `parse` reads the text, with the help of `parsers/` for points, lists and equations. `problem` has the types that it fills in.
2. `chase` works in rounds, until nothing new turns up. A round applies the rules in `rules/`, solves their equations, and discovers new facts from the result. `elimination` does the solving, and `ranges` keeps angles within 0° to 180°.
3. `explain` picks out one argument, with the help of `shorten` and `algebra`. If there's a contradiction, `conflict` narrows it down.
4. `check` checks an argument, using `checks/` for each rule, with the theorems about circles in `checks/arcs`. `solution` checks that nothing more follows from the equations. `geometry` says what the proofs mean by a figure.
5. `report` words the result, and `methods` names its steps of algebra.

The comment on `Chase.run` says which stage of a round a new rule belongs in. The rule also needs a check in `checks/`, a line in the slow model (src/plain_chase.tests) and an example of its words (src/report.tests). Keep those apart from the rule's own code, or one slip would change both. Tests share the helpers in src/asking.tests and src/checks/stating.tests.
