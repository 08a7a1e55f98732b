// The theorems about circles, from the postulates. A circle's center is `o` throughout.
import /src/geometry { Figure }
import /src/shapes { Point }
import ./orders { is_inside, is_outside }
import ./sides
import ./theorems { is_bent }
import ./turns

// The two points are on one circle.
pub spec fn has_radii(figure: Figure, o: Point, a: Point, b: Point) -> Bool {
  a != o and b != o and figure.length(o, a) == figure.length(o, b)
}

// A chord turns from the radius at its start by a right angle and half of its arc. All the rest
// follows from this, which is just the base angles of the triangle that it makes with the center.
pub proof fn chord(figure: Figure, o: Point, a: Point, b: Point) {
  spec excess =
    2 * figure.bearing(o, a) + figure.degrees(180) + figure.turn(a, o, b) - 2 * figure.bearing(a, b)

  require figure.is_plane(), has_radii(figure, o, a, b), a != b

  claim figure.turn(a, o, b) > 0
  claim excess == 0 or excess == figure.degrees(720)

  theorems.both_ways(figure, o, a)
  theorems.both_ways(figure, a, b)
  theorems.postulates(figure, o, a, b)
  theorems.postulates(figure, a, o, b)
}

// The way round a circle from `a` comes to `b` before `c`.
pub spec fn come_in_order(
  figure: Figure,
  o: Point,
  a: Point,
  b: Point,
  c: Point,
  is_clockwise: Bool,
) -> Bool {
  has_radii(figure, o, a, b)
    and has_radii(figure, o, a, c)
    and 0 < figure.gap(a, o, b, is_clockwise) < figure.gap(a, o, c, is_clockwise)
}

// The turn from one chord to another is half of the arc between their far ends.
pub proof fn between_chords(
  figure: Figure,
  o: Point,
  a: Point,
  b: Point,
  c: Point,
  is_clockwise: Bool,
) {
  require figure.is_plane(), come_in_order(figure, o, a, b, c, is_clockwise)
  claim 2 * figure.gap(b, a, c, is_clockwise)
    == figure.gap(a, o, c, is_clockwise) - figure.gap(a, o, b, is_clockwise)

  chord(figure, o, a, b)
  chord(figure, o, a, c)
}

// The three arcs between the points make a full turn, and each is twice the angle opposite it.
pub spec fn is_inscribed(
  figure: Figure,
  o: Point,
  a: Point,
  b: Point,
  c: Point,
  is_clockwise: Bool,
) -> Bool {
  (ab, bc, ca) = (
    figure.gap(a, o, b, is_clockwise),
    figure.gap(b, o, c, is_clockwise),
    figure.gap(c, o, a, is_clockwise),
  )
  ab > 0
    and bc > 0
    and ca > 0
    and ab + bc + ca == figure.degrees(360)
    and 2 * figure.angle(a, c, b) == 2 * figure.angle(b, c, a) == ab
    and 2 * figure.angle(b, a, c) == 2 * figure.angle(c, a, b) == bc
    and 2 * figure.angle(c, b, a) == 2 * figure.angle(a, b, c) == ca
}

pub proof fn inscribed(figure: Figure, o: Point, a: Point, b: Point, c: Point, is_clockwise: Bool) {
  require figure.is_plane(), come_in_order(figure, o, a, b, c, is_clockwise)
  claim is_inscribed(figure, o, a, b, c, is_clockwise)

  between_chords(figure, o, a, b, c, is_clockwise)
  between_chords(figure, o, b, c, a, is_clockwise)
  between_chords(figure, o, c, a, b, is_clockwise)
}

// Three different points are on one circle.
pub spec fn are_on_circle(figure: Figure, o: Point, a: Point, b: Point, c: Point) -> Bool {
  has_radii(figure, o, a, b) and has_radii(figure, o, a, c) and a != b and b != c and a != c
}

// Three points come in order one way round or the other.
pub proof fn one_way_round(figure: Figure, o: Point, a: Point, b: Point, c: Point) {
  require figure.is_plane(), are_on_circle(figure, o, a, b, c)
  claim come_in_order(figure, o, a, b, c, true) != come_in_order(figure, o, a, b, c, false)

  chord(figure, o, a, b)
  chord(figure, o, a, c)
  chord(figure, o, b, c)
}

pub proof fn at_center(figure: Figure, o: Point, a: Point, b: Point, c: Point) {
  spec central = figure.angle(a, o, b)
  spec doubled = 2 * figure.angle(a, c, b)

  require figure.is_plane(), are_on_circle(figure, o, a, b, c)

  claim 0 < doubled < figure.degrees(360)
  claim central == min(doubled, figure.degrees(360) - doubled)
  claim if is_outside(figure, a, o, b, c) { central == doubled }
  claim if is_inside(figure, a, o, b, c) { central + doubled == figure.degrees(360) }

  is_clockwise = come_in_order(figure, o, a, b, c, true)
  one_way_round(figure, o, a, b, c)
  inscribed(figure, o, a, b, c, is_clockwise)
}

// From position `first` on, the way round from `a` meets the ends in turn.
pub spec fn are_met_in_turn(
  figure: Figure,
  o: Point,
  a: Point,
  ends: [Point],
  first: Int,
  is_clockwise: Bool,
) -> Bool {
  first >= 0 and every at in first + 1..ends.size {
    come_in_order(figure, o, a, ends[at - 1], ends[at], is_clockwise)
  }
}

// Chords in the circle's order sweep out half of the arc between their ends.
pub proof fn swept_by_chords(
  figure: Figure,
  o: Point,
  a: Point,
  ends: [Point],
  first: Int,
  last: Int,
  is_clockwise: Bool,
) {
  spec swept = figure.sweep(a, ends[..last + 1], is_clockwise)
    - figure.sweep(a, ends[..first + 1], is_clockwise)

  require figure.is_plane(), 0 <= first <= last < ends.size
  require are_met_in_turn(figure, o, a, ends, first, is_clockwise)
  decreases last

  claim 2 * swept
    == figure.gap(a, o, ends[last], is_clockwise) - figure.gap(a, o, ends[first], is_clockwise)

  if first < last {
    swept_by_chords(figure, o, a, ends, first, last - 1, is_clockwise)
    between_chords(figure, o, a, ends[last - 1], ends[last], is_clockwise)
  }
}

// The way round the circle that the tangent's ray from `a` through `t` sets off in.
pub spec fn sets_off_clockwise(figure: Figure, o: Point, t: Point, a: Point) -> Bool {
  figure.turn(t, a, o) == figure.degrees(90)
}

// The turn from a tangent to a chord is half of the chord's arc.
pub proof fn tangent_to_chord(figure: Figure, o: Point, t: Point, a: Point, b: Point) {
  spec is_clockwise = sets_off_clockwise(figure, o, t, a)

  require figure.is_plane(), has_radii(figure, o, a, b), a != b
  require figure.angle(t, a, o) == figure.degrees(90)

  claim 2 * figure.gap(t, a, b, is_clockwise) == figure.gap(a, o, b, is_clockwise)
  claim figure.angle(t, a, b) == figure.gap(t, a, b, is_clockwise)
  claim is_bent(figure, t, a, b) and t != b

  theorems.both_ways(figure, o, a)
  chord(figure, o, a, b)
}

// The angle between two chords is the difference of their angles with a tangent, and never the sum.
pub proof fn chords_on_one_side(figure: Figure, o: Point, t: Point, a: Point, b: Point, c: Point) {
  require figure.is_plane(), are_on_circle(figure, o, a, b, c)
  require figure.angle(t, a, o) == figure.degrees(90)
  claim not is_inside(figure, b, a, c, t)

  tangent_to_chord(figure, o, t, a, b)
  tangent_to_chord(figure, o, t, a, c)
}

pub proof fn alternate_segment(figure: Figure, o: Point, t: Point, a: Point, b: Point, c: Point) {
  spec is_clockwise = sets_off_clockwise(figure, o, t, a)

  require figure.is_plane(), are_on_circle(figure, o, a, b, c)
  require figure.angle(t, a, o) == figure.degrees(90), is_outside(figure, t, a, b, c)

  claim come_in_order(figure, o, a, b, c, is_clockwise)
  claim figure.angle(t, a, b) == figure.angle(a, c, b)

  tangent_to_chord(figure, o, t, a, b)
  tangent_to_chord(figure, o, t, a, c)
  one_way_round(figure, o, a, b, c)

  // If the circle came to `c` first, that chord would be inside the angle.
  prove come_in_order(figure, o, a, b, c, is_clockwise)
  inscribed(figure, o, a, b, c, is_clockwise)
}

// Two tangents make equal angles with the chord between them.
pub proof fn equal_tangents(figure: Figure, o: Point, t: Point, a: Point, b: Point) {
  require figure.is_plane(), has_radii(figure, o, a, b), a != b, t != a, t != b
  require figure.angle(t, a, o) == figure.degrees(90), figure.angle(t, b, o) == figure.degrees(90)
  claim figure.length(t, a) == figure.length(t, b) and is_bent(figure, a, t, b)

  tangent_to_chord(figure, o, t, a, b)
  tangent_to_chord(figure, o, t, b, a)
  theorems.three_angles(figure, t, a, b)
  sides.isosceles(figure, t, a, b)
}

// Two tangents that meet set off opposite ways round the circle.
pub proof fn opposite_ways(figure: Figure, o: Point, t: Point, a: Point, b: Point) {
  require figure.is_plane(), has_radii(figure, o, a, b), a != b, t != a, t != b
  require figure.angle(t, a, o) == figure.degrees(90), figure.angle(t, b, o) == figure.degrees(90)
  claim sets_off_clockwise(figure, o, t, a) != sets_off_clockwise(figure, o, t, b)

  // Otherwise their angles with the chord would total 180°, and leave none for the angle at `t`.
  tangent_to_chord(figure, o, t, a, b)
  tangent_to_chord(figure, o, t, b, a)
  theorems.three_angles(figure, t, a, b)
}

// The line to the center halves the angle between two tangents, and the one between their radii.
pub spec fn is_halved(figure: Figure, o: Point, t: Point, a: Point, b: Point) -> Bool {
  figure.angle(a, t, b) == 2 * figure.angle(a, t, o) == 2 * figure.angle(b, t, o)
    and figure.angle(a, o, b) == 2 * figure.angle(a, o, t) == 2 * figure.angle(b, o, t)
}

pub proof fn kite(figure: Figure, o: Point, t: Point, a: Point, b: Point) {
  require figure.is_plane(), has_radii(figure, o, a, b), a != b, t != a, t != b
  require figure.angle(t, a, o) == figure.degrees(90), figure.angle(t, b, o) == figure.degrees(90)
  claim is_halved(figure, o, t, a, b)

  equal_tangents(figure, o, t, a, b)

  // This is the only use of the fifth postulate.
  prove figure.is_plane_across(a, b, t, o)
  prove figure.is_plane_across(a, b, o, t)
  theorems.three_angles(figure, t, a, o)
  chord(figure, o, a, b)
}
