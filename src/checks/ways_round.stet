// Checks the steps that decide which way round a point is the shorter.
import big { Integer }
import /src/equation { Equation, Measure }
import /src/geometry { Figure, entails }
import /src/shapes { Angle, Rays, Triangle }
import /src/statement { Statement }
import ./algebra { Limits, is_multiple, is_ruled_out }
import ./reading { Name, equation_of, names_in, says, total }
import ./theorems
import ./turns { are_gaps, gaps, gaps_round, turn_one_way }

// The gaps that lead from one ray to another, and those that go on round to the first.
pub data Ways { this_way: List<Name>, other_way: List<Name> }

// The two ways make a full turn, and the angle between the rays is the shorter.
pub spec fn Ways.go_round(self, figure: Figure, whole: Name) -> Bool {
  (this, other) = (total(figure, @this_way), total(figure, @other_way))
  this + other == figure.degrees(360)
    and figure.angle(whole.0, whole.1, whole.2) == min(this, other)
}

proof fn shorter_way(figure: Figure, rays: Rays, names: [Name], i: Int, j: Int) {
  spec inner = total(figure, names[i..j])

  require figure.is_plane(), figure.satisfies(:around(rays)), 0 <= i < j < rays.ends.size
  require are_gaps(names, rays.vertex, rays.ends + [rays.ends[0]])

  claim figure.angle(rays.ends[i], rays.vertex, rays.ends[j])
    == min(inner, figure.degrees(360) - inner)
  claim figure.angle(rays.ends[j], rays.vertex, rays.ends[i])
    == min(inner, figure.degrees(360) - inner)

  (vertex, round) = (rays.vertex, rays.ends + [rays.ends[0]])
  is_clockwise = figure.goes_round(vertex, rays.ends, true)
  turns.gaps_add_up(figure, vertex, round, names, is_clockwise, i)
  turns.gaps_add_up(figure, vertex, round, names, is_clockwise, j)
  turns.swept_between(figure, vertex, round, is_clockwise, 0, i)
  turns.swept_between(figure, vertex, round, is_clockwise, i, j)
  turns.swept_between(figure, vertex, round, is_clockwise, j, names.size)
}

// This way goes in the order that the rays are listed, from the first arm of `whole` to its last.
pub fn find_ways(rays: Rays, whole: Name) -> Ways? {
  claim if result is some(ways) {
    every figure: Figure {
      if figure.is_plane() and figure.satisfies(:around(rays)) {
        ways.go_round(figure, whole)
          and (turn_one_way(figure, ways.this_way, true)
            or turn_one_way(figure, ways.this_way, false))
      }
    }
  }

  (from, to) = (try rays.ends.find(whole.0), try rays.ends.find(whole.2))
  if whole.1 != rays.vertex or from == to { return none }

  (i, j, names) = (min(from, to), max(from, to), gaps_round(rays))
  (inner, outer) = (copy names[i..j], names[j..] + names[..i])
  prove every figure: Figure {
    if figure.is_plane() and figure.satisfies(:around(rays)) {
      Ways { this_way: inner, other_way: outer }.go_round(figure, whole)
    }
  } by {
    shorter_way(figure, rays, names, i, j)
  }

  if from < to {
    Ways { this_way: inner, other_way: outer }
  } else {
    Ways { this_way: outer, other_way: inner }
  }
}

pub fn is_beside_straight_angle(stated: Statement, cited: [Statement]) -> Bool {
  claim if result { entails(cited, stated) }

  (:fan(run), [:around(rays), straight]) = (stated, cited) else return false
  whole = (run.ends[0], run.vertex, run.ends[run.ends.size - 1])
  ways = find_ways(rays, whole) else return false
  names = gaps(run.vertex, run.ends)
  if ways.this_way != names or not says(straight, [whole], [], 180) { return false }

  prove every figure: Figure {
    if figure.fits(cited) { figure.satisfies(stated) }
  } by {
    turns.gaps_add_up(figure, run.vertex, run.ends, names, true, names.size)
    turns.gaps_add_up(figure, run.vertex, run.ends, names, false, names.size)
  }

  true
}

// If the statement says that the gaps along one way round add up to an angle, returns the angle,
// and that way as `this_way`.
fn stated_way(stated: Statement, rays: Rays) -> (Name, Ways)? {
  claim if result is some((whole, ways)) {
    every figure: Figure {
      if figure.is_plane() and figure.satisfies(:around(rays)) {
        ways.go_round(figure, whole)
          and figure.satisfies(stated) == (total(figure, ways.this_way) <= figure.degrees(180))
      }
    }
  }

  for whole in names_in(stated) {
    ways = find_ways(rays, whole) else continue
    if says(stated, ways.this_way, [whole]) { return (whole, ways) }
  }

  none
}

pub fn is_within_half_turn(stated: Statement, cited: [Statement]) -> Bool {
  claim if result { entails(cited, stated) }

  [:around(rays), :equation(known)] = cited else return false
  (_, ways) = stated_way(stated, rays) else return false
  equation_of(ways.this_way, [], 180) is some(half_turn) and is_at_most(known, half_turn)
}

// Returns true if `known` gives the left side of `limit` a value that isn't above its right side.
fn is_at_most(known: Equation, limit: Equation) -> Bool {
  claim if result {
    every measure: Measure {
      if measure.degree > 0 and known.holds(measure) { limit.excess(measure) <= 0 }
    }
  }

  factor = known.angles.terms.first()?.factor else return false
  if factor.is_zero() { return false }

  rest = equation.combine(factor.abs(), limit, Integer.from_int(-factor.sign()), known)
  rest.angle_count() == 0 and not rest.degrees.negative
}

// If the other way round were shorter, it would be the angle. With the cited equation, that leads
// to `needed`, which is out of range.
pub fn is_no_shorter_way(stated: Statement, cited: [Statement], needed: Equation) -> Bool {
  claim if result { entails(cited, stated) }

  [:around(rays), :equation(known), ..] = cited else return false
  triangle: Triangle? = match cited[2..] {
    [] => none
    [:triangle(not_flat)] => not_flat
    else => return false
  }

  (whole, ways) = stated_way(stated, rays) else return false
  supposed = equation_of(ways.other_way, [whole]) else return false
  angle = Angle(whole.0, whole.1, whole.2)
  limits = Limits { triangle, below_straight: angle }
  if not leads_to(supposed, known, needed) or not is_ruled_out(needed, limits) { return false }

  prove every figure: Figure {
    if figure.fits(cited) { figure.satisfies(stated) }
  } by {
    theorems.measured(figure, angle)
    if not figure.satisfies(stated) {
      // Then the other way is the whole angle, and is under 180°.
      prove supposed.holds(figure.measure)
      prove limits.hold(figure)
    }
  }

  true
}

// Returns true if substituting `supposed` into the other two equations makes them say the same.
fn leads_to(supposed: Equation, known: Equation, needed: Equation) -> Bool {
  claim if result {
    every measure: Measure {
      if measure.degree > 0 and supposed.holds(measure) and known.holds(measure) {
        needed.holds(measure)
      }
    }
  }

  rest_known = substitute(supposed, known) else return false
  rest_needed = substitute(supposed, needed) else return false
  if rest_needed.angle_count() > 0 { return is_multiple(rest_known, rest_needed) }
  rest_known.angle_count() == 0 and not rest_known.degrees.is_zero()
}

// Solves `source` for its first angle, and substitutes that into `target`.
fn substitute(source: Equation, target: Equation) -> Equation? {
  claim if result is some(rest) {
    every measure: Measure {
      if source.holds(measure) { rest.holds(measure) == target.holds(measure) }
    }
  }

  first = try source.angles.terms.first()
  if first.factor.is_zero() { return none }
  equation.combine(first.factor, target, target.angles.factor(first.key).neg(), source)
}
