// Checks the steps about the order of the rays at a point.
import /src/geometry { Figure, entails }
import /src/statement { Statement }
import ./reading { ends_in, names_in, says }
import ./turns { gaps_round }

pub fn is_adjacent_angles(stated: Statement, cited: [Statement]) -> Bool {
  claim if result { entails(cited, stated) }

  [:fan(rays)] = cited else return false
  (vertex, ends) = (rays.vertex, rays.ends)
  [i, j, k] = Set.of(ends_in(stated)).filter_map(end => ends.find(end)).sorted() else return false
  if not (i < j < k < ends.size) { return false }

  (a, b, c) = (ends[i], ends[j], ends[k])
  if not says(stated, [(a, vertex, b), (b, vertex, c)], [(a, vertex, c)]) { return false }
  prove every figure: Figure {
    if figure.fits(cited) { figure.satisfies(stated) }
  } by {
    turns.adjacent(figure, rays, i, j, k)
  }

  true
}

pub fn is_angles_at_a_point(stated: Statement, cited: [Statement]) -> Bool {
  claim if result { entails(cited, stated) }

  cited is [:around(rays)] and says(stated, gaps_round(rays), [], 360)
}
