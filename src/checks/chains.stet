// Follows a chain of equal lengths, or of equal bearings.
import big { Integer }
import /src/shapes { Point }
import /src/sum { value_at }

// The two ends of a segment, in order.
pub type Ends = (Point, Point)

// All the members of a group have one value.
pub spec fn is_uniform(group: [Ends], values: SpecMap<Ends, Integer>) -> Bool {
  every a in group {
    every b in group { value_at(values, a) == value_at(values, b) }
  }
}

// Returns true if groups that overlap lead from `start` to `end`.
pub fn is_chained(groups: [List<Ends>], start: Ends, end: Ends) -> Bool {
  claim if result {
    every values: SpecMap<Ends, Integer> {
      if (every group in groups { is_uniform(group, values) }) {
        value_at(values, start) == value_at(values, end)
      }
    }
  }

  var reached = Set<Ends>(), size_before = 0
  reached.add(start)
  while reached.size > size_before {
    invariant all_chained(groups, start, reached)

    size_before = reached.size
    for group in reverse groups {
      if group.any(member => reached.has(member)) { reached.extend(group) }
    }
  }

  reached.has(end)
}

spec fn all_chained(groups: [List<Ends>], start: Ends, reached: Set<Ends>) -> Bool {
  every values: SpecMap<Ends, Integer>, member: Ends {
    if reached.has(member) and (every group in groups { is_uniform(group, values) }) {
      value_at(values, member) == value_at(values, start)
    }
  }
}
