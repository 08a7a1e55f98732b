// A relation that passes along a chain, such as "is as long as", with the finding behind each link.

data Link<K> { to: K, position: Int }

pub type Links<K: Key> { links_from: Map<K, List<Link<K>>> }

pub fn new<K: Key + Plain>() -> Links<K> { Links { links_from: Map() } }

pub fn Links.add<K: Key + Plain>(edit self, a: K, b: K, position: Int) {
  @links_from.get_or_insert(a, []).push(Link { to: b, position })
  @links_from.get_or_insert(b, []).push(Link { to: a, position })
}

// Everything else that a chain leads to.
pub fn Links.linked_to<K: Key + Plain>(self, start: K) -> List<K> { @ways_back(start).keys() }

// Returns the positions of the findings along a shortest chain between two different things.
pub fn Links.chain<K: Key + Plain>(self, start: K, end: K) -> List<Int>? {
  ways_back = @ways_back(start)
  var positions = List<Int>(), at = end
  while at != start {
    link = try ways_back.get(at)
    positions.push(link.position)
    at = link.to
  }

  positions
}

// Searches breadth first, and returns the link toward `start` from everything that it reaches.
fn Links.ways_back<K: Key + Plain>(self, start: K) -> Map<K, Link<K>> {
  var ways_back = Map<K, Link<K>>(), waiting = Deque<K>()
  waiting.push_back(start)
  while waiting.pop_front() is some(at) {
    links = @links_from.get(at) else continue
    for link in links {
      if link.to == start or ways_back.has(link.to) { continue }
      ways_back[link.to] = Link { to: at, position: link.position }
      waiting.push_back(link.to)
    }
  }

  ways_back
}
