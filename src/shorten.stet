// Takes bystanders out of a cycle, so that its witness is easier to follow.

import ./anomaly { Dependency, Level, kind_of_cycle }
import ./links { Links }

// Drops each transaction whose two neighbors have a dependency of their own, unless it would then
// take a stronger level to forbid the cycle. The result begins at its lowest transaction.
pub fn shorten(take cycle: List<Dependency>, links: Links) -> List<Dependency> {
  level = kind_of_cycle(cycle).level
  var ring = Deque.of(cycle), tried = 0
  while ring.size > 2 and tried < ring.size {
    if links.between(ring[0].source(), ring[1].target()) is some(shortcut)
        and is_forbidden_at(level, ring[ring.size - 1], shortcut)
        and is_forbidden_at(level, shortcut, ring[2]) {
      ring.pop_front()
      ring[0] = shortcut

      // The transaction before the shortcut has a new neighbor, so it's tried next.
      ring.push_front(ring.remove(ring.size - 1))
      tried = 0
    } else {
      ring.push_back(ring.remove(0))
      tried += 1
    }
  }

  short = ring.into_list()
  first = short.find_min_by(step => step.source()) else panic("a cycle isn't empty")
  short[first..] + short[..first]
}

// A cycle's level is the strongest of those of its neighboring pairs.
fn is_forbidden_at(level: Level, first: Dependency, second: Dependency) -> Bool {
  level.is_at_least(kind_of_cycle([first, second]).level)
}
