// Picks a few short cycles out of each level's graph.

import graph { Components, Graph }
import ./anomaly { Dependency, Evidence, Kind, Level, after, kind_of_cycle }
import ./links { Links }
import ./precedence { Precedence }
import ./shorten { shorten }

// Each search takes time linear in its tangle, so a fixed number keeps the total linear.
const searches_per_tangle = 32

// A tangle is a strongly connected component of a level's graph, and can hold exponentially many
// cycles. For each level up to `strongest`, and each of its tangles, this returns the shortest
// cycle that was found of each kind that belongs to that level. A cycle that a weaker level forbids
// is left to the search of that level's graph.
pub fn find(links: Links, strongest: Level) -> List<Evidence> {
  var found = List<Evidence>()
  for level in Level.all.filter(level => strongest.is_at_least(level)) {
    precedence = links.precedence(level)
    components = precedence.graph.strongly_connected_components()
    for component in 0..components.count {
      if components.members(component).size == 1 { continue }
      rings = rings_in(precedence, components, component)
      for _, cycle in shortest_of_each_kind(rings, links, level) { found.push(:cycle(cycle)) }
    }
  }

  found
}

fn shortest_of_each_kind(
  rings: [List<Size>],
  links: Links,
  level: Level,
) -> Map<Kind, List<Dependency>> {
  claim every ring in rings {
    if witness_for(ring, links) returns cycle and is_sought(cycle, links, level) returns sought {
      not sought or is_matched(cycle, result)
    }
  }

  claim every kind, cycle in result { kind_of_cycle(cycle) == kind and kind.level == level }

  var shortest = Map<Kind, List<Dependency>>()
  for ring in rings {
    cycle = witness_for(ring, links)
    if not is_sought(cycle, links, level) { continue }
    kind = kind_of_cycle(cycle)
    if shortest.get(kind) is not some(best) or cycle.size < best.size { shortest[kind] = cycle }
  }

  shortest
}

// A cycle that doesn't need the marks is left to the search without them.
fn is_sought(cycle: [Dependency], links: Links, level: Level) -> Bool {
  claim if result { kind_of_cycle(cycle).level == level }
  claim if not links.has_marks() { result == (kind_of_cycle(cycle).level == level) }

  kind_of_cycle(cycle).level == level and not links.is_forbidden_unmarked(cycle, level)
}

// Whether a cycle of this one's kind was kept that's no longer than it.
spec fn is_matched(cycle: [Dependency], kept: Map<Kind, List<Dependency>>) -> Bool {
  kept.get(kind_of_cycle(cycle)) is some(best) and best.size <= cycle.size
}

fn witness_for(ring: [Size], links: Links) -> List<Dependency> {
  shorten(linked(ring, links), links)
}

// The transactions on a shortest cycle through each of a few nodes, spread evenly over the tangle.
fn rings_in(precedence: Precedence, components: Components, component: Size) -> List<List<Size>> {
  members = components.members(component)
  tangle = subgraph(precedence.graph, members)
  starts = List
    .filled_by(members.size, at => at)
    .filter(at => precedence.transaction_at(members[at]) is not none)
  var rings = List<List<Size>>()
  for at in 0..starts.size by starts.size.ceil_div(searches_per_tangle) {
    start = starts[at]

    // The search may test a node once for each edge into it, so the test can't scan its edges.
    leads_back = List.filled_by(members.size, node => tangle.successors(node).has(u32(start)))
    path = tangle.shortest_path(start, node => leads_back[node])
      else panic("every node of a tangle is on a cycle")
    rings.push(first_loop(path.filter_map(node => precedence.transaction_at(members[node]))))
  }

  rings
}

// The edges among some nodes, which are numbered by their positions in `members`.
fn subgraph(whole: Graph, members: [u32]) -> Graph {
  positions = Map.of_pairs(List.filled_by(members.size, at => (members[at], at)))
  Graph.of(members, (edit edges, member) => {
    for target in whole.successors(member) {
      if positions.get(target) is some(position) { edges.add(position) }
    }
  })
}

// Under snapshot isolation a transaction has two nodes, so a path can pass it twice. If that's at
// once, it counts once. If not, the part in between is a shorter cycle.
fn first_loop(take path: List<Size>) -> List<Size> {
  path.dedup()
  var positions = Map<Size, Size>()
  for at, transaction in path {
    if positions.get(transaction) is some(first) { return copy path[first..at] }
    positions[transaction] = at
  }

  path
}

fn linked(ring: [Size], links: Links) -> List<Dependency> {
  List.filled_by(ring.size, at => {
    links.between(ring[at], ring[after(at, ring.size)]) else panic("every edge has its evidence")
  })
}
