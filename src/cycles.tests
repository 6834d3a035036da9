import random
import ./drawn/wiring { Edge, Wire, random_tangle, ring_of, wired }
import ./facts { facts_in }
import ./history { History }
import ./notation { history_of }
import ./search { find_anomalies }

// A history whose cycles are all forbidden at this level, and at no weaker one.
fn history_with(count: Size, edges: [Edge], level: Level) -> History<Text> {
  wire = if level is :read_committed { Wire.saw } else { Wire.missed }
  wired(count, edges.map(((source, target)) => (source, target, wire)))
}

fn witness_sizes(count: Size, edges: [Edge], level: Level) -> List<Int> {
  find_anomalies(history_with(count, edges, level), level)
    .map(found => if found.witness.evidence is :cycle(steps) { steps.size } else { 0 })
}

// Extends every walk by a step, until one of them is back where it began.
fn shortest_cycle(edges: [Edge]) -> Int {
  var walks = Set.of(edges), length = 1
  while not walks.any(((start, end)) => start == end) {
    walks = Set.of(walks.keys().flat_map(((start, end)) => {
      edges.filter(edge => edge.0 == end).map(edge => (start, edge.1))
    }))

    length += 1
  }

  length
}

test "a tangle of up to 32 transactions gives its shortest cycle" (seed: u64) {
  var rng = random.new(seed)
  count = rng.between(2, 32)
  edges = random_tangle(edit rng, count)
  for level in [Level.read_committed, :serializable] {
    expect witness_sizes(count, edges, level) == [shortest_cycle(edges)]
  }
}

test "a short cycle is found wherever it is in a tangle of 32" {
  (at, level) = (each(0..31), each(Level.read_committed, Level.serializable))
  expect witness_sizes(32, ring_of(32) + [(at + 1, at)], level) == [2]
}

test "the searches of a larger tangle leave no thirty-second of it out" {
  // Only a search from one of these ten transactions can find their cycle.
  at = each(0..311)
  expect witness_sizes(320, ring_of(320) + [(at + 9, at)], :read_committed) == [10]
}

test "however large a tangle is, it gets at most 32 searches" {
  count = each(2, 31, 32, 33, 63, 64, 65, 1000)

  // At serializable there's a relay on each edge, which mustn't use up a search.
  level = each(Level.read_committed, Level.serializable)
  history = history_with(count, ring_of(count), level)
  facts = facts_in(history)
  precedence = Precedence.new(facts.times, facts.orders, level)
  components = precedence.graph.strongly_connected_components()
  searches = rings_in(precedence, components, components.labels[0]).size
  expect if count <= 32 { searches == count } else { 16 < searches <= 32 }
}

test "a tangle gives the shortest cycle of each kind, and not just of one" {
  // T0 is on four cycles: a read skew with T1 and T2, one with T3, a lost update with T4, and a
  // long fork with T5, T6 and T7.
  history = history_of(
    "a+1 c= d+1 e+1 f= f+1 g+1 j+1; a=1 b+1; b=1 c+1; d=1 e=; f= f+2; g=1 h=; h+1 i+1; i=1 j="
  )

  found = find_anomalies(history, :snapshot_isolation).map(it => {
    (it.kind, if it.witness.evidence is :cycle(steps) { steps.size } else { 0 })
  })

  expect Set.of(found) == Set.of([(Kind.read_skew, 2), (Kind.lost_update, 2), (Kind.long_fork, 4)])
}
