// Makes histories from graphs, to get shapes of cycle that a faulty store seldom gives.
import random { Rng }
import ../history { History }
import ../notation { history_of }

// What the source and the target each do to a key, to make one kind of dependency.
pub table Wire    | source: Str | target: Str {
  appended_before | "K+1"       | "K+2 K=1,2"
  saw             | "K+1"       | "K=1"
  overwrote       | "K= K+2"    | "K+1"
  missed          | "K="        | "K+1"
}

// Each edge has a key of its own, so the history has no dependencies but these.
pub fn wired(count: Size, edges: [(Size, Size, Wire)]) -> History<Text> {
  var transactions = List.filled(count, Text(""))
  for key, (source, target, wire) in edges {
    transactions[source].add(" " + wire.source.replace("K", "k{key}"))
    transactions[target].add(" " + wire.target.replace("K", "k{key}"))
  }

  history_of(transactions.join(";"))
}

pub type Edge = (Size, Size)

pub fn ring_of(count: Size) -> List<Edge> { List<Edge>.filled_by(count, n => (n, (n + 1) % count)) }

// A ring with a few more edges, so that it's one tangle with cycles of several lengths.
pub fn random_tangle(edit rng: Rng, count: Size) -> List<Edge> {
  var edges = ring_of(count)
  for _ in 0..rng.below(8) {
    source = rng.below(count)
    edges.push((source, (source + rng.between(1, count - 1)) % count))
  }

  rng.shuffle(edit edges)
  edges
}

pub fn tangled_history(edit rng: Rng) -> History<Text> {
  count = rng.between(3, 10)
  edges = random_tangle(edit rng, count)
  wired(count, edges.map(((source, target)) => {
    (source, target, if rng.chance(0.3) { Wire.missed } else { Wire.all[rng.below(Wire.all.size)] })
  }))
}
