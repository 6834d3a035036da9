// Checks large histories, of the usual shape and of the shapes that could take quadratic time. It
// fails if one takes much longer than many small ones of that shape, with the same total size. Its
// argument, if any, is the number of transactions in each large one.
import isolation { Anomaly, History, Level, Op, Outcome, Span, Transaction, check }
import ../demo/game { Game }
import ../demo/players { play }

// A large history is compared with this many small ones. In linear time the two would take equally
// long, and in quadratic time the large one would take this many times as long.
const parts = 100

// This leaves room for sorting, and for a large history's cache misses.
const max_slowdown = 10.0

// A busy machine can spoil one measurement, but quadratic code is slow every time.
const max_tries = 3

data Unexpected { name: Text, kinds: Text }
data NotLinear { name: Text, slowdown: F64 }

// Fails unless the kinds that are found include the one that's expected, or are none if none is.
fn expect_kind(name: Str, anomalies: [Anomaly], expected: Str) {
  kinds = Set.of(anomalies.map(found => Text(found.kind.name))).keys()
  if not (if expected.is_empty() { kinds.is_empty() } else { kinds.has(expected) }) {
    fail Unexpected { name, kinds: kinds.join(" ") }
  }
}

// Records the transactions in a new history and checks it, since both have to be linear.
fn record_and_check<K: Key + Copy + Owned>(transactions: [Transaction<K>]) -> List<Anomaly> {
  var history = History<K>.new()
  for transaction in transactions { history.add(transaction) }
  check(history, :strict_serializable)
}

// `shape` makes about as many transactions as it's asked for, or as many steps of one.
fn time_check<K: Key + Copy + Owned, E>(
  name: Str,
  expected: Str,
  shape: fn(Size) -> List<Transaction<K>> fails E,
) {
  count = Env.args().first()?.to_int() else 100_000
  (small, large) = (shape(count / parts), shape(count))
  var slowdown = F64.infinity()
  for _ in 0..max_tries {
    start = Clock.monotonic()
    for _ in 0..parts { _ = record_and_check(small) }
    middle = Clock.monotonic()
    anomalies = record_and_check(large)
    elapsed = Clock.monotonic() - middle

    expect_kind(name, anomalies, expected)
    slowdown = elapsed.float_seconds() / (middle - start).float_seconds()
    Console.print("{name}: {elapsed}, slowdown {slowdown.to_fixed(1)}, {summary(anomalies)}")
    if slowdown <= max_slowdown { return }
  }

  fail NotLinear { name, slowdown }
}

fn summary(anomalies: [Anomaly]) -> Text {
  sizes =
    anomalies.map(found => if found.witness.evidence is :cycle(steps) { steps.size } else { 0 })
  "{anomalies.size} anomalies, cycles of up to {sizes.max() else 0}"
}

fn ending(
  outcome: Outcome,
  count: Size,
  ops_of: fn(Int) -> List<Op<Int>>,
) -> List<Transaction<Int>> {
  List.filled_by(count, n => Transaction { ops: ops_of(n), outcome })
}

fn committed(count: Size, ops_of: fn(Int) -> List<Op<Int>>) -> List<Transaction<Int>> {
  ending(:committed, count, ops_of)
}

fn one(take ops: List<Op<Int>>) -> List<Transaction<Int>> {
  [Transaction { ops, outcome: :committed }]
}

fn up_to(count: Size) -> List<Int> { List.filled_by(count, n => n) }

fn ring(count: Size) -> List<Transaction<Int>> {
  committed(count, n => [:read(n, []), :append((n + 1) % count, 1)])
}

fn time_the_demo() {
  for (level, expected) in [
    (Level.read_committed, "lost_update"),
    (:snapshot_isolation, "write_skew"),
    (:serializable, "stale_read"),
    (:strict_serializable, ""),
  ] {
    time_check("the demo's store at {level}", expected, count => {
      play(Game.new(level), count, seed: 1).transactions
    })
  }
}

// These have no cycles, whose searches take long enough to hide a slow step of the inference.
fn time_inference() {
  time_check("every reader misses every writer", "", count => {
    committed(count, n => if n % 2 == 0 { [:read(0, [])] } else { [:append(0, n)] })
  })

  time_check("every read disagrees with one long list", "incompatible_order", count => {
    committed(count, n => [:append(0, n), :read(0, [max(n - 1, 0), n])])
      + one([:read(0, up_to(count))])
  })

  time_check("many short reads agree with one long list", "", count => {
    committed(count, n => [:append(0, n)])
      + committed(count, n => [:read(0, up_to(n % 3))])
      + one([:read(0, up_to(count))])
  })

  time_check("one long list shows that every writer committed", "", count => {
    ending(:timed_out, count, n => [:append(0, n)]) + one([:read(0, up_to(count))])
  })

  time_check("many reads leave every writer in doubt", "", count => {
    one([:append(0, -1)])
      + ending(:timed_out, count, n => [:append(0, n)])
      + committed(count, _ => [:read(0, [-1])])
  })

  time_check("one transaction makes a whole long list", "", count => {
    read = Op<Int>.read(0, up_to(count))
    one(List.filled_by(count, n => Op<Int>.append(0, n)) + [read]) + one([read])
  })

  time_check("one transaction keeps missing its own appends", "missed_own_append", count => {
    one(up_to(count).flat_map(n => [Op<Int>.append(0, n), :read(0, [])]))
  })

  time_check("one transaction reads every key", "", count => {
    committed(count, n => [:append(n, 1)]) + one(List.filled_by(count, n => Op<Int>.read(n, [1])))
  })

  time_check("transactions follow each other in time, and are recorded backward", "", count => {
    List.filled_by(count, n => Transaction<Int> {
      ops: [:append(0, n)],
      outcome: :committed,
      span: Span { started: -n, finished: -n },
    })
  })
}

fn time_cycles() {
  time_check("one cycle through everything", "write_skew", ring)

  time_check("every update is lost", "lost_update", count => {
    committed(count, n => [:read(0, []), :append(0, n)])
  })

  time_check("each pair is a tangle of its own", "lost_update", count => {
    committed(count, n => [:read(n / 2, []), :append(n / 2, n)])
  })

  time_check("one transaction conflicts with all the rest", "lost_update", count => {
    committed(count, n => [:read(n, []), :append(n, 1)])
      + one(up_to(count).flat_map(n => [Op<Int>.read(n, []), :append(n, 2)]))
  })

  time_check("the last transaction in time misses the first", "stale_read", count => {
    List.filled_by(count, n => Transaction<Int> {
      ops: if n < count - 1 { [:append(n, 1)] } else { [:read(0, [])] },
      outcome: :committed,
      // Those in between begin with the first, so only the whole chain of relays joins the ends.
      span: Span { started: if n < count - 1 { 0 } else { n }, finished: n },
    })
  })

  time_check("one long list, read before and after", "read_skew", count => {
    committed(count, n => [:append(0, n)]) + one([:read(0, []), :read(0, up_to(count))])
  })
}

fn main() {
  time_the_demo()
  time_inference()
  time_cycles()
}
