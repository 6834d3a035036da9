// Checks large histories and describes their anomalies, for the usual shape and for the shapes that
// could take quadratic time. It fails if one takes much longer than many small ones of that shape,
// with the same total size. Its argument, if any, is the number of transactions in each large one.
import isolation {
  Anomaly, History, Kind, Level, Mark, Op, Options, Outcome, Span, Transaction, Workload, check,
  describe,
}
import random
import ../demo/game { Game }
import ../demo/players { play }

// A large history is compared with this many small ones. In linear time the two would take equally
// long, and in quadratic time the large one would take this many times as long.
const parts = 100

// This leaves room for sorting, and for a large history's cache misses.
const max_slowdown = 10.0

// A busy machine can spoil one measurement, but quadratic code is slow every time.
const max_tries = 3

data Unexpected { name: Text, kinds: Text, count: Size }
data NotLinear { name: Text, slowdown: F64 }

// No anomalies, or just one, or a number of them that include a kind, or that are all of it.
type Expected = clean | only(Kind) | exactly(Size, Kind) | including(Kind) | all_of(Size, Kind)

fn is_met(expected: Expected, anomalies: [Anomaly]) -> Bool {
  match expected {
    :clean => anomalies.is_empty()
    :only(kind) => anomalies is [found] and found.kind == kind
    :exactly(count, kind) => anomalies.size == count and anomalies.any(found => found.kind == kind)
    :all_of(count, kind) => anomalies.size == count and anomalies.all(found => found.kind == kind)
    :including(kind) => anomalies.any(found => found.kind == kind)
  }
}

fn large_size() -> Size { Env.args().first()?.to_int() else 100_000 }

// Both times are from the start, and so include recording the history.
data Run { anomalies: List<Anomaly>, until_checked: Duration, until_described: Duration }

// Does all that a user would with a history. Describing an anomaly verifies it too.
fn run<K: Key + Copy + Owned + Shown>(transactions: [Transaction<K>]) -> Run {
  start = Clock.monotonic()
  var history = History<K>.new()
  for transaction in transactions { history.add(transaction) }
  anomalies = check(history, :strict_serializable)
  until_checked = Clock.monotonic() - start
  for found in anomalies { _ = describe(history, found) }
  Run { anomalies, until_checked, until_described: Clock.monotonic() - start }
}

// `shape` makes about as many transactions as it's asked for, or as many steps of one.
fn time_check<K: Key + Copy + Owned + Shown, E>(
  name: Str,
  expected: Expected,
  shape: fn(Size) -> List<Transaction<K>> fails E,
) {
  (small, large) = (shape(large_size() / parts), shape(large_size()))
  var slowdown = F64.infinity()
  for _ in 0..max_tries {
    in_parts = List.filled_by(parts, _ => run(small))
    Run { anomalies, until_checked, until_described } = run(large)
    if not is_met(expected, anomalies) {
      kinds = Set.of(anomalies.map(found => Text(found.kind.name))).keys()
      fail Unexpected { name, kinds: kinds.join(" "), count: anomalies.size }
    }

    slowdown = max(
      until_checked.float_seconds() / in_parts.sum(part => part.until_checked.float_seconds()),
      until_described.float_seconds() / in_parts.sum(part => part.until_described.float_seconds()),
    )

    Console.print(
      "{name}: {until_described}, slowdown {slowdown.to_fixed(1)}, {summary(anomalies)}"
    )
    if slowdown <= max_slowdown { return }
  }

  fail NotLinear { name, slowdown }
}

fn summary(anomalies: [Anomaly]) -> Text {
  sizes =
    anomalies.map(found => if found.witness.evidence is :cycle(steps) { steps.size } else { 0 })
  "{anomalies.size} anomalies, cycles of up to {sizes.max() else 0}"
}

fn ending(
  outcome: Outcome,
  count: Size,
  ops_of: fn(Int) -> List<Op<Int>>,
) -> List<Transaction<Int>> {
  List.filled_by(count, n => Transaction { ops: ops_of(n), outcome })
}

fn committed(count: Size, ops_of: fn(Int) -> List<Op<Int>>) -> List<Transaction<Int>> {
  ending(:committed, count, ops_of)
}

fn one(take ops: List<Op<Int>>) -> List<Transaction<Int>> {
  [Transaction { ops, outcome: :committed }]
}

fn up_to(count: Size) -> List<Int> { List.filled_by(count, n => n) }

fn ring(count: Size) -> List<Transaction<Int>> {
  committed(count, n => [:read(n, []), :append((n + 1) % count, 1)])
}

fn time_the_demo() {
  for (level, expected) in [
    (Level.read_committed, Expected.including(:lost_update)),
    (:snapshot_isolation, :including(:write_skew)),
    (:serializable, :including(:stale_read)),
    (:strict_serializable, :clean),
  ] {
    time_check("the demo's store at {level}", expected, count => {
      play(Game.new(level), count, seed: 1).transactions
    })
  }
}

// These have no cycles, whose searches take long enough to hide a slow step of the inference.
fn time_inference() {
  time_check("every reader misses every writer", :clean, count => {
    committed(count, n => if n % 2 == 0 { [:read(0, [])] } else { [:append(0, n)] })
  })

  disagreements = Expected.exactly(large_size() - 1, :incompatible_order)
  time_check("every read disagrees with one long list", disagreements, count => {
    committed(count, n => [:append(0, n), :read(0, [max(n - 1, 0), n])])
      + one([:read(0, up_to(count))])
  })

  time_check("two long lists differ at the end", :only(:incompatible_order), count => {
    committed(count + 1, n => [:append(0, n)])
      + one([:read(0, up_to(count))])
      + one([:read(0, up_to(count - 1) + [count])])
  })

  time_check("many short reads agree with one long list", :clean, count => {
    committed(count, n => [:append(0, n)])
      + committed(count, n => [:read(0, up_to(n % 3))])
      + one([:read(0, up_to(count))])
  })

  time_check("one long list shows that every writer committed", :clean, count => {
    ending(:timed_out, count, n => [:append(0, n)]) + one([:read(0, up_to(count))])
  })

  time_check("many reads leave every writer in doubt", :clean, count => {
    one([:append(0, -1)])
      + ending(:timed_out, count, n => [:append(0, n)])
      + committed(count, _ => [:read(0, [-1])])
  })

  time_check("one transaction makes a whole long list", :clean, count => {
    read = Op<Int>.read(0, up_to(count))
    one(List.filled_by(count, n => Op<Int>.append(0, n)) + [read]) + one([read])
  })

  time_check("own appends keep being missed", :exactly(large_size(), :missed_own_append), count => {
    one(up_to(count).flat_map(n => [Op<Int>.append(0, n), :read(0, [])]))
  })

  time_check("one transaction reads every key", :clean, count => {
    committed(count, n => [:append(n, 1)]) + one(List.filled_by(count, n => Op<Int>.read(n, [1])))
  })

  time_check("transactions follow each other in time, and are recorded backward", :clean, count => {
    List.filled_by(count, n => Transaction<Int> {
      ops: [:append(0, n)],
      outcome: :committed,
      span: Span { started: -n, finished: -n },
    })
  })
}

fn time_cycles() {
  time_check("one cycle through everything", :only(:write_skew), ring)

  time_check("every update is lost", :only(:lost_update), count => {
    committed(count, n => [:read(0, []), :append(0, n)])
  })

  time_check(
    "each pair is a tangle of its own",
    :exactly(large_size() / 2, :lost_update),
    count => { committed(count, n => [:read(n / 2, []), :append(n / 2, n)]) },
  )

  time_check("one transaction conflicts with all the rest", :only(:lost_update), count => {
    committed(count, n => [:read(n, []), :append(n, 1)])
      + one(up_to(count).flat_map(n => [Op<Int>.read(n, []), :append(n, 2)]))
  })

  time_check("the last transaction in time misses the first", :only(:stale_read), count => {
    List.filled_by(count, n => Transaction<Int> {
      ops: if n < count - 1 { [:append(n, 1)] } else { [:read(0, [])] },
      outcome: :committed,
      // Those in between begin with the first, so only the whole chain of relays joins the ends.
      span: Span { started: if n < count - 1 { 0 } else { n }, finished: n },
    })
  })

  time_check("one long list, read before and after", :only(:read_skew), count => {
    committed(count, n => [:append(0, n)]) + one([:read(0, []), :read(0, up_to(count))])
  })
}

// What a key's list begins with, so that the values that witnesses cite are far along it.
fn padding(count: Size) -> List<Int> { List.filled_by(4 * count, n => -1 - n) }

fn padder(count: Size) -> List<Transaction<Int>> {
  one(padding(count).map(value => Op<Int>.append(0, value)))
}

fn key_of(number: Int) -> Int { number }

// Runs a workload that only appends, to keys that never change, and then reads each key. The store
// runs four transactions at a time, and each key commits them in an order of its own.
fn sharded(count: Size, live_keys: Int, timeout_rate: F64) -> List<Transaction<Int>> {
  options = Options { live_keys, read_percent: 0, appends_per_key: none }
  var workload = Workload<Int>.new(key_of, options), rng = random.new(1)
  var lists = List.filled(live_keys, List<Int>()), all = List<Transaction<Int>>()
  for _ in 0..count / 4 {
    var plans = List.filled_by(4, _ => workload.next(() => rng.next()))
    for key, edit list in lists {
      rng.shuffle(edit plans)
      for request in plans.flat_map(plan => plan.requests) {
        if request is :append(its_key, value) and its_key == key { list.push(value) }
      }
    }

    for plan in plans {
      all.push(plan.observed([], if rng.chance(timeout_rate) { :timed_out } else { :committed }))
    }
  }

  for key, plan in workload.final_reads() { all.push(plan.observed([lists[key]], :committed)) }
  all
}

// In these, one long list is cited over and over.
fn time_witnesses() {
  write_cycles = Expected.exactly(large_size() / 2, :write_cycle)
  time_check("two last reads disagree about each pair of writers", write_cycles, count => {
    padder(count)
      + committed(count, n => [:append(0, n), :append(1, n)])
      + one([:read(0, padding(count) + up_to(count)), :read(1, up_to(count).map(n => n ^ 1))])
  })

  garbage = Expected.exactly(large_size(), :garbage_read)
  time_check("one long list shows that every bad reader committed", garbage, count => {
    padder(count)
      + ending(:timed_out, count, n => [:append(0, n), :read(1, [7])])
      + one([:read(0, padding(count) + up_to(count))])
  })

  for (keys, timeout_rate) in [(2, 0.0), (2, 0.5), (8, 0.1)] {
    name = "a store with {keys} shards, and {timeout_rate} of its replies lost"
    time_check(name, :including(:write_cycle), count => sharded(count, keys, timeout_rate))
  }
}

fn marked<K>(take all: List<Transaction<K>>, mark_of: fn(Int) -> Mark) -> List<Transaction<K>> {
  for n, edit transaction in all { transaction.mark = mark_of(n) }
  all
}

fn finals(take all: List<Transaction<Int>>) -> List<Transaction<Int>> {
  marked(all, _ => Mark.final)
}

fn one_client(take all: List<Transaction<Int>>) -> List<Transaction<Int>> {
  marked(all, n => Mark.turn(1, n))
}

fn time_final_reads() {
  all_lost = Expected.all_of(large_size(), :lost_append)
  time_check("every final read lacks every client's append", all_lost, count => {
    marked(committed(count, n => [:append(0, n)]), n => Mark.turn(n, 1))
      + finals(committed(count, _ => [:read(0, [])]))
  })

  time_check("one long list has all the timed-out appends that are lost", all_lost, count => {
    ending(:timed_out, count, n => [:append(0, n)])
      + one([:read(0, up_to(count))])
      + finals(committed(count, _ => [:read(0, [])]))
  })

  time_check("one long final read lacks every append", all_lost, count => {
    padder(count) + committed(count, n => [:append(0, n)]) + finals(one([:read(0, padding(count))]))
  })

  time_check("every final read is on a cycle", :only(:stale_snapshot), count => {
    ending(:timed_out, 1, _ => [:append(0, 1), :append(1, 1)])
      + committed(count, _ => [:read(0, [1])])
      + finals(committed(count, _ => [:read(1, [])]))
  })
}

fn time_clients() {
  time_check(
    "one client keeps missing its commits",
    :all_of(large_size(), :missed_own_commit),
    count => {
      one_client(committed(count, n => [:append(0, n)]) + committed(count, _ => [:read(0, [])]))
    },
  )

  time_check(
    "one client keeps going back on a long list",
    :all_of(large_size(), :non_monotonic_read),
    count => {
      committed(count, n => [:append(0, n)])
        + one_client(one([:read(0, up_to(count))]) + committed(count, _ => [:read(0, [0])]))
    },
  )

  time_check("one cycle through all of a client's turns", :only(:causal_cycle), count => {
    one_client(one([:read(0, [count - 1])]) + committed(count, n => [:append(count - 1 - n, n)]))
  })

  time_check("one cycle through every client", :only(:stale_snapshot), count => {
    turns =
      committed(count, n => if n % 2 == 0 { [:append(n, 1)] } else { [:read((n + 1) % count, [])] })
    marked(turns, n => Mark.turn(n / 2, n))
  })

  time_check(
    "each client is a tangle of its own",
    :all_of(large_size() / 2, :causal_cycle),
    count => {
      turns = committed(count, n => if n % 2 == 0 { [:read(n, [1])] } else { [:append(n - 1, 1)] })
      marked(turns, n => Mark.turn(n / 2, n))
    },
  )

  for (level, expected) in [
    (Level.serializable, Expected.including(:missed_own_commit)),
    (:strict_serializable, :clean),
  ] {
    time_check("the demo's store at {level}, with clients", expected, count => {
      with_clients(play(Game.new(level), count, seed: 1).transactions)
    })
  }
}

// Gives each transaction to the first client that was idle when it began. They're in the order that
// they finished.
fn with_clients<K>(take all: List<Transaction<K>>) -> List<Transaction<K>> {
  var idle_since = List<Int>()
  for edit transaction in all {
    span = transaction.span else panic("the demo records spans")
    client = idle_since.find_where(time => time < span.started) else idle_since.size
    idle_since.grow_to(client + 1, 0)
    idle_since[client] = span.finished
    transaction.mark = Mark.turn(client, span.started)
  }

  all
}

fn main() {
  time_the_demo()
  time_inference()
  time_cycles()
  time_witnesses()
  time_final_reads()
  time_clients()
}
