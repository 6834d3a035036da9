// Checks large histories and describes their anomalies, for the usual shape and for the shapes that
// could take quadratic time. It fails if one takes much longer than many small ones of that shape,
// with the same total size. Its argument, if any, is the number of transactions in each large one.
import isolation { Level, Op, Options, Span, Transaction, Workload }
import random
import ../demo/game { Game }
import ../demo/players { play }
import ./support/expected { Expected }
import ./support/shapes {
  bad_readers_in_one_list, committed, ending, key_of, one, padder, padding, ring, up_to,
}
import ./support/timing { expect_linear, large_size }

fn time_the_demo() {
  for (level, expected) in [
    (Level.read_committed, Expected.including(:lost_update)),
    (:snapshot_isolation, :including(:write_skew)),
    (:serializable, :including(:stale_read)),
    (:strict_serializable, :clean),
  ] {
    expect_linear("the demo's store at {level}", expected, count => {
      play(Game.new(level), count, seed: 1).transactions
    })
  }
}

// These have no cycles, whose searches take long enough to hide a slow step of the inference.
fn time_inference() {
  expect_linear("every reader misses every writer", :clean, count => {
    committed(count, n => if n % 2 == 0 { [:read(0, [])] } else { [:append(0, n)] })
  })

  // T0 reads its own append twice, and T1 agrees with the long list.
  disagreements = Expected.exactly([(1, :duplicate_value), (large_size() - 2, :incompatible_order)])
  expect_linear("every read disagrees with one long list", disagreements, count => {
    committed(count, n => [:append(0, n), :read(0, [max(n - 1, 0), n])])
      + one([:read(0, up_to(count))])
  })

  expect_linear("two long lists differ at the end", :only(:incompatible_order), count => {
    committed(count + 1, n => [:append(0, n)])
      + one([:read(0, up_to(count))])
      + one([:read(0, up_to(count - 1) + [count])])
  })

  expect_linear("many short reads agree with one long list", :clean, count => {
    committed(count, n => [:append(0, n)])
      + committed(count, n => [:read(0, up_to(n % 3))])
      + one([:read(0, up_to(count))])
  })

  expect_linear("one long list shows that every writer committed", :clean, count => {
    ending(:timed_out, count, n => [:append(0, n)]) + one([:read(0, up_to(count))])
  })

  expect_linear("many reads leave every writer in doubt", :clean, count => {
    one([:append(0, -1)])
      + ending(:timed_out, count, n => [:append(0, n)])
      + committed(count, _ => [:read(0, [-1])])
  })

  expect_linear("one transaction makes a whole long list", :clean, count => {
    read = Op<Int>.read(0, up_to(count))
    one(List.filled_by(count, n => Op<Int>.append(0, n)) + [read]) + one([read])
  })

  all_missed = Expected.all_of(large_size(), :missed_own_append)
  expect_linear("own appends keep being missed", all_missed, count => {
    one(up_to(count).flat_map(n => [Op<Int>.append(0, n), :read(0, [])]))
  })

  expect_linear("one transaction reads every key", :clean, count => {
    committed(count, n => [:append(n, 1)]) + one(List.filled_by(count, n => Op<Int>.read(n, [1])))
  })

  expect_linear(
    "transactions follow each other in time, and are recorded backward",
    :clean,
    count => {
      List.filled_by(count, n => Transaction<Int> {
        ops: [:append(0, n)],
        outcome: :committed,
        span: Span { started: -n, finished: -n },
      })
    },
  )
}

fn time_cycles() {
  expect_linear(
    "one cycle through everything",
    :only(:write_skew),
    count => ring(:committed, count),
  )

  expect_linear("every update is lost", :only(:lost_update), count => {
    committed(count, n => [:read(0, []), :append(0, n)])
  })

  lost_updates = Expected.all_of(large_size() / 2, :lost_update)
  expect_linear("each pair is a tangle of its own", lost_updates, count => {
    committed(count, n => [:read(n / 2, []), :append(n / 2, n)])
  })

  expect_linear("one transaction conflicts with all the rest", :only(:lost_update), count => {
    committed(count, n => [:read(n, []), :append(n, 1)])
      + one(up_to(count).flat_map(n => [Op<Int>.read(n, []), :append(n, 2)]))
  })

  expect_linear("the last transaction in time misses the first", :only(:stale_read), count => {
    List.filled_by(count, n => Transaction<Int> {
      ops: if n < count - 1 { [:append(n, 1)] } else { [:read(0, [])] },
      outcome: :committed,
      // Those in between begin with the first, so only the whole chain of relays joins the ends.
      span: Span { started: if n < count - 1 { 0 } else { n }, finished: n },
    })
  })

  expect_linear("one long list, read before and after", :only(:read_skew), count => {
    committed(count, n => [:append(0, n)]) + one([:read(0, []), :read(0, up_to(count))])
  })
}

// Runs a workload that only appends, to keys that never change, and then reads each key. The store
// runs four transactions at a time, and each key commits them in an order of its own.
fn sharded(count: Size, live_keys: Int, timeout_rate: F64) -> List<Transaction<Int>> {
  options = Options { live_keys, read_percent: 0, appends_per_key: none }
  var workload = Workload<Int>.new(key_of, options), rng = random.new(1)
  var lists = List.filled(live_keys, List<Int>()), all = List<Transaction<Int>>()
  for _ in 0..count / 4 {
    var plans = List.filled_by(4, _ => workload.next(() => rng.next()))
    for key, edit list in lists {
      rng.shuffle(edit plans)
      for request in plans.flat_map(plan => plan.requests) {
        if request is :append(its_key, value) and its_key == key { list.push(value) }
      }
    }

    for plan in plans {
      all.push(plan.observed([], if rng.chance(timeout_rate) { :timed_out } else { :committed }))
    }
  }

  for key, plan in workload.final_reads() { all.push(plan.observed([lists[key]], :committed)) }
  all
}

// In these, one long list is cited over and over.
fn time_witnesses() {
  write_cycles = Expected.all_of(large_size() / 2, :write_cycle)
  expect_linear("two last reads disagree about each pair of writers", write_cycles, count => {
    padder(count)
      + committed(count, n => [:append(0, n), :append(1, n)])
      + one([:read(0, padding(count) + up_to(count)), :read(1, up_to(count).map(n => n ^ 1))])
  })

  garbage = Expected.all_of(large_size(), :garbage_read)
  expect_linear(
    "one long list shows that every bad reader committed",
    garbage,
    bad_readers_in_one_list,
  )

  disagreements = Expected.exactly([(1, :duplicate_value), (large_size(), :incompatible_order)])
  expect_linear("every disagreement rests on an append that's repeated", disagreements, count => {
    committed(3, n => [:append(1, n + 1)])
      + ending(:timed_out, 1, _ => [:read(1, [1, 2]), :append(0, 4)])
      + one([:read(0, List.filled(count, 4))])
      + committed(count, _ => [:read(1, [3])])
  })

  bad_reads = Expected.exactly([(large_size(), :garbage_read), (1, :duplicate_value)])
  expect_linear("every bad read rests on an append that's repeated", bad_reads, count => {
    ending(:timed_out, 1, _ => [Op<Int>.append(0, 1)] + List.filled(count, Op<Int>.read(1, [7])))
      + one([:read(0, List.filled(count, 1))])
  })

  for (keys, timeout_rate) in [(2, 0.0), (2, 0.5), (8, 0.1)] {
    name = "a store with {keys} shards, and {timeout_rate} of its replies lost"
    expect_linear(name, :including(:write_cycle), count => sharded(count, keys, timeout_rate))
  }
}

fn main() {
  time_the_demo()
  time_inference()
  time_cycles()
  time_witnesses()
}
