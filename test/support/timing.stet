// Times the package on large histories, and fails if it's slow or its report is wrong.
import isolation { Anomaly, History, Level, Settlement, Transaction, check, describe }
import ./expected { Expected }

// A large history is compared with this many small ones. In linear time the two would take equally
// long, and in quadratic time the large one would take this many times as long.
const parts = 100

// This leaves room for sorting, and for a large history's cache misses.
const max_slowdown = 10.0

// A busy machine can spoil one measurement, but quadratic code is slow every time.
const max_tries = 3

pub data NotLinear { name: Text, slowdown: F64 }
pub data TooSlow { name: Text, time: Duration }

pub fn large_size() -> Size { Env.args().first()?.to_int() else 100_000 }

// Both times are from the start, and so include recording and settling the history.
data Run { anomalies: List<Anomaly>, until_checked: Duration, until_described: Duration }

// Does all that a user would with a history. Describing an anomaly verifies it too.
fn run<K: Key + Copy + Owned + Shown>(
  transactions: [Transaction<K>],
  settled_as: Settlement?,
) -> Run {
  start = Clock.monotonic()
  var history = History<K>.new()
  for transaction in transactions { history.add(transaction) }
  if settled_as is some(settlement) {
    for number, transaction in transactions {
      if transaction.outcome is :timed_out { history.settle(number, settlement) }
    }
  }

  anomalies = check(history, :strict_serializable)
  until_checked = Clock.monotonic() - start
  for found in anomalies { _ = describe(history, found) }
  Run { anomalies, until_checked, until_described: Clock.monotonic() - start }
}

// Compares one large history with many small ones of the same shape, at the strongest level.
// `shape` makes about as many transactions as it's asked for, or as many steps of one. With
// `settled_as`, all that timed out are settled once they're recorded.
pub fn expect_linear<K: Key + Copy + Owned + Shown, E>(
  name: Str,
  expected: Expected,
  shape: fn(Size) -> List<Transaction<K>> fails E,
  settled_as: Settlement? = none,
) {
  (small, large) = (shape(large_size() / parts), shape(large_size()))
  var slowdown = F64.infinity()
  for _ in 0..max_tries {
    in_parts = List.filled_by(parts, _ => run(small, settled_as))
    Run { anomalies, until_checked, until_described } = run(large, settled_as)
    expected.judge(name, anomalies)
    slowdown = max(
      until_checked.float_seconds() / in_parts.sum(part => part.until_checked.float_seconds()),
      until_described.float_seconds() / in_parts.sum(part => part.until_described.float_seconds()),
    )

    Console.print(
      "{name}: {until_described}, slowdown {slowdown.to_fixed(1)}, {summary(anomalies)}"
    )
    if slowdown <= max_slowdown { return }
  }

  fail NotLinear { name, slowdown }
}

fn summary(anomalies: [Anomaly]) -> Text {
  sizes =
    anomalies.map(found => if found.witness.evidence is :cycle(steps) { steps.size } else { 0 })
  "{anomalies.size} anomalies, cycles of up to {sizes.max() else 0}"
}

// Times just the checking of one history.
pub fn expect_checked_within(
  limit: Duration,
  name: Str,
  expected: Expected,
  history: History<Int>,
  level: Level,
) {
  start = Clock.monotonic()
  anomalies = check(history, level)
  time = Clock.monotonic() - start
  Console.print("{name}: {time}")
  expected.judge(name, anomalies)
  if time > limit { fail TooSlow { name, time } }
}
