// Checks large histories, of the usual shape and of the shapes that could take quadratic time. It
// prints how long each took. Its argument, if any, is the number of transactions in each.
import isolation { History, Level, Op, Transaction, check }
import ../demo/game { Game }
import ../demo/players { play }

data Unexpected { name: Text, kinds: Text }

// Fails unless the kinds that are found include the one that's expected, or are none if none is.
fn time_check<K: Key + Copy + Owned>(name: Str, history: History<K>, expected: Str) {
  start = Clock.monotonic()
  anomalies = check(history, :strict_serializable)
  elapsed = Clock.monotonic() - start
  longest = anomalies
      .map(found => if found.witness.evidence is :cycle(steps) { steps.size } else { 0 })
      .max()
    else 0
  Console.print("{name}: {elapsed}, {anomalies.size} anomalies, cycles of up to {longest}")
  kinds = Set.of(anomalies.map(found => Text(found.kind.name))).keys()
  if not (if expected.is_empty() { kinds.is_empty() } else { kinds.has(expected) }) {
    fail Unexpected { name, kinds: kinds.join(" ") }
  }
}

fn committed(count: Size, ops_of: fn(Int) -> List<Op<Int>>) -> History<Int> {
  var history = History<Int>.new()
  for n in 0..count {
    history.add(Transaction { ops: ops_of(n), outcome: :committed })
  }

  history
}

fn main() {
  count = Env.args().first()?.to_int() else 100_000
  for (level, expected) in [
    (Level.read_committed, "lost_update"),
    (:snapshot_isolation, "write_skew"),
    (:serializable, "stale_read"),
    (:strict_serializable, ""),
  ] {
    time_check("the demo's store at {level}", play(Game.new(level), count, seed: 1), expected)
  }

  ring = committed(count, n => [:read(n, []), :append((n + 1) % count, 1)])
  time_check("one cycle through everything", ring, "write_skew")

  unread = committed(count, n => if n % 2 == 0 { [:read(0, [])] } else { [:append(0, n)] })
  time_check("every reader misses every writer", unread, "")

  overwrites = committed(count, n => [:read(0, []), :append(0, n)])
  time_check("every update is lost", overwrites, "lost_update")

  var wide = committed(count, n => [:read(n, []), :append(n, 1)])
  ops = List.filled_by(count, n => n).flat_map(n => [Op<Int>.read(n, []), :append(n, 2)])
  wide.add(Transaction { ops, outcome: :committed })
  time_check("one transaction conflicts with all the rest", wide, "lost_update")

  everything = List.filled_by(count, n => n)
  var chain = committed(count, n => [:append(0, n)])
  chain.add(Transaction { ops: [:read(0, []), :read(0, everything)], outcome: :committed })
  time_check("one long list, read before and after", chain, "read_skew")

  var forks = committed(count, n => [:append(0, n), :read(0, [max(n - 1, 0), n])])
  forks.add(Transaction { ops: [:read(0, everything)], outcome: :committed })
  time_check("every read disagrees with one long list", forks, "incompatible_order")
}
