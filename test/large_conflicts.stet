// Checks a million transactions that conflict on a few keys, and fails if that takes a minute.
import isolation { History, Kind, Level, Options, Plan, Span, Transaction, Workload, check }
import random
import ./support/shapes { key_of }

const count = 1_000_000

data WrongKinds { name: Text, kinds: Text }
data TooSlow { name: Text, time: Duration }

// The store keeps nothing, so a read has only its own transaction's appends.
fn run(plan: Plan<Int>, number: Int) -> Transaction<Int> {
  var own = List<Int>(), lists = List<List<Int>>()
  for request in plan.requests {
    match request {
      :append(_, value) => own.push(value)
      :read(_) => lists.push(own)
    }
  }

  plan.observed(lists, :committed, Span { started: 2 * number, finished: 2 * number + 1 })
}

fn one_key() -> History<Int> {
  var workload = Workload<Int>.new(key_of, Options { live_keys: 1, appends_per_key: none })
  var rng = random.new(1), history = History<Int>.new()
  for number in 0..count { history.add(run(workload.next(() => rng.next()), number)) }
  for at, plan in workload.final_reads() { history.add(run(plan, count + at)) }
  history
}

fn three_keys() -> History<Int> {
  var history = History<Int>.new()
  for n in 0..count {
    history.add(Transaction {
      ops: [:read(n % 3, []), :append((n + 1) % 3, n)],
      outcome: :committed,
    })
  }

  history
}

fn time_check(name: Str, history: History<Int>, level: Level, expected: [Kind]) {
  start = Clock.monotonic()
  kinds = check(history, level).map(found => found.kind)
  time = Clock.monotonic() - start
  Console.print("{name}: {time}")
  if kinds != expected {
    fail WrongKinds { name, kinds: kinds.map(kind => kind.name).join(" ") }
  }

  if time > 1m { fail TooSlow { name, time } }
}

fn main() {
  time_check("one key", one_key(), :strict_serializable, [:lost_update, :stale_read])
  time_check("three keys", three_keys(), :serializable, [:write_skew])
}
