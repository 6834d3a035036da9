// Checks a million transactions that conflict on a few keys, and fails if that takes a minute.
import isolation { History, Options, Plan, Span, Transaction, Workload }
import random
import ./support/expected { Expected }
import ./support/shapes { key_of }
import ./support/timing { expect_checked_within }

const count = 1_000_000

// The store keeps nothing, so a read has only its own transaction's appends.
fn run(plan: Plan<Int>, number: Int) -> Transaction<Int> {
  var own = List<Int>(), lists = List<List<Int>>()
  for request in plan.requests {
    match request {
      :append(_, value) => own.push(value)
      :read(_) => lists.push(own)
    }
  }

  plan.observed(lists, :committed, Span { started: 2 * number, finished: 2 * number + 1 })
}

fn one_key() -> History<Int> {
  var workload = Workload<Int>.new(key_of, Options { live_keys: 1, appends_per_key: none })
  var rng = random.new(1), history = History<Int>.new()
  for number in 0..count { history.add(run(workload.next(() => rng.next()), number)) }
  for at, plan in workload.final_reads() { history.add(run(plan, count + at)) }
  history
}

fn three_keys() -> History<Int> {
  var history = History<Int>.new()
  for n in 0..count {
    history.add(Transaction {
      ops: [:read(n % 3, []), :append((n + 1) % 3, n)],
      outcome: :committed,
    })
  }

  history
}

fn main() {
  both = Expected.exactly([(1, :lost_update), (1, :stale_read)])
  expect_checked_within(1m, "one key", both, one_key(), :strict_serializable)
  expect_checked_within(1m, "three keys", :only(:write_skew), three_keys(), :serializable)
}
