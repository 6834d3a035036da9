// Makes histories of a realistic length. Their faults are rare and local, so that most of a history
// is sound, and a missed anomaly isn't hidden inside one great tangle.
import random { Rng }
import ../history { History, Op, Span, Transaction }
import ../model { Lists, applied }
import ./parts { Mix, add_marks, fill_reads, keys_from, random_transaction, recorded }

const mix = Mix { max_steps: 5, read_chance: 0.55, aborted: 1, timed_out: 2, committed: 9 }

// How often each thing goes wrong.
data Faults { stale: F64, torn: F64, damaged: F64, late_append: F64, wrong_clock: F64 }

// Each history has its own mix of faults, and its own length of lists.
pub fn long_history(edit rng: Rng, size: Size, has_marks: Bool = false) -> History<Text> {
  faults = Faults {
    stale: rate(edit rng),
    torn: rate(edit rng),
    damaged: rate(edit rng),
    late_append: rate(edit rng),
    wrong_clock: rate(edit rng),
  }

  transactions_per_key = [2, 8, size][rng.below(3)]
  var all = List.filled_by(size, number => {
    keys = keys_from(number / transactions_per_key, 4)
    transaction = random_transaction(edit rng, mix, keys, number)
    Transaction { ..transaction, span: clocked_span(edit rng, faults, number) }
  })

  states = commit_in_turn(edit rng, faults, all)
  for number, edit transaction in all {
    read_near(edit rng, faults, edit transaction, states, number)
  }

  if has_marks {
    // Some transactions that only read, so that there are final ones.
    for _ in 0..rng.below(4) { all.push(last_reads(edit rng, faults, states)) }
    add_marks(edit rng, edit all, clients: [1, 3, 20][rng.below(3)], disorder: rate(edit rng))
  }

  rng.shuffle(edit all)
  recorded(all)
}

fn last_reads(edit rng: Rng, faults: Faults, states: [Lists]) -> Transaction<Text> {
  keys = states[states.size - 1].keys().last_items(6).filter(_ => rng.chance(0.5))
  ops = keys.map(key => Op<Text>.read(key, []))
  var transaction = Transaction { ops, outcome: :committed }
  read_near(edit rng, faults, edit transaction, states, states.size - 1)
  transaction
}

fn rate(edit rng: Rng) -> F64 { [0.0, 0.0, 0.04, 0.2][rng.below(4)] }

// Transaction n commits at the time 10n, and its span has that time unless its clock is wrong.
fn clocked_span(edit rng: Rng, faults: Faults, number: Int) -> Span? {
  now = 10 * (number + if rng.chance(faults.wrong_clock) { rng.between(-8, 8) } else { 0 })
  span = Span { started: now - 5 * rng.below(4), finished: now + 5 * rng.below(4) }
  if rng.chance(0.9) { span } else { none }
}

// Returns the store's lists at first, and after each transaction.
fn commit_in_turn(edit rng: Rng, faults: Faults, all: [Transaction<Text>]) -> List<Lists> {
  var states: List<Lists> = [Lists()], late = List<Op<Text>>()
  for transaction in all {
    takes_effect = match transaction.outcome {
      :committed => true
      :aborted => rng.chance(faults.damaged)
      :timed_out => rng.chance(0.6)
    }

    // A transaction's last steps may be applied only after the next one's first.
    var ops: List<Op<Text>> = if takes_effect { transaction.ops } else { [] }
    rest = ops.split_off(if rng.chance(faults.late_append) { ops.size / 2 } else { ops.size })
    states.push(applied(states[states.size - 1], ops + replace(edit late, rest)))
  }

  states
}

// A stale transaction reads one earlier state, and a torn read comes from any state nearby.
fn read_near(
  edit rng: Rng,
  faults: Faults,
  edit transaction: Transaction<Text>,
  states: [Lists],
  number: Int,
) {
  snapshot = number - if rng.chance(faults.stale) { rng.between(1, 6) } else { 0 }
  fill_reads(edit rng, edit transaction, states, faults.damaged, (edit dice) => {
    at = if dice.chance(faults.torn) { number + dice.between(-4, 4) } else { snapshot }
    at.clamp(0, states.size - 1)
  })
}
