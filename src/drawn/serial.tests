// Makes histories of a sound store, which runs one transaction at a time.
import random { Rng }
import ../history { History, Mark, Settlement, Span, Transaction }
import ../model { Lists, applied, list_in }
import ./parts { Mix, keys_from, random_transaction, recorded }

// Runs a transaction by itself, and fills in its reads.
fn run_alone(edit state: Lists, take transaction: Transaction<Text>) -> Transaction<Text> {
  for edit step in transaction.ops {
    if copy step is :read(key, _) { step = :read(key, list_in(state, key)) }
    state = applied(state, [step])
  }

  transaction
}

// Three clients take turns, and then come the final reads. A transaction that timed out commits at
// any later time, or never. `settle_rate` is how many of those are settled, each as it really
// ended.
pub fn serial_history(edit rng: Rng, settle_rate: F64) -> History<Text> {
  var state = Lists(), all = List<Transaction<Text>>(), in_doubt = List<Transaction<Text>>()
  for now in 0..30 {
    is_final = now >= 24
    read_chance = if is_final { 1.0 } else { 0.5 }
    mix = Mix { max_steps: 3, read_chance, aborted: 1, timed_out: 1, committed: 2 }
    transaction = Transaction {
      ..random_transaction(edit rng, mix, keys_from(0, 3), now),
      span: Span { started: now, finished: now },
      mark: if is_final { Mark.final } else { Mark.turn(rng.below(3), now) },
    }

    match transaction.outcome {
      :committed => all.push(run_alone(edit state, transaction))
      :aborted => all.push(transaction)
      :timed_out => in_doubt.push(transaction)
    }

    if not in_doubt.is_empty() and rng.chance(0.2) {
      all.push(run_alone(edit state, in_doubt.swap_remove(rng.below(in_doubt.size))))
    }
  }

  var ends =
    all.map(each => (each, Settlement.committed)) + in_doubt.map(each => (each, Settlement.aborted))
  rng.shuffle(edit ends)
  var history = recorded(ends.map(end => end.0))
  for number, (transaction, settlement) in ends {
    if transaction.outcome is :timed_out and rng.chance(settle_rate) {
      history.settle(number, settlement) catch e { panic("{e}") }
    }
  }

  history
}

// Every transaction takes effect, one at a time, though many replies are lost.
pub fn run_in_turn(edit rng: Rng, edit state: Lists) -> List<Transaction<Text>> {
  mix = Mix { max_steps: 4, read_chance: 0.4, aborted: 0, timed_out: 3, committed: 2 }
  List.filled_by(rng.between(2, 8), number => {
    run_alone(edit state, random_transaction(edit rng, mix, keys_from(0, 5), number))
  })
}
