// Makes histories that are short enough for the model. They're crowded, so they have the odd cases.
import random { Rng }
import ../history { History, Op, Span, Transaction }
import ../model { Lists, applied, list_in }
import ./parts { Mix, add_marks, fill_reads, keys_from, random_transaction, recorded }

const mix = Mix { max_steps: 4, read_chance: 0.55, aborted: 1, timed_out: 2, committed: 5 }

// A small history from a store that's wrong now and then, in any way. With `ends_with_reads`, one
// more transaction reads every key's final list.
pub fn short_history(
  edit rng: Rng,
  ends_with_reads: Bool,
  has_marks: Bool = false,
) -> History<Text> {
  keys = keys_from(0, rng.between(1, 3))
  var all = List.filled_by(rng.between(2, 5), number => {
    transaction = random_transaction(edit rng, mix, keys, number)
    Transaction { ..transaction, span: random_span(edit rng, number) }
  })

  var states = [Lists()] + List<Lists>()
  for transaction in all {
    takes_effect = match transaction.outcome {
      :committed => rng.chance(0.98)
      :aborted => rng.chance(0.1)
      :timed_out => rng.chance(0.6)
    }

    states.push(
      applied(states[states.size - 1], if takes_effect { transaction.ops[..] } else { [] })
    )
  }

  // Most of a transaction's reads come from one past state, and some from any state at all.
  for number, edit transaction in all {
    snapshot = if rng.chance(0.4) { number } else { rng.below(number + 1) }
    fill_reads(edit rng, edit transaction, states, 0.04, (edit dice) => {
      if dice.chance(0.9) { snapshot } else { dice.below(states.size) }
    })
  }

  if ends_with_reads {
    ops = keys.map(key => Op<Text>.read(key, list_in(states[states.size - 1], key)))
    all.push(Transaction { ops, outcome: :committed })
  }

  if has_marks { add_marks(edit rng, edit all, clients: 2, disorder: 0.15) }
  rng.shuffle(edit all)
  recorded(all)
}

fn random_span(edit rng: Rng, number: Int) -> Span? {
  started = number + rng.below(4)
  if rng.chance(0.9) { Span { started, finished: started + rng.below(3) } } else { none }
}
