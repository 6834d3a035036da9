// Makes histories that are short enough for the model. They're crowded, so they have the odd cases.
import random { Rng }
import ../history { History, Op, Outcome, Span, Transaction }
import ../model { Lists, applied, list_in }
import ./parts { add_marks, damage, recorded }

// A small history from a store that's wrong now and then, in any way. With `ends_with_reads`, one
// more transaction reads every key's final list.
pub fn short_history(
  edit rng: Rng,
  ends_with_reads: Bool,
  has_marks: Bool = false,
) -> History<Text> {
  keys = (List<Text>.filled_by(3, at => "xyz"[at..=at]))[..rng.between(1, 3)]
  var all = List.filled_by(rng.between(2, 5), number => random_transaction(edit rng, keys, number))
  var states = [Lists()] + List<Lists>()
  for transaction in all {
    takes_effect = match transaction.outcome {
      :committed => rng.chance(0.98)
      :aborted => rng.chance(0.1)
      :timed_out => rng.chance(0.6)
    }

    states.push(
      applied(states[states.size - 1], if takes_effect { transaction.ops[..] } else { [] })
    )
  }

  for number, edit transaction in all { fill_reads(edit rng, edit transaction, states, number) }
  if ends_with_reads {
    ops = keys.map(key => Op<Text>.read(key, list_in(states[states.size - 1], key)))
    all.push(Transaction { ops, outcome: :committed })
  }

  if has_marks { add_marks(edit rng, edit all, clients: 2, disorder: 0.15) }
  rng.shuffle(edit all)
  recorded(all)
}

fn random_transaction(edit rng: Rng, keys: [Text], number: Int) -> Transaction<Text> {
  ops = List.filled_by(rng.between(1, 4), step => {
    key = keys[rng.below(keys.size)]
    if rng.chance(0.55) { Op<Text>.read(key, []) } else { Op<Text>.append(key, 10 * number + step) }
  })

  outcome: Outcome = match rng.below(8) {
    0 => :aborted
    1 | 2 => :timed_out
    else => :committed
  }

  started = number + rng.below(4)
  span: Span? = if rng.chance(0.9) {
    Span { started, finished: started + rng.below(3) }
  } else {
    none
  }

  Transaction { ops, outcome, span }
}

// Most reads come from one past state, and some from any state at all.
fn fill_reads(edit rng: Rng, edit transaction: Transaction<Text>, states: [Lists], number: Int) {
  snapshot = if rng.chance(0.4) { number } else { rng.below(number + 1) }
  for step in 0..transaction.ops.size {
    :read(key, _) = copy transaction.ops[step] else continue
    state = states[if rng.chance(0.9) { snapshot } else { rng.below(states.size) }]
    var list = list_in(applied(state, transaction.ops[..step]), key)
    if not list.is_empty() and rng.chance(0.04) { damage(edit rng, edit list) }
    transaction.ops[step] = :read(key, list)
  }
}
