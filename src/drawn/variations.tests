// Makes one history from another.
import random { Rng }
import ../history { History, Settlement, Transaction }
import ./parts { recorded }

// Settles most of the transactions that timed out, with no regard to how they really ended.
pub fn settled_at_random(edit rng: Rng, take history: History<Text>) -> History<Text> {
  for number in 0..history.transactions.size {
    if history.outcome(number) != :timed_out or rng.chance(0.25) { continue }
    settlement: Settlement = if rng.chance(0.7) { :committed } else { :aborted }
    history.settle(number, settlement) catch e { panic("{e}") }
  }

  history
}

// Loses most of the replies that said that a transaction committed, which makes chains of reads
// through timed-out transactions.
pub fn with_replies_lost(edit rng: Rng, history: History<Text>) -> History<Text> {
  var all = copy history.transactions
  for edit transaction in all {
    if transaction.outcome is :committed and rng.chance(0.75) { transaction.outcome = :timed_out }
  }

  recorded(all)
}

// Some reads get many more copies of their values, in any place.
pub fn with_repeats(edit rng: Rng, history: History<Text>) -> History<Text> {
  var all = copy history.transactions
  for edit transaction in all {
    for edit op in transaction.ops {
      :read(key, list) = copy op else continue
      if list.is_empty() or rng.chance(0.7) { continue }
      var longer = copy list
      for _ in 0..rng.between(1, 40) {
        longer.insert(rng.below(longer.size + 1), list[rng.below(list.size)])
      }

      op = :read(key, longer)
    }
  }

  settled_like(history, all)
}

// Other transactions in place of a history's, each settled as the one with its number was, if it
// timed out.
pub fn settled_like(history: History<Text>, all: [Transaction<Text>]) -> History<Text> {
  var other = recorded(all)
  for number, transaction in all {
    if transaction.outcome is :timed_out and history.settlement(number) is some(settlement) {
      other.settle(number, settlement) catch e { panic("{e}") }
    }
  }

  other
}
