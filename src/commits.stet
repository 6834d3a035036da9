// Works out which transactions are known to have committed. Only those are held to any rule.

import ./anomaly { Evidence, Sighting, Witness }
import ./by_key { KeyOps }
import ./history { History, OpId, Outcome }
import ./sightings { Sightings }

pub type Commits { fates: List<Outcome>, seen: Sightings, seen_before_finals: Sightings }

// A transaction that timed out and isn't settled is only known to have committed if a chain of
// reads leads to it from one that was reported or settled as committed.
pub fn Commits.new<K: Key + Copy + Owned>(history: History<K>, keys: [KeyOps]) -> Commits {
  fates = List.filled_by(history.transactions.size, number => {
    history.fate(number) else panic("every transaction has a fate")
  })

  seen = Sightings.new(keys, at => fates[at] is :committed, at => fates[at] is :timed_out)
  Commits { fates, seen, seen_before_finals: sightings_before_finals(history, keys, fates) }
}

// One that's settled as committed may have committed at any time, so here it's in doubt too.
fn sightings_before_finals<K: Key + Copy + Owned>(
  history: History<K>,
  keys: [KeyOps],
  fates: [Outcome],
) -> Sightings {
  all = history.transactions
  if not all.any(each => each.mark is some(:final)) { return Sightings.empty() }
  Sightings.new(
    keys,
    at => all[at].outcome is :committed and all[at].mark is not some(:final),
    at => all[at].outcome is :timed_out and fates[at] is not :aborted,
  )
}

fn Commits.is_in_doubt(self, transaction: Size) -> Bool {
  @fates[transaction] is :timed_out and @seen.of(transaction) is none
}

pub fn Commits.has(self, transaction: Size) -> Bool {
  @fates[transaction] is not :aborted and not @is_in_doubt(transaction)
}

pub fn Commits.has_aborted(self, transaction: Size) -> Bool { @fates[transaction] is :aborted }

// The read that shows that a timed-out transaction committed before the final reads, if any does.
pub fn Commits.read_before_finals(self, transaction: Size) -> OpId? {
  @seen_before_finals.of(transaction)?.read
}

// Completes some evidence with the sightings of the timed-out transactions that it relies on.
pub fn Commits.witness(self, take evidence: Evidence) -> Witness {
  // A loss cites a read of its own, whose chain has to start before the final reads.
  sightings = match evidence {
    :lost(_, _, none) => Map<Size, Sighting>()
    :lost(_, _, some(read)) => @seen_before_finals.chains_to([read.transaction])
    else => @seen.chains_to(evidence.transactions())
  }

  Witness { evidence, sightings }
}
