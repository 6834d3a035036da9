// Works out which transactions are known to have committed. Only those are held to any rule.

import ./anomaly { Evidence, Sighting, Witness }
import ./by_key { KeyOps }
import ./history { History, OpId, Outcome }
import ./sightings

pub type Commits {
  fates: List<Outcome>,
  seen: Map<Size, Sighting>,
  seen_before_finals: Map<Size, Sighting>,
}

// A transaction that timed out and isn't settled is only known to have committed if one that was
// reported or settled as committed read its append.
pub fn Commits.new<K: Key + Copy + Owned>(history: History<K>, keys: [KeyOps]) -> Commits {
  fates = List.filled_by(history.transactions.size, number => {
    history.fate(number) else panic("every transaction has a fate")
  })

  seen = sightings.find(keys, at => fates[at] is :committed, at => fates[at] is :timed_out)
  Commits { fates, seen, seen_before_finals: sightings_before_finals(history, keys, fates) }
}

// One that's settled as committed may have committed at any time, so here it's in doubt too.
fn sightings_before_finals<K: Key + Copy + Owned>(
  history: History<K>,
  keys: [KeyOps],
  fates: [Outcome],
) -> Map<Size, Sighting> {
  all = history.transactions
  if not all.any(each => each.mark is some(:final)) { return Map() }
  sightings.find(
    keys,
    at => all[at].outcome is :committed and all[at].mark is not some(:final),
    at => all[at].outcome is :timed_out and fates[at] is not :aborted,
  )
}

fn Commits.is_in_doubt(self, transaction: Size) -> Bool {
  @fates[transaction] is :timed_out and not @seen.has(transaction)
}

pub fn Commits.has(self, transaction: Size) -> Bool {
  @fates[transaction] is not :aborted and not @is_in_doubt(transaction)
}

pub fn Commits.has_aborted(self, transaction: Size) -> Bool { @fates[transaction] is :aborted }

// The read that shows that a timed-out transaction committed before the final reads, if any does.
pub fn Commits.read_before_finals(self, transaction: Size) -> OpId? {
  @seen_before_finals.get(transaction)?.read
}

// Completes some evidence with the sightings of the timed-out transactions that it relies on.
pub fn Commits.witness(self, take evidence: Evidence) -> Witness {
  // A loss cites a sighting of its own, since not just any will do.
  if evidence is :lost(_, _, _) { return Witness { evidence } }

  var needed = Map<Size, Sighting>()
  for transaction in evidence.transactions() {
    if @seen.get(transaction) is some(sighting) { needed[transaction] = sighting }
  }

  Witness { evidence, sightings: needed }
}
