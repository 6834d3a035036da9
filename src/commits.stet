// Works out which transactions are known to have committed. Only those are held to any rule.

import ./anomaly { Evidence, Sighting, Witness }
import ./by_key { KeyOps }
import ./history { History, Outcome }

pub type Commits { fates: List<Outcome>, sightings: Map<Size, Sighting> = Map() }

// A transaction that timed out and isn't settled is only known to have committed if one that was
// reported or settled as committed read its append.
pub fn Commits.new<K: Key + Copy + Owned>(history: History<K>, keys: [KeyOps]) -> Commits {
  fates = List.filled_by(history.transactions.size, number => {
    history.fate(number) else panic("every transaction has a fate")
  })

  var commits = Commits { fates }
  for ops in keys {
    if not ops.appends.any(append => commits.is_in_doubt(append.id.transaction)) { continue }
    for read in ops.reads {
      if commits.fates[read.id.transaction] is not :committed { continue }
      for value in read.list {
        append = ops.appends[ops.index_of(value) else continue].id
        if commits.is_in_doubt(append.transaction) {
          commits.sightings[append.transaction] = Sighting { read: read.id, append }
        }
      }
    }
  }

  commits
}

fn Commits.is_in_doubt(self, transaction: Size) -> Bool {
  @fates[transaction] is :timed_out and not @sightings.has(transaction)
}

pub fn Commits.has(self, transaction: Size) -> Bool {
  @fates[transaction] is not :aborted and not @is_in_doubt(transaction)
}

pub fn Commits.has_aborted(self, transaction: Size) -> Bool { @fates[transaction] is :aborted }

// Completes some evidence with the sightings of the timed-out transactions that it relies on.
pub fn Commits.witness(self, take evidence: Evidence) -> Witness {
  // A loss cites a sighting of its own, since not just any will do.
  if evidence is :lost(_, _, _) { return Witness { evidence } }

  var sightings = Map<Size, Sighting>()
  for transaction in evidence.transactions() {
    if @sightings.get(transaction) is some(sighting) { sightings[transaction] = sighting }
  }

  Witness { evidence, sightings }
}
