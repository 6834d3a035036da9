// Works out which transactions are known to have committed. Only those are held to any rule.

import ./anomaly { Evidence, Sighting, Witness }
import ./by_key { KeyOps }
import ./history { History, Outcome }

pub type Commits { outcomes: List<Outcome>, sightings: Map<Size, Sighting> = Map() }

// A transaction that timed out is only known to have committed if a committed one read its append.
pub fn Commits.new<K: Key + Copy + Owned>(history: History<K>, keys: [KeyOps]) -> Commits {
  var commits = Commits { outcomes: history.transactions.map(transaction => transaction.outcome) }
  for ops in keys {
    if not ops.appends.any(append => commits.is_in_doubt(append.id.transaction)) { continue }
    for read in ops.reads {
      if commits.outcomes[read.id.transaction] is not :committed { continue }
      for value in read.list {
        append = ops.appends[ops.index_of(value) else continue].id
        if commits.is_in_doubt(append.transaction) {
          commits.sightings[append.transaction] = Sighting { read: read.id, append }
        }
      }
    }
  }

  commits
}

fn Commits.is_in_doubt(self, transaction: Size) -> Bool {
  @outcomes[transaction] is :timed_out and not @sightings.has(transaction)
}

pub fn Commits.has(self, transaction: Size) -> Bool {
  @outcomes[transaction] is not :aborted and not @is_in_doubt(transaction)
}

pub fn Commits.has_aborted(self, transaction: Size) -> Bool { @outcomes[transaction] is :aborted }

// Completes some evidence with the sightings of the timed-out transactions that it relies on.
pub fn Commits.witness(self, take evidence: Evidence) -> Witness {
  // A loss cites a sighting of its own, since not just any will do.
  if evidence is :lost(_, _, _) { return Witness { evidence } }

  var sightings = Map<Size, Sighting>()
  for transaction in evidence.transactions() {
    if @sightings.get(transaction) is some(sighting) { sightings[transaction] = sighting }
  }

  Witness { evidence, sightings }
}
