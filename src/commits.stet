// Works out which transactions are known to have committed. Only those are held to any rule.

import ./anomaly { Anomaly, Evidence, Witness }
import ./by_key { KeyOps }
import ./history { History, Outcome }
import ./sightings { Sightings }

pub type Commits { fates: List<Outcome>, seen: Sightings }

// A transaction that timed out and isn't settled is only known to have committed if a chain of
// reads leads to it from one that was reported or settled as committed.
pub fn Commits.new<K: Key + Copy + Owned>(history: History<K>, keys: [KeyOps]) -> Commits {
  fates = List.filled_by(history.transactions.size, number => {
    history.fate(number) else panic("every transaction has a fate")
  })

  seen = Sightings.new(
    keys,
    is_start: at => fates[at] is :committed,
    needs_sighting: at => fates[at] is :timed_out,
  )

  Commits { fates, seen }
}

pub fn Commits.has(self, transaction: Size) -> Bool {
  match @fates[transaction] {
    :committed => true
    :aborted => false
    :timed_out => @seen.of(transaction) is not none
  }
}

pub fn Commits.has_aborted(self, transaction: Size) -> Bool { @fates[transaction] is :aborted }

// Completes each piece of evidence with the chains that show that its timed-out transactions
// committed.
pub fn Commits.anomalies(self, found: [Evidence]) -> List<Anomaly> {
  found.map(evidence => {
    Witness { evidence, sightings: @seen.chains_to(evidence.transactions()) }.into_anomaly()
  })
}
