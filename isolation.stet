// Tests whether a store isolates transactions as it claims.

pub module

import ./src/anomaly
import ./src/describe as wording
import ./src/execution { Execution }
import ./src/history
import ./src/search
import ./src/verify as verifier
import ./src/workload

pub type History<K: Key + Copy + Owned> = history.History<K>
pub type Transaction<K> = history.Transaction<K>
pub type Op<K> = history.Op<K>
pub type OpId = history.OpId
pub type Outcome = history.Outcome
pub type Settlement = history.Settlement
pub type Span = history.Span
pub type Mark = history.Mark
pub type ReusedValue = history.ReusedValue
pub type ReusedTurn = history.ReusedTurn
pub type FinalAppend = history.FinalAppend
pub type NoSuchTransaction = history.NoSuchTransaction
pub type NotTimedOut = history.NotTimedOut
pub type AlreadySettled = history.AlreadySettled

pub type Workload<K: Owned> = workload.Workload<K>
pub type Options = workload.Options
pub type Positive = workload.Positive
pub type Percent = workload.Percent
pub type Plan<K: Owned> = workload.Plan<K>
pub type Request<K> = workload.Request<K>
pub type WrongListCount = workload.WrongListCount

pub type Level = anomaly.Level
pub type Anomaly = anomaly.Anomaly
pub type Kind = anomaly.Kind
pub type Witness = anomaly.Witness
pub type Sighting = anomaly.Sighting
pub type Evidence = anomaly.Evidence
pub type Flaw = anomaly.Flaw
pub type Dependency = anomaly.Dependency

// Whether the history bears out an anomaly's witness, and the witness shows the kind that's named.
// It uses nothing of the search, and takes any anomaly, however it was made.
pub fn verify<K: Key + Copy + Owned>(history: History<K>, accusation: Anomaly) -> Bool {
  verifier.verify(history, accusation)
}

// Returns anomalies that a store at this level can't produce. An empty list means only that nothing
// was found.
pub fn check<K: Key + Copy + Owned>(history: History<K>, level: Level) -> List<Anomaly> {
  claim every found in result {
    verify(history, found) and Int(found.kind.level) <= Int(level)
  }

  // No execution at an anomaly's level, or at a stronger one, explains the history.
  claim every found in result {
    every execution: Execution {
      if Int(execution.level) >= Int(found.kind.level) { not execution.explains(history) }
    }
  } by {
    verifier.verified_is_impossible(history, found, execution)
  }

  anomalies = search.find_anomalies(history, level)
  for found in anomalies {
    if not (verify(history, found) and level.is_at_least(found.kind.level)) {
      panic("the search proposed a witness that doesn't hold")
    }
  }

  anomalies
}

// Explains an anomaly in a few lines, where T0 is the history's first transaction.
pub fn describe<K: Key + Copy + Owned + Shown>(history: History<K>, found: Anomaly) -> Text {
  wording.describe(history, found)
}
