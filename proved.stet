// This file is only here for its proofs. A generic function is proved for the types that it's
// called with, so these cover keys of Text. The demo covers a record, and test/large.stet Int.
import ./isolation {
  Anomaly, History, Level, Mark, Options, Outcome, Plan, Settlement, Span, Transaction, Workload,
  check, verify,
}
import ./src/execution { Execution }
import ./src/verify as verifier

pub fn add(edit history: History<Text>, take transaction: Transaction<Text>) {
  history.add(transaction)
}

pub fn settle(edit history: History<Text>, transaction: Int, settlement: Settlement) {
  history.settle(transaction, settlement)
}

pub fn new_workload(take key_of: fn(Int) -> Text, options: Options) -> Workload<Text> {
  Workload<Text>.new(key_of, options)
}

pub fn next(edit workload: Workload<Text>, draw: fn() -> u64) -> Plan<Text> { workload.next(draw) }

pub fn observed(
  plan: Plan<Text>,
  lists: [List<Int>],
  outcome: Outcome,
  span: Span?,
  mark: Mark?,
) -> Transaction<Text> {
  plan.observed(lists, outcome, span, mark)
}

// However a witness was made, it's rejected if the store could have been right.
pub proof fn forgery_is_rejected(history: History<Text>, forged: Anomaly, execution: Execution) {
  require execution.explains(history), Int(execution.level) >= Int(forged.kind.level)
  claim not verify(history, forged)

  if verify(history, forged) { verifier.verified_is_impossible(history, forged, execution) }
}

// Running the transactions one at a time is what an execution at these two levels is.
pub fn check_serial(history: History<Text>, level: Level, serial: Execution) -> List<Anomaly> {
  proved require serial.explains(history)
  proved require serial.level is :strict_serializable
    or (serial.level is :serializable and level is not :strict_serializable)
  claim result.is_empty()

  check(history, level)
}
