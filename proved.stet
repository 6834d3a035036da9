// This file is only here for its proofs. A generic function is proved for the types that it's
// called with, so these calls cover keys of Text. The demo's cover a record, and the rest Int.
import ./src/history { History, Transaction }

pub fn add(edit history: History<Text>, take transaction: Transaction<Text>) {
  history.add(transaction)
}
