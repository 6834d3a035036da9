// Tests whether a store isolates transactions as it claims.

pub module

import ./src/history

pub type History<K: Key + Copy + Owned> = history.History<K>
pub type Transaction<K> = history.Transaction<K>
pub type Op<K> = history.Op<K>
pub type OpId = history.OpId
pub type Outcome = history.Outcome
pub type Span = history.Span
pub type ReusedValue = history.ReusedValue
