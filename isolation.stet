// Tests whether a store isolates transactions as it claims.

pub module

import ./src/history
import ./src/workload

pub type History<K: Key + Copy + Owned> = history.History<K>
pub type Transaction<K> = history.Transaction<K>
pub type Op<K> = history.Op<K>
pub type OpId = history.OpId
pub type Outcome = history.Outcome
pub type Span = history.Span
pub type ReusedValue = history.ReusedValue

pub type Workload<K: Owned> = workload.Workload<K>
pub type Options = workload.Options
pub type Positive = workload.Positive
pub type Percent = workload.Percent
pub type Plan<K: Owned> = workload.Plan<K>
pub type Request<K> = workload.Request<K>
pub type WrongListCount = workload.WrongListCount
