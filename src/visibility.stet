// What follows from src/execution.stet about the values that a read has, and their order.

import ./execution { Execution, appends_by, appends_to }
import ./history { History, OpId }

// Whether a read has an append to its key.
pub spec fn is_visible(execution: Execution, read: OpId, append: OpId) -> Bool {
  if append.transaction == read.transaction {
    append.step < read.step
  } else {
    execution.position(append.transaction) < execution.view(read)
  }
}

// Whether one append takes effect before another.
pub spec fn is_applied_before(execution: Execution, a: OpId, b: OpId) -> Bool {
  if a.transaction == b.transaction {
    a.step < b.step
  } else {
    execution.position(a.transaction) < execution.position(b.transaction)
  }
}

pub spec fn is_in_order(execution: Execution, appends: [OpId]) -> Bool {
  every j in 0..appends.size {
    every i in 0..j { is_applied_before(execution, appends[i], appends[j]) }
  }
}

proof fn about_appends_by<K: Key + Copy + Owned>(
  history: History<K>,
  transaction: Size,
  steps: Size,
  key: K,
) {
  spec appends = appends_by(history, transaction, steps, key)
  claim every id in appends {
    appends_to(history, id, key) and id.transaction == transaction and id.step < steps
  }

  claim every id: OpId {
    if appends_to(history, id, key) and id.transaction == transaction and id.step < steps {
      appends.has(id)
    }
  }

  claim every j in 0..appends.size {
    every i in 0..j { appends[i].step < appends[j].step }
  }

  if steps > 0 { about_appends_by(history, transaction, steps - 1, key) }
}

proof fn about_first_appends<K: Key + Copy + Owned>(
  execution: Execution,
  history: History<K>,
  count: Size,
  key: K,
) {
  require execution.has_outcomes(history), count <= execution.order.size

  spec appends = execution.first_appends(history, count, key)
  claim every id in appends {
    appends_to(history, id, key) and execution.position(id.transaction) < count
  }

  claim every id: OpId {
    if appends_to(history, id, key) and execution.position(id.transaction) < count {
      appends.has(id)
    }
  }

  claim is_in_order(execution, appends)

  if count > 0 {
    last = execution.order[count - 1]
    about_first_appends(execution, history, count - 1, key)
    about_appends_by(history, last, history.transactions.get(last)?.ops.size else 0, key)
  }
}

// A read has exactly the appends that are visible to it, in the order that they take effect.
pub proof fn about_read<K: Key + Copy + Owned>(
  execution: Execution,
  history: History<K>,
  read: OpId,
  key: K,
) {
  require execution.has_outcomes(history), execution.commits(read.transaction)
  require execution.view(read) <= execution.position(read.transaction)

  spec appends = execution.first_appends(history, execution.view(read), key)
    + appends_by(history, read.transaction, read.step, key)
  claim every id in appends {
    appends_to(history, id, key) and is_visible(execution, read, id)
  }

  claim every id: OpId {
    if appends_to(history, id, key) and is_visible(execution, read, id) { appends.has(id) }
  }

  claim is_in_order(execution, appends)

  about_first_appends(execution, history, execution.view(read), key)
  about_appends_by(history, read.transaction, read.step, key)
}
