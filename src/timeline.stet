// When each transaction ran, as far as strict serializability holds the store to it.

import ./commits { Commits }
import ./history { History }

// `started` is none unless the transaction is known to have committed. `finished` is none unless
// its client was told so, since one that timed out may take effect at any later time.
pub data Times { started: Int? = none, finished: Int? = none }

// Returns the times of each transaction.
pub fn times_in<K: Key + Copy + Owned>(history: History<K>, commits: Commits) -> List<Times> {
  List.filled_by(history.transactions.size, number => {
    transaction = history.transactions[number]
    span = transaction.span else return Times {}
    Times {
      started: if commits.has(number) { span.started } else { none },
      finished: if transaction.outcome is :committed { span.finished } else { none },
    }
  })
}

pub fn Times.precedes(self, later: Times) -> Bool {
  @finished is some(finished) and later.started is some(started) and finished < started
}
