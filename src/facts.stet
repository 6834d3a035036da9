// Works out what a history shows at every level, which is where each search starts.

import ./anomaly { Evidence }
import ./by_key { KeyOps }
import ./commits { Commits }
import ./history { History }
import ./marks { Marks, marks_in }
import ./order { Order }
import ./timeline { Times, times_in }

pub data Facts {
  keys: List<KeyOps>,
  commits: Commits,
  // Each key's order, and the evidence against the reads that fit no order.
  orders: List<Order>,
  bad_reads: List<Evidence>,
  times: List<Times>,
  marks: Marks?,
}

pub fn facts_in<K: Key + Copy + Owned>(history: History<K>) -> Facts {
  keys = by_key.group(history)
  commits = Commits.new(history, keys)
  var bad_reads = List<Evidence>()
  orders = keys.map(ops => order.recover(ops, commits, edit bad_reads))
  times = times_in(history, commits)
  marks = marks_in(history, commits)
  Facts { keys, commits, orders, bad_reads, times, marks }
}
