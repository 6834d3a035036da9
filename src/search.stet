// Looks for anomalies. Nothing here is trusted: each witness is verified before it's reported.

import ./anomaly { Anomaly, Evidence }
import ./by_key
import ./commits { Commits }
import ./history { History }
import ./order

pub fn find_anomalies<K: Key + Copy + Owned>(history: History<K>) -> List<Anomaly> {
  keys = by_key.group(history)
  commits = Commits.new(history, keys)
  var found = List<Evidence>()
  for ops in keys { _ = order.recover(ops, commits, edit found) }
  found.map(evidence => Anomaly { kind: evidence.kind(), witness: commits.witness(evidence) })
}
