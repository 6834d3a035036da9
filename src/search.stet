// Looks for anomalies. Nothing here is trusted: each witness is verified before it's reported.

import ./anomaly { Anomaly, Evidence }
import ./by_key
import ./commits { Commits }
import ./flaws { find_flaw }
import ./history { History }

pub fn find_anomalies<K: Key + Copy + Owned>(history: History<K>) -> List<Anomaly> {
  keys = by_key.group(history)
  commits = Commits.new(history, keys)
  var found = List<Evidence>()
  for ops in keys {
    for read in ops.reads {
      if commits.has(read.id.transaction) and find_flaw(ops, read, commits) is some(flaw) {
        found.push(:bad_read(read.id, flaw))
      }
    }
  }

  found.map(evidence => Anomaly { kind: evidence.kind(), witness: commits.witness(evidence) })
}
