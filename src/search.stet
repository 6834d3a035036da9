// Looks for anomalies. Nothing here is trusted: each witness is verified before it's reported.

import ./anomaly { Anomaly, Evidence, Level }
import ./by_key
import ./clients
import ./commits { Commits }
import ./cycles
import ./history { History }
import ./links { Links }
import ./losses
import ./marks { marks_in }
import ./order
import ./precedence { Precedence }
import ./timeline { times_in }

// Returns the anomalies of each level in turn, from the weakest up to `strongest`, and each level's
// in the history's order.
pub fn find_anomalies<K: Key + Copy + Owned>(
  history: History<K>,
  strongest: Level,
) -> List<Anomaly> {
  keys = by_key.group(history)
  commits = Commits.new(history, keys)
  var found = List<Evidence>()
  orders = keys.map(ops => order.recover(ops, commits, edit found))
  times = times_in(history, commits)
  links = Links.new(times, orders)
  for level in Level.all {
    if not strongest.is_at_least(level) { break }
    precedence = Precedence.new(times, orders, level)
    for cycle in cycles.find(precedence, links, level) { found.push(:cycle(cycle)) }
  }

  if marks_in(history, commits) is some(marks) {
    losses.find(keys, commits, marks, edit found)
    for key, ops in keys { clients.find(history, ops, orders[key], marks, edit found) }
  }

  found.sort_by(evidence => (Int(evidence.kind().level), evidence.transactions()[0]))
  found.map(evidence => Anomaly { kind: evidence.kind(), witness: commits.witness(evidence) })
}
