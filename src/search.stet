// Looks for anomalies. Nothing here is trusted: each witness is verified before it's reported.

import ./anomaly { Anomaly, Evidence, Level, Witness }
import ./by_key { KeyOps }
import ./clients
import ./commits { Commits }
import ./cycles
import ./history { History }
import ./links { Links }
import ./losses
import ./marks { Marks, marks_in }
import ./order { Order }
import ./precedence { Precedence }
import ./timeline { times_in }

// Returns the anomalies of each level in turn, from the weakest up to `strongest`, and each level's
// in the history's order.
pub fn find_anomalies<K: Key + Copy + Owned>(
  history: History<K>,
  strongest: Level,
) -> List<Anomaly> {
  keys = by_key.group(history)
  commits = Commits.new(history, keys)
  var bad_reads = List<Evidence>()
  orders = keys.map(ops => order.recover(ops, commits, edit bad_reads))
  var found = bad_reads.map(evidence => commits.witness(evidence))
  times = times_in(history, commits)
  links = Links.new(times, orders)
  levels = Level.all.filter(level => strongest.is_at_least(level))
  for level in levels {
    precedence = Precedence.new(times, orders, level)
    for cycle in cycles.find(precedence, links, level) {
      found.push(commits.witness(:cycle(cycle)))
    }
  }

  // The marks get a search of their own, so that they can't change what's found without them.
  if marks_in(history, commits) is some(marks) {
    trusted = judge_reads(history, keys, orders, commits, marks, edit found)
    marked_links = Links.new(times, trusted, marks)
    for level in levels {
      precedence = Precedence.new(times, trusted, level, marks)
      for cycle in cycles.find(precedence, marked_links, level, unmarked: links) {
        found.push(commits.witness(:cycle(cycle)))
      }
    }
  }

  found.sort_by(witness => (Int(witness.evidence.kind().level), witness.evidence.transactions()[0]))
  found.map(witness => Anomaly { kind: witness.evidence.kind(), witness })
}

// Holds each read to its transaction's mark. Returns the orders without the reads that are at
// fault, whose witnesses go in `found`.
fn judge_reads<K: Key + Copy + Owned>(
  history: History<K>,
  keys: [KeyOps],
  orders: [Order],
  commits: Commits,
  marks: Marks,
  edit found: List<Witness>,
) -> List<Order> {
  var at_fault = losses.find(keys, commits, marks, edit found)
  var faults = List<Evidence>()
  for key, ops in keys {
    at_fault.add_all(clients.find(history, ops, orders[key], marks, edit faults))
  }

  for evidence in take faults { found.push(commits.witness(evidence)) }
  orders.map(each => each.without(at_fault))
}
