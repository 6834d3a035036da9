// Looks for anomalies. Nothing here is trusted: each witness is verified before it's reported.

import ./anomaly { Anomaly, Evidence, Level, Witness }
import ./clients
import ./cycles
import ./facts { Facts, facts_in }
import ./history { History }
import ./links { Links }
import ./losses
import ./marks { Marks }
import ./order { Order }
import ./precedence { Precedence }

// Returns the anomalies of each level in turn, from the weakest up to `strongest`, and each level's
// in the history's order.
pub fn find_anomalies<K: Key + Copy + Owned>(
  history: History<K>,
  strongest: Level,
) -> List<Anomaly> {
  facts = facts_in(history)
  Facts { commits, orders, times, .. } = facts
  var found = facts.bad_reads.map(evidence => commits.witness(evidence))
  links = Links.new(times, orders)
  levels = Level.all.filter(level => strongest.is_at_least(level))
  for level in levels {
    precedence = Precedence.new(times, orders, level)
    for cycle in cycles.find(precedence, links, level) {
      found.push(commits.witness(:cycle(cycle)))
    }
  }

  // The marks get a search of their own, so that they can't change what's found without them.
  if facts.marks is some(marks) {
    trusted = judge_reads(history, facts, marks, edit found)
    marked_links = Links.new(times, trusted, marks)
    for level in levels {
      precedence = Precedence.new(times, trusted, level, marks)
      for cycle in cycles.find(precedence, marked_links, level, unmarked: links) {
        found.push(commits.witness(:cycle(cycle)))
      }
    }
  }

  found.sort_by(witness => (Int(witness.evidence.kind().level), witness.evidence.transactions()[0]))
  found.map(witness => Anomaly { kind: witness.evidence.kind(), witness })
}

// Holds each read to its transaction's mark. Returns the orders without the reads that are at
// fault, whose witnesses go in `found`.
fn judge_reads<K: Key + Copy + Owned>(
  history: History<K>,
  facts: Facts,
  marks: Marks,
  edit found: List<Witness>,
) -> List<Order> {
  Facts { keys, commits, orders, .. } = facts
  var at_fault = losses.find(keys, commits, marks, edit found)
  var faults = List<Evidence>()
  for key, ops in keys {
    at_fault.add_all(clients.find(history, ops, orders[key], marks, edit faults))
  }

  for evidence in take faults { found.push(commits.witness(evidence)) }
  orders.map(each => each.without(at_fault))
}
