// Looks for anomalies. Nothing here is trusted: each witness is verified before it's reported.

import ./anomaly { Anomaly, Evidence, Level }
import ./clients
import ./cycles
import ./facts { Facts, facts_in }
import ./history { History }
import ./links { Links }
import ./losses
import ./marks { Marks }

// Returns the anomalies of each level in turn, from the weakest up to `strongest`, and each level's
// in the history's order.
pub fn find_anomalies<K: Key + Copy + Owned>(
  history: History<K>,
  strongest: Level,
) -> List<Anomaly> {
  facts = facts_in(history)
  links = Links.new(facts.times, facts.orders)
  var found = facts.commits.anomalies(facts.bad_reads)
  found.append(facts.commits.anomalies(cycles.find(links, strongest)))

  // The marks get a search of their own, so that they can't change what's found without them.
  if facts.marks is some(marks) {
    add_marked(edit found, history, facts, marks, links, strongest)
  }

  // The sort is stable, so anomalies that tie stay in the order that they were found.
  found.sort_by(each => (Int(each.kind.level), listed_under(each.witness.evidence)))
  found
}

// Adds what only the marks show. That's the reads that lack what their marks promise, and then the
// cycles that the marks make with the other reads.
fn add_marked<K: Key + Copy + Owned>(
  edit found: List<Anomaly>,
  history: History<K>,
  facts: Facts,
  marks: Marks,
  unmarked: Links,
  strongest: Level,
) {
  var at_fault = losses.find(facts.keys, facts.commits, marks, edit found)
  var evidence = List<Evidence>()
  for key, ops in facts.keys {
    at_fault.add_all(clients.find(history, ops, facts.orders[key], marks, edit evidence))
  }

  trusted = facts.orders.map(order => order.without(at_fault))
  evidence.append(cycles.find(unmarked.with_marks(marks, trusted), strongest))
  found.append(facts.commits.anomalies(evidence))
}

// The transaction that gives an anomaly its place in the report. A cycle begins at its lowest.
fn listed_under(evidence: Evidence) -> Size {
  match evidence {
    :bad_read(read, _) | :disagreement(read, _, _, _) => read.transaction
    :missed_commit(read, _) | :went_back(read, _, _) => read.transaction
    :lost(_, append, _) => append.transaction
    :cycle(steps) => steps[0].source()
  }
}
