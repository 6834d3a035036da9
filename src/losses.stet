// Finds the appends that final reads lack.

import ./anomaly { Evidence }
import ./by_key { KeyOps }
import ./commits { Commits }
import ./history { OpId }
import ./marks { Marks }

// An append that every final read has to have. If it timed out, `seen_by` is a read that says why.
type Owed { append: OpId, seen_by: OpId? = none }

// Adds evidence to `found` once for each transaction that lost anything, and returns every read
// that shows a loss, whether or not it's cited. A read counts here even if it's flawed.
pub fn find(
  keys: [KeyOps],
  commits: Commits,
  marks: Marks,
  edit found: List<Evidence>,
) -> Set<OpId> {
  var losses = Map<Size, Evidence>(), at_fault = Set<OpId>()
  for ops in keys {
    final_reads = ops.reads.filter(read => marks.is_final(read.id.transaction))
    if final_reads.is_empty() { continue }
    owed = owed_values(ops, commits, marks)

    // Each value is either lost now or in this read's list, so the time is linear in the lists.
    var not_yet_lost = owed.keys()
    for read in final_reads {
      values = Set.of(read.list)
      if values.count(value => owed.has(value)) < owed.size { at_fault.add(read.id) }
      for value in not_yet_lost.filter(each => not values.has(each)) {
        Owed { append, seen_by } = owed[value]
        _ = losses.get_or_insert(append.transaction, :lost(read.id, append, seen_by))
      }

      not_yet_lost.retain(value => values.has(value))
    }
  }

  found.append(losses.values())
  at_fault
}

fn owed_values(ops: KeyOps, commits: Commits, marks: Marks) -> Map<Int, Owed> {
  var owed = Map<Int, Owed>()
  for append in ops.appends {
    seen_by = commits.read_before_finals(append.id.transaction)
    if marks.is_acknowledged(append.id.transaction) or seen_by is not none {
      owed[append.value] = Owed { append: append.id, seen_by }
    }
  }

  owed
}
