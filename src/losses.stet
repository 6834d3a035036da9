// Finds the appends that final reads lack.

import ./anomaly { Anomaly, Witness }
import ./by_key { KeyOps }
import ./commits { Commits }
import ./history { OpId }
import ./marks { Marks }
import ./sightings { Sightings }

// The transactions that committed before the final reads. They're the ones that the final reads
// follow, and the timed-out ones that a chain leads to from those.
type BeforeFinals { marks: read Marks, seen: Sightings }

// Settling doesn't say when a transaction committed, so one that's settled as committed needs a
// sighting here too.
fn BeforeFinals.new(keys: [KeyOps], commits: Commits, marks: Marks) -> BeforeFinals {
  seen = Sightings.new(
    keys,
    is_start: at => marks.is_followed_by_finals(at),
    needs_sighting: at => not marks.is_acknowledged(at) and not commits.has_aborted(at),
  )

  BeforeFinals { marks, seen }
}

fn BeforeFinals.has(self, transaction: Size) -> Bool {
  @marks.is_followed_by_finals(transaction) or @seen.of(transaction) is not none
}

// The evidence cites the read that saw the lost transaction, and the sightings lead to that read.
fn BeforeFinals.witness(self, read: OpId, append: OpId) -> Witness {
  sighting = @seen.of(append.transaction)
    else return Witness { evidence: :lost(read, append, none) }
  Witness {
    evidence: :lost(read, append, sighting.read),
    sightings: @seen.chains_to([sighting.read.transaction]),
  }
}

// Adds an anomaly to `found` once for each transaction that lost anything, and returns every read
// that shows a loss, whether or not it's cited. A read counts here even if it's flawed.
pub fn find(
  keys: [KeyOps],
  commits: Commits,
  marks: Marks,
  edit found: List<Anomaly>,
) -> Set<OpId> {
  if not marks.has_finals() { return Set() }
  before_finals = BeforeFinals.new(keys, commits, marks)
  var named = Set<Size>(), at_fault = Set<OpId>()
  for ops in keys {
    final_reads = ops.reads.filter(read => marks.is_final(read.id.transaction))
    if final_reads.is_empty() { continue }
    owed = owed_appends(ops, before_finals)

    // Each value is either lost now or in this read's list, so the time is linear in the lists.
    var not_yet_lost = owed.keys()
    for read in final_reads {
      values = Set.of(read.list)
      if values.count(value => owed.has(value)) < owed.size { at_fault.add(read.id) }
      for value in not_yet_lost.filter(each => not values.has(each)) {
        append = owed[value]
        if named.add(append.transaction) {
          found.push(before_finals.witness(read.id, append).into_anomaly())
        }
      }

      not_yet_lost.retain(value => values.has(value))
    }
  }

  at_fault
}

// The appends that every final read of a key has to have, by their values.
fn owed_appends(ops: KeyOps, before_finals: BeforeFinals) -> Map<Int, OpId> {
  var owed = Map<Int, OpId>()
  for append in ops.appends {
    if before_finals.has(append.id.transaction) { owed[append.value] = append.id }
  }

  owed
}
