// Finds what's wrong with a single read, in time linear in its list.

import ./anomaly { Flaw }
import ./by_key { KeyOps, Read }
import ./commits { Commits }

// Returns none if the list is all the appends of some transactions that may have committed, one
// transaction after another, followed by the reader's own.
pub fn find_flaw(ops: KeyOps, read: Read, commits: Commits) -> Flaw? {
  // The appends that the list has, by their index in `ops.appends`, and in the list's order.
  var seen = Set<Size>()
  for value in read.list {
    index = ops.index_of(value) else return :garbage(value)
    append = ops.appends[index].id
    if seen.has(index) { return :duplicate(value) }
    if commits.has_aborted(append.transaction) { return :aborted(append) }
    if read.id.is_earlier_step(append) { return :future(append) }
    seen.add(index)
  }

  find_gap(ops, read, seen) else find_disorder(ops, read, seen.keys())
}

fn find_gap(ops: KeyOps, read: Read, seen: Set<Size>) -> Flaw? {
  for index in read.own_start..read.own_end {
    if not seen.has(index) { return :own_missing(ops.appends[index].id) }
  }

  for index in seen {
    append = ops.appends[index].id
    if append.transaction == read.id.transaction { continue }
    for neighbor in [index - 1, index + 1] {
      other = (ops.appends.get(neighbor) else continue).id
      if other.transaction == append.transaction and not seen.has(neighbor) {
        return :partial(append, other)
      }
    }
  }

  none
}

// The list has no gaps, so each append has to come right after its transaction's previous one.
fn find_disorder(ops: KeyOps, read: Read, seen: [Size]) -> Flaw? {
  reader = read.id.transaction
  for at, index in seen {
    append = ops.appends[index].id
    if seen.get(at + 1) is some(next) and append.transaction == reader {
      other = ops.appends[next].id
      if other.transaction != reader { return :reordered(append, other) }
    }

    previous = (ops.appends.get(index - 1) else continue).id
    if previous.transaction != append.transaction or seen.get(at - 1) == index - 1 { continue }
    if not seen[..at].has(index - 1) { return :reordered(append, previous) }
    return :interleaved(previous, ops.appends[seen[at - 1]].id, append)
  }

  none
}
