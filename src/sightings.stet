// Finds the reads that show that timed-out transactions committed.

import ./anomaly { Sighting }
import ./by_key { KeyOps }

// Returns a sighting of each transaction in doubt that has an append in a trusted one's read. The
// read counts even if it's flawed.
pub fn find(
  keys: [KeyOps],
  is_trusted: fn(Size) -> Bool,
  is_in_doubt: fn(Size) -> Bool,
) -> Map<Size, Sighting> {
  var found = Map<Size, Sighting>()
  for ops in keys {
    if not ops.appends.any(append => is_in_doubt(append.id.transaction)) { continue }
    for read in ops.reads {
      if not is_trusted(read.id.transaction) { continue }
      for value in read.list {
        append = ops.appends[ops.index_of(value) else continue].id
        if is_in_doubt(append.transaction) {
          _ = found.get_or_insert(append.transaction, Sighting { read: read.id, append })
        }
      }
    }
  }

  found
}
