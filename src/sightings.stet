// Finds the chains of reads that show that timed-out transactions committed.

import ./anomaly { Sighting, max_chain }
import ./by_key { KeyOps }

// Each transaction's sighting is the last read of a shortest chain to it.
pub type Sightings { by_writer: Map<Size, Sighting> }

// Follows chains from the transactions that can start one, through those that need a sighting.
pub fn Sightings.new(
  keys: [KeyOps],
  is_start: fn(Size) -> Bool,
  needs_sighting: fn(Size) -> Bool,
) -> Sightings {
  var all = Map<Size, Sighting>(), latest = Map<Size, Sighting>()
  for length in 0..max_chain {
    latest = seen_by(
      keys,
      reader => if length == 0 { is_start(reader) } else { latest.has(reader) },
      writer => needs_sighting(writer) and not all.has(writer),
    )

    if latest.is_empty() { break }
    for writer, sighting in latest { all[writer] = sighting }
  }

  Sightings { by_writer: all }
}

// Returns a sighting of each sought transaction that has an append in a reader's list. A read
// counts even if it's flawed.
fn seen_by(
  keys: [KeyOps],
  is_reader: fn(Size) -> Bool,
  is_sought: fn(Size) -> Bool,
) -> Map<Size, Sighting> {
  var found = Map<Size, Sighting>()
  for ops in keys {
    if not ops.appends.any(append => is_sought(append.id.transaction)) { continue }
    for read in ops.reads {
      if not is_reader(read.id.transaction) { continue }
      for value in read.list {
        append = ops.appends[ops.index_of(value) else continue].id
        if is_sought(append.transaction) {
          _ = found.get_or_insert(append.transaction, Sighting { read: read.id, append })
        }
      }
    }
  }

  found
}

pub fn Sightings.of(self, transaction: Size) -> Sighting? { @by_writer.get(transaction) }

// The sightings along the chains of some transactions, each from its end to its start.
pub fn Sightings.chains_to(self, transactions: [Size]) -> Map<Size, Sighting> {
  var chains = Map<Size, Sighting>()
  for transaction in transactions {
    var at = transaction
    for _ in 0..max_chain {
      sighting = @of(at) else break
      chains[at] = sighting
      at = sighting.read.transaction
    }
  }

  chains
}
