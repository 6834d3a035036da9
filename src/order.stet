// Recovers the order in which a key's appends were committed, from the lists that were read.

import ./anomaly { Evidence }
import ./by_key { KeyOps, Read }
import ./commits { Commits }
import ./flaws { find_flaw }
import ./history { OpId }

// A read that has the first `seen` writers of its key, and none of the rest.
pub data View { read: OpId, seen: Size }

pub data Order {
  // The first append of each writer that's known to have committed. Those that were read come
  // first, in the order that they committed. The rest committed after them, in no known order.
  writers: List<OpId>,
  // The read that saw the most, and so shows that order. It's none if there are no views.
  longest: View? = none,
  views: List<View> = [],
}

// How many of the writers are in a known order.
pub fn Order.known(self) -> Size { @longest?.seen else 0 }

// The transaction at a position in `writers`.
pub fn Order.writer(self, rank: Size) -> Size { @writers[rank].transaction }

// The order that the other reads show by themselves.
pub fn Order.without(self, reads: Set<OpId>) -> Order {
  views = @views.filter(view => not reads.has(view.read))
  Order { writers: @writers, longest: views.max_by(view => view.seen), views }
}

// A read that fits no order is left out of the result, and the evidence against it goes in `found`.
pub fn recover(ops: KeyOps, commits: Commits, edit found: List<Evidence>) -> Order {
  reads = flawless_reads(ops, commits, edit found)
  var writers = Writers {}, order = Order { writers: [] }
  if reads.max_by(read => read.view().size) is some(longest) {
    // How many writers there are among the first n values, for each n.
    var counts: List<Size> = [0]
    for value in longest.view() {
      writers.add(ops.id_of(value), commits)
      counts.push(writers.first_appends.size)
    }

    order.longest = View { read: longest.id, seen: writers.first_appends.size }
    for read in reads {
      if find_disagreement(ops, read, longest) is some(evidence) {
        found.push(evidence)
      } else {
        order.views.push(View { read: read.id, seen: counts[read.view().size] })
      }
    }
  }

  for append in ops.appends { writers.add(append.id, commits) }
  order.writers = writers.first_appends.values()
  order
}

type Writers { first_appends: Map<Size, OpId> = Map() }

fn Writers.add(edit self, append: OpId, commits: Commits) {
  if commits.has(append.transaction) {
    _ = @first_appends.get_or_insert(append.transaction, append)
  }
}

fn flawless_reads(ops: KeyOps, commits: Commits, edit found: List<Evidence>) -> List<Read> {
  var reads = List<Read>()
  for read in ops.reads {
    if not commits.has(read.id.transaction) { continue }
    if find_flaw(ops, read, commits) is some(flaw) {
      found.push(:bad_read(read.id, flaw))
    } else {
      reads.push(read)
    }
  }

  reads
}

// Lists only grow, so each read has to be a prefix of the longest.
fn find_disagreement(ops: KeyOps, read: Read, longest: Read) -> Evidence? {
  for at, value in read.view() {
    other = longest.list[at]
    if value != other {
      return :disagreement(read.id, ops.id_of(value), longest.id, ops.id_of(other))
    }
  }

  none
}
