// Builds the graph of what has to precede what at a level. A cycle in it is an anomaly.
//
// It only has the edges between neighbors in each key's order, since the rest follow from those. So
// its size is linear in the history's.

import graph { Graph }
import ./anomaly { Level }
import ./marks { Marks }
import ./order { Order }
import ./timeline { Times }

// The first nodes are the transactions' commits. Under snapshot isolation, the next ones are their
// snapshots, which at the other levels are the same nodes as the commits. The rest are relays,
// which join many nodes to many others without an edge for each pair.
pub type Precedence { pub readonly graph: Graph, transaction_count: Size, first_relay: Size }

// The transaction that a node belongs to, or none for a relay.
pub fn Precedence.transaction_at(self, node: Size) -> Size? {
  if node < @first_relay { node % @transaction_count } else { none }
}

type Builder { level: Level, first_snapshot: Size, node_count: Size, edges: List<(Int, Int)> = [] }

pub fn Precedence.new(
  times: [Times],
  orders: [Order],
  level: Level,
  marks: read Marks? = none,
) -> Precedence {
  transaction_count = times.size
  first_snapshot = if level is :snapshot_isolation { transaction_count } else { 0 }
  first_relay = first_snapshot + transaction_count
  var builder = Builder { level, first_snapshot, node_count: first_relay }
  for transaction in 0..first_snapshot {
    builder.edges.push((builder.snapshot(transaction), transaction))
  }

  for order in orders {
    builder.add_flows(order)
    if level.is_at_least(:snapshot_isolation) { builder.add_misses(order) }
  }

  if marks is some(given) {
    builder.add_turns(given)
    builder.add_finals(given, transaction_count)
  }

  if level is :strict_serializable { builder.add_real_time(times) }
  built = Graph.from_edges(builder.node_count, builder.edges)
    else panic("a history has over 2^30 dependencies")
  Precedence { graph: built, transaction_count, first_relay }
}

fn Builder.snapshot(self, transaction: Size) -> Size { @first_snapshot + transaction }

fn Builder.new_relay(edit self) -> Size {
  @node_count += 1
  @node_count - 1
}

// The source committed before the target took its snapshot.
fn Builder.add_before(edit self, source: Size, target: Size) {
  if source != target { @edges.push((source, @snapshot(target))) }
}

// A writer precedes the next writer, and whoever read its appends.
fn Builder.add_flows(edit self, order: Order) {
  known = order.known()
  if known == 0 { return }
  for rank in 1..order.writers.size {
    @add_before(order.writer(min(rank, known) - 1), order.writer(rank))
  }

  for view in order.views {
    if view.seen > 0 {
      @add_before(order.writer(view.seen - 1), view.read.transaction)
    }
  }
}

// A reader took its snapshot before the writers that it missed committed. If it's a writer too, it
// can't overlap them, so it committed before they began.
fn Builder.add_misses(edit self, order: Order) {
  known = order.known()
  writers = Set.of(order.writers.map(append => append.transaction))
  unread = order.writers[known..].map(append => append.transaction)
  relay = @new_relay()
  for writer in unread { @edges.push((relay, writer)) }

  // A writer can't use the relay, which would lead back to itself. The first that needs it gets an
  // edge to each of the others, and then serves as the relay for the rest.
  var first_overwriter: Size? = none
  for view in order.views {
    reader = view.read.transaction
    if not writers.has(reader) {
      @edges.push(
        (@snapshot(reader), if view.seen < known { order.writer(view.seen) } else { relay })
      )
    } else if view.seen < known {
      @add_before(reader, order.writer(view.seen))
    } else if first_overwriter is some(first) {
      @add_before(reader, first)
    } else {
      first_overwriter = reader
      for writer in unread { @add_before(reader, writer) }
    }
  }
}

// A turn follows its client's last acknowledged one, and so all those before that.
fn Builder.add_turns(edit self, marks: Marks) {
  turns = marks.turns()
  for by_client in turns.chunks_by(turn => turn.client) {
    var last: Size? = none
    for turn in by_client {
      if last is some(earlier) { @add_before(earlier, turn.transaction) }
      if marks.is_acknowledged(turn.transaction) { last = turn.transaction }
    }
  }
}

// One relay joins the final transactions to all that they follow.
fn Builder.add_finals(edit self, marks: Marks, transaction_count: Size) {
  relay = @new_relay()
  for transaction in 0..transaction_count {
    if marks.is_followed_by_finals(transaction) { @edges.push((transaction, relay)) }
    if marks.is_final(transaction) { @edges.push((relay, @snapshot(transaction))) }
  }
}

// A transaction precedes all that began after it finished. A chain of relays stands for the passing
// of time, with one for each finish.
fn Builder.add_real_time(edit self, times: [Times]) {
  // However many finishes lie between two transactions, the chain leads from one to the other.
  spec first_relay = old @node_count
  claim is_chain(@edges, first_relay, @node_count)
  claim every a, earlier in times {
    every b, later in times {
      if earlier.precedes(later) {
        any on in first_relay..@node_count {
          @edges.has((a, on)) and any off in on..@node_count { @edges.has((off, b)) }
        }
      }
    }
  }

  // The dependencies that were already there are kept.
  claim (old @edges).is_prefix_of(@edges)

  var finishes = List<(Int, Size)>()
  for transaction, each in times {
    invariant every done in 0..transaction {
      if times[done].finished is some(finished) { finishes.has((finished, done)) }
    }

    if each.finished is some(finished) { finishes.push((finished, transaction)) }
  }

  finishes.sort_by_int(finish => finish.0)
  first = @node_count
  for at, (_, transaction) in finishes {
    invariant @node_count == first + at and is_chain(@edges, first, @node_count)

    relay = @new_relay()
    @edges.push((transaction, relay))
    if relay > first { @edges.push((relay - 1, relay)) }
  }

  for transaction, each in times {
    invariant every at in 0..finishes.size { @edges.has((finishes[at].1, first + at)) }
    invariant every done in 0..transaction {
      every at in 0..finishes.size {
        if times[done].started is some(started) and finishes[at].0 < started {
          any off in first + at..@node_count { @edges.has((off, done)) }
        }
      }
    }

    started = each.started else continue
    earlier = finishes.partition_point(finish => finish.0 < started)
    if earlier > 0 { @edges.push((first + earlier - 1, transaction)) }

    // This is the relay that the invariant asks for, since the finishes are sorted.
    prove earlier == 0 or @edges.has((first + earlier - 1, transaction))
  }
}

// Whether each node in a range has an edge to the next.
spec fn is_chain(edges: [(Int, Int)], start: Int, end: Int) -> Bool {
  every node in start + 1..end { edges.has((node - 1, node)) }
}
