// Finds the reads that lack something from their client's earlier turns.

import ./anomaly { Evidence }
import ./by_key { KeyOps }
import ./history { History, OpId }
import ./marks { Marks, Turn }
import ./order { Order, View }

// Something that a client did with a key. A writer is known by its rank in the key's order.
type Deed = read(View) | wrote(Size)
type Visit { turn: Turn, deed: Deed }

// What a client's acknowledged turns so far did with a key. Every view is a prefix of the key's
// order, so one that has these two has all the rest.
type Past { last_rank: Size? = none, furthest: View? = none }

// Adds evidence to `found` once for each such read of one key, and returns those reads. `order` has
// left out the ones that are flawed or disagree.
pub fn find<K: Key + Copy + Owned>(
  history: History<K>,
  ops: KeyOps,
  order: Order,
  marks: Marks,
  edit found: List<Evidence>,
) -> Set<OpId> {
  var at_fault = Set<OpId>()
  visits = visits_to(order, marks)
  for by_client in visits.chunks_by(visit => visit.turn.client) {
    var past = Past {}
    for in_turn in by_client.chunks_by(visit => visit.turn.number) {
      for visit in in_turn {
        :read(view) = visit.deed else continue
        found.push(find_fault(history, ops, order, past, view) else continue)
        at_fault.add(view.read)
      }

      for visit in in_turn {
        if marks.is_acknowledged(visit.turn.transaction) { past.add(visit.deed) }
      }
    }
  }

  at_fault
}

// They're sorted by client, and then by turn.
fn visits_to(order: Order, marks: Marks) -> List<Visit> {
  var visits = List<Visit>()
  for view in order.views {
    turn = marks.turn_of(view.read.transaction) else continue
    visits.push(Visit { turn, deed: :read(view) })
  }

  for rank, append in order.writers {
    turn = marks.turn_of(append.transaction) else continue
    visits.push(Visit { turn, deed: :wrote(rank) })
  }

  visits.sort_by(visit => (visit.turn.client, visit.turn.number))
  visits
}

fn Past.add(edit self, deed: Deed) {
  match deed {
    :read(view) => if view.seen > (@furthest?.seen else 0) { @furthest = view }
    :wrote(rank) => @last_rank = max(rank, @last_rank else 0)
  }
}

fn find_fault<K: Key + Copy + Owned>(
  history: History<K>,
  ops: KeyOps,
  order: Order,
  past: Past,
  view: View,
) -> Evidence? {
  if past.last_rank is some(rank) and rank >= view.seen {
    return :missed_commit(view.read, order.writers[rank])
  }

  earlier = try past.furthest
  if earlier.seen <= view.seen { return none }

  // The rest of what the earlier turn saw may be this one's own appends, so the values decide. The
  // earlier list has none twice, so this takes time linear in the later one.
  values = Set.of(list_of(history, view.read))
  lacking = try list_of(history, earlier.read).first_where(value => not values.has(value))
  :went_back(view.read, ops.id_of(lacking), earlier.read)
}

fn list_of<K: Key + Copy + Owned>(history: History<K>, read: OpId) -> [Int] {
  some(:read(_, list)) = history.op(read) else panic("a view is of a read")
  list
}
