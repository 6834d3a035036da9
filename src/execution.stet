// What each level means: which executions of a history's transactions it allows. This is only for
// proofs, and is never compiled.

import ./anomaly { Level }
import ./history { History, OpId }

// One way that a store at some level could have run the transactions.
pub data Execution {
  level: Level,
  // The transactions that committed, in the order that they did.
  order: List<Size>,
  // Under snapshot isolation, how many of those each transaction's snapshot has.
  snapshots: Map<Size, Size>,
  // Under read committed, how many of them each read sees.
  views: Map<OpId, Size>,
  // Under read committed, the transactions that the final reads have whole.
  before_finals: Set<Size>,
}

// Whether the execution keeps its level's rules, and gives the outcomes and the lists in the
// history.
pub spec fn Execution.explains<K: Key + Copy + Owned>(self, history: History<K>) -> Bool {
  @has_outcomes(history)
    and (every read: OpId { @gives_list(history, read) })
    and (every a: OpId, b: OpId { @keeps_writers_apart(history, a, b) })
    and (every a: Size, b: Size { @keeps_real_time(history, a, b) })
    and (every a: Size, b: Size { @keeps_marks(history, a, b) })
    and (every a: OpId, b: OpId { @keeps_values(history, a, b) })
    and (every read: OpId, append: OpId { @lists_before_finals(history, read, append) })
    and every read: OpId, append: OpId { @keeps_commits_whole(history, read, append) }
}

// No transaction commits twice. One that timed out may commit or not, unless it's settled. Settling
// doesn't acknowledge it, so it may still commit at any later time.
pub spec fn Execution.has_outcomes<K: Key + Copy + Owned>(self, history: History<K>) -> Bool {
  (every at, transaction in @order {
    @position(transaction) == at
      and history.outcome(transaction) is some(:committed | :timed_out)
      and history.settlement(transaction) is not some(:aborted)
      and @snapshot(transaction) <= at
  })
    and every transaction: Size {
      if history.outcome(transaction) == :committed
          or history.settlement(transaction) is some(:committed) {
        @commits(transaction)
      }
    }
}

// If its transaction commits, a read returns what some earlier commits appended, and then what its
// own transaction has.
pub spec fn Execution.gives_list<K: Key + Copy + Owned>(
  self,
  history: History<K>,
  read: OpId,
) -> Bool {
  if @commits(read.transaction) and history.op(read) is some(:read(key, list)) {
    appends = @first_appends(history, @view(read), key)
      + appends_by(history, read.transaction, read.step, key)
    @view(read) <= @position(read.transaction)
      and list.size == appends.size
      and every at, append in appends {
        history.op(append) is some(:append(_, value)) and list[at] == value
      }
  } else {
    true
  }
}

// If two transactions append to one key and commit, the later one's snapshot has the earlier.
pub spec fn Execution.keeps_writers_apart<K: Key + Copy + Owned>(
  self,
  history: History<K>,
  a: OpId,
  b: OpId,
) -> Bool {
  if history.op(a) is some(:append(key, _))
      and appends_to(history, b, key)
      and @position(a.transaction) < @position(b.transaction)
      and @commits(b.transaction) {
    @position(a.transaction) < @snapshot(b.transaction)
  } else {
    true
  }
}

// Under strict serializability, a commit that was acknowledged precedes all that began afterward.
pub spec fn Execution.keeps_real_time<K: Key + Copy + Owned>(
  self,
  history: History<K>,
  a: Size,
  b: Size,
) -> Bool {
  if @level is :strict_serializable
      and history.outcome(a) == :committed
      and history.transactions.get(a)?.span is some(first)
      and history.transactions.get(b)?.span is some(second)
      and first.finished < second.started {
    @position(a) < @position(b)
  } else {
    true
  }
}

// A client's transaction follows that client's acknowledged lower turns, and a final one follows
// every acknowledged one that isn't final.
pub spec fn must_follow<K: Key + Copy + Owned>(
  history: History<K>,
  later: Size,
  earlier: Size,
) -> Bool {
  history.outcome(earlier) == :committed and match history.mark(later) {
    some(:turn(client, turn)) => history.mark(earlier) is some(:turn(its_client, lower))
      and its_client == client
      and lower < turn
    some(:final) => history.mark(earlier) is not some(:final)
    none => false
  }
}

// If b follows a and commits, it commits after a. From snapshot isolation up, its snapshot has a.
pub spec fn Execution.keeps_marks<K: Key + Copy + Owned>(
  self,
  history: History<K>,
  a: Size,
  b: Size,
) -> Bool {
  if must_follow(history, b, a) and @commits(b) { @position(a) < @snapshot(b) } else { true }
}

// At read committed, if a read's transaction follows another and commits, the read has every value
// that the other appended to its key or read there. At the other levels, its snapshot sees to that.
pub spec fn Execution.keeps_values<K: Key + Copy + Owned>(
  self,
  history: History<K>,
  earlier: OpId,
  read: OpId,
) -> Bool {
  if @level is :read_committed
      and must_follow(history, read.transaction, earlier.transaction)
      and @commits(read.transaction)
      and history.op(read) is some(:read(key, list))
      and history.op(earlier) is some(op) {
    match op {
      :append(its_key, value) => its_key != key or list.has(value)
      :read(its_key, values) => its_key != key or every value in values { list.has(value) }
    }
  } else {
    true
  }
}

// A transaction committed before the final reads if one of its appends was read by an acknowledged
// transaction that isn't final, or by another that committed before the final reads.
pub spec fn Execution.lists_before_finals<K: Key + Copy + Owned>(
  self,
  history: History<K>,
  read: OpId,
  append: OpId,
) -> Bool {
  if @level is :read_committed
      and (@before_finals.has(read.transaction)
        or (history.outcome(read.transaction) == :committed
          and history.mark(read.transaction) is not some(:final)))
      and history.op(read) is some(:read(key, list))
      and history.op(append) is some(:append(its_key, value))
      and its_key == key
      and list.has(value) {
    @before_finals.has(append.transaction)
  } else {
    true
  }
}

// At read committed, a final read that commits has every append that those transactions made to its
// key. At the other levels, its snapshot sees to that.
pub spec fn Execution.keeps_commits_whole<K: Key + Copy + Owned>(
  self,
  history: History<K>,
  read: OpId,
  append: OpId,
) -> Bool {
  if @level is :read_committed
      and history.mark(read.transaction) is some(:final)
      and @commits(read.transaction)
      and @before_finals.has(append.transaction)
      and history.op(read) is some(:read(key, list))
      and history.op(append) is some(:append(its_key, value)) {
    its_key != key or list.has(value)
  } else {
    true
  }
}

// Where a transaction is in the order. One that doesn't commit comes after all that do.
pub spec fn Execution.position(self, transaction: Size) -> Size {
  @order.find(transaction) else @order.size
}

pub spec fn Execution.commits(self, transaction: Size) -> Bool {
  @position(transaction) < @order.size
}

// How many commits there were when a transaction began. Only snapshot isolation sets it apart from
// the transaction's own commit.
pub spec fn Execution.snapshot(self, transaction: Size) -> Size {
  if @level is :snapshot_isolation {
    @snapshots.get(transaction) else 0
  } else {
    @position(transaction)
  }
}

// How many commits a read sees. When serializable, that's all before its transaction's own.
pub spec fn Execution.view(self, read: OpId) -> Size {
  if @level is :read_committed { @views.get(read) else 0 } else { @snapshot(read.transaction) }
}

// The appends to a key in the first `count` commits, in order.
pub spec fn Execution.first_appends<K: Key + Copy + Owned>(
  self,
  history: History<K>,
  count: Size,
  key: K,
) -> [OpId] {
  if count == 0 or count > @order.size { return [] }
  last = @order[count - 1]
  steps = history.transactions.get(last)?.ops.size else 0
  @first_appends(history, count - 1, key) + appends_by(history, last, steps, key)
}

// The appends to a key in a transaction's first steps, in order.
pub spec fn appends_by<K: Key + Copy + Owned>(
  history: History<K>,
  transaction: Size,
  steps: Size,
  key: K,
) -> [OpId] {
  if steps == 0 { return [] }
  last = OpId { transaction, step: steps - 1 }
  earlier = appends_by(history, transaction, steps - 1, key)
  if appends_to(history, last, key) { earlier + [last] } else { earlier }
}

pub spec fn appends_to<K: Key + Copy + Owned>(history: History<K>, id: OpId, key: K) -> Bool {
  history.op(id) is some(:append(its_key, _)) and its_key == key
}
