// What a store's clients saw: their transactions, and how each one ended.

import ./list_index { ListIndex, is_first }

// Any number of witnesses may cite one list, so a list that's longer than this is indexed. That
// doubles its memory, and a shorter one can be scanned in about a microsecond.
const max_scanned = 4096

// One operation, with the list that came back if it was a read.
pub type Op<K> = append(K, Int) | read(K, List<Int>)

// Report `aborted` only if the transaction certainly took no effect. If there's any doubt, as after
// a lost connection or a crash, report `timed_out`.
pub type Outcome = committed | aborted | timed_out

// How a transaction that timed out was later found to have ended. It's taken on trust.
pub type Settlement = committed | aborted

// When a client began a transaction, and when it learned the outcome. The unit is the user's
// choice, but all clients have to read the same clock.
pub data Span { started: Int, finished: Int } where started <= finished

// What a transaction is known to have begun after. It's taken on trust, and needs no clock.
pub type Mark =
  // The client began it after its lower turns had ended or timed out. Turns may have gaps.
  | turn(client: Int, turn: Int)
  // It began after the store had recovered, and every transaction that isn't final had ended or
  // timed out. It only reads.
  | final

// Only strict serializability looks at the span. Every level looks at the mark.
pub data Transaction<K> {
  ops: List<Op<K>>,
  outcome: Outcome,
  span: Span? = none,
  mark: Mark? = none,
}

// A transaction's position in the history, and an operation's position in that transaction.
pub data OpId { transaction: Size, step: Size }

// Whether this comes before another operation in the same transaction.
pub fn OpId.is_earlier_step(self, other: OpId) -> Bool {
  @transaction == other.transaction and @step < other.step
}

// Every transaction that was sent to a store whose lists began empty, in any order.
pub type History<K: Key + Copy + Owned> {
  pub readonly transactions: List<Transaction<K>> = [],
  settlements: List<Settlement?> = [],
  appends: Map<(K, Int), OpId> = Map(),
  long_reads: Map<OpId, ListIndex> = Map(),
  turns: Map<(Int, Int), Size> = Map(),
}
  // Every append is in the index, so no two have the same key and value.
  claim every number, transaction in @transactions {
    every step, op in transaction.ops {
      if op is :append(key, value) {
        @appends.get((key, value)) is some(id) and id.transaction == number and id.step == step
      }
    }
  }

  // The index has nothing else, so it can't refuse a fresh value or hide a garbage read.
  claim every pair, id in @appends {
    id.transaction < @transactions.size
      and appends_at(@transactions[id.transaction].ops, id.step, pair.0, pair.1)
  }

  // A long read's index is of that read's own list, so it gives the answers that a scan would.
  claim every id, index in @long_reads {
    id.transaction < @transactions.size
      and is_index_of(index, @transactions[id.transaction].ops, id.step)
  }

  // Every turn is in the index, so no two transactions have the same client and turn.
  claim every number, transaction in @transactions {
    if transaction.mark is some(:turn(client, turn)) { @turns.get((client, turn)) == number }
  }

  // That index has nothing else either, so it can't refuse a fresh turn.
  claim every pair, number in @turns {
    number < @transactions.size and @transactions[number].mark == Mark.turn(pair.0, pair.1)
  }

  // No final transaction appends.
  claim every transaction in @transactions { not is_final_writer(transaction) }

  // Each transaction has a place for its settlement, and only one that timed out is settled.
  claim @settlements.size == @transactions.size
  claim every number, settlement in @settlements {
    settlement is none or @transactions[number].outcome is :timed_out
  }

spec fn is_final_writer<K>(transaction: Transaction<K>) -> Bool {
  transaction.mark is some(:final) and any op in transaction.ops { op is :append(_, _) }
}

// Whether a transaction is final and appends, or has a recorded transaction's client and turn.
spec fn is_mismarked<K>(recorded: [Transaction<K>], transaction: Transaction<K>) -> Bool {
  is_final_writer(transaction)
    or (transaction.mark is some(:turn(_, _))
      and any other in recorded { other.mark == transaction.mark })
}

spec fn is_index_of<K>(index: ListIndex, ops: [Op<K>], step: Size) -> Bool {
  ops.get(step) is some(:read(_, list)) and index.fits(list)
}

spec fn appends_at<K: Key>(ops: [Op<K>], step: Size, key: K, value: Int) -> Bool {
  ops.get(step) is some(:append(its_key, its_value)) and its_key == key and its_value == value
}

// Whether a step appends a value that its key got earlier in `ops`, or from a recorded transaction.
spec fn is_reuse<K: Key>(recorded: [Transaction<K>], ops: [Op<K>], step: Size) -> Bool {
  ops.get(step) is some(:append(key, value))
    and ((any earlier in 0..step { appends_at(ops, earlier, key, value) })
      or any other in recorded {
        any at in 0..other.ops.size { appends_at(other.ops, at, key, value) }
      })
}

// A transaction appends a value that its key has already been given.
pub data ReusedValue { value: Int, step: Size }

ReusedValue is Shown {
  fn text(self) -> Text {
    "step {@step} appends {@value} to a key again, but a value can be used only once, even in a retry"
  }
}

// A transaction has the client and turn of one that's already recorded, whose number is `holder`.
pub data ReusedTurn { client: Int, turn: Int, holder: Size }

ReusedTurn is Shown {
  fn text(self) -> Text {
    "client {@client}'s turn {@turn} is already T{@holder}, but a turn can be used only once"
  }
}

// A transaction is marked as final, and appends.
pub data FinalAppend { step: Size }

FinalAppend is Shown {
  fn text(self) -> Text {
    "step {@step} appends, but a final transaction can only read"
  }
}

// The history has no transaction with the number that was to be settled.
pub data NoSuchTransaction { transaction: Int }

NoSuchTransaction is Shown {
  fn text(self) -> Text { "the history has no T{@transaction} to settle" }
}

// A transaction that was to be settled was recorded as committed or as aborted.
pub data NotTimedOut { transaction: Size, outcome: Outcome }

NotTimedOut is Shown {
  fn text(self) -> Text {
    "T{@transaction} {@outcome.name}, but only a transaction that timed out can be settled"
  }
}

// A transaction that was to be settled already has been, as `settlement`.
pub data AlreadySettled { transaction: Size, settlement: Settlement }

AlreadySettled is Shown {
  fn text(self) -> Text {
    "T{@transaction} is already settled as {@settlement.name}, and can be settled only once"
  }
}

pub fn History.new() -> History<K> { History {} }

// Records a transaction, and returns the number that witnesses know it by. A reused value is
// refused, since a read of it wouldn't say which append it saw. So are a reused turn and a final
// transaction that appends. The history is then unchanged.
pub fn History.add(edit self, take transaction: Transaction<K>) -> ignorable Size
    fails ReusedValue | ReusedTurn | FinalAppend {
  spec ops = old transaction.ops
  claim fails
    == (is_mismarked(old @transactions, old transaction)
      or any step in 0..ops.size { is_reuse(old @transactions, ops, step) })
  claim if succeeds {
    result == old @transactions.size
      and identical(@transactions, old @transactions + [old transaction])
  } else {
    identical(self, old self)
  }

  // No settlement changes, so the new transaction has none.
  claim every other: Size { @settlement(other) == (old self).settlement(other) }

  @check_mark(transaction)
  number = @transactions.size
  var added = Map<(K, Int), OpId>()
  for step, op in transaction.ops {
    invariant every pair, _ in added { not @appends.has(pair) }
    invariant every pair, id in added {
      id.transaction == number and id.step < step and appends_at(ops, id.step, pair.0, pair.1)
    }

    invariant every done in 0..step { not is_reuse(@transactions, ops, done) }
    invariant every done in 0..step {
      if transaction.ops[done] is :append(key, value) {
        added.get((key, value)) is some(id) and id.transaction == number and id.step == done
      }
    }

    :append(key, value) = op else continue
    if @appends.has((key, value)) or added.has((key, value)) { fail ReusedValue { value, step } }
    added[(key, value)] = OpId { transaction: number, step }
  }

  for pair, id in added {
    invariant every earlier, its in old @appends { @appends.get(earlier) == its }
    invariant every fresh, its in added { _rest.has(fresh) or @appends.get(fresh) == its }
    invariant every each, its in @appends {
      (old @appends).get(each) == its or added.get(each) == its
    }

    @appends[pair] = id
  }

  for step, op in transaction.ops {
    if op is :read(_, list) and list.size > max_scanned {
      @long_reads[OpId { transaction: number, step }] = ListIndex.new(list)
    }
  }

  if transaction.mark is some(:turn(client, turn)) { @turns[(client, turn)] = number }
  @transactions.push(transaction)
  @settlements.push(none)
  number
}

fn History.check_mark(self, transaction: Transaction<K>) fails ReusedTurn | FinalAppend {
  claim fails == is_mismarked(@transactions, transaction)

  mark = transaction.mark else return
  match mark {
    :turn(client, turn) => if @turns.get((client, turn)) is some(holder) {
      fail ReusedTurn { client, turn, holder }
    }
    :final => if transaction.ops.find_where(op => op is :append(_, _)) is some(step) {
      fail FinalAppend { step }
    }
  }
}

// Says how a transaction that timed out really ended, in constant time. All that was recorded with
// it stays as it was. Any other transaction is refused, and so is one that's already settled. The
// history is then unchanged.
pub fn History.settle(edit self, transaction: Int, settlement: Settlement)
    fails NoSuchTransaction | NotTimedOut | AlreadySettled {
  claim succeeds
    == (0 <= transaction < old @transactions.size
      and (old self).outcome(transaction) == :timed_out
      and (old self).settlement(transaction) is none)
  claim if fails { identical(self, old self) }
  claim identical(@transactions, old @transactions)
  claim every other: Size {
    @settlement(other)
      == if succeeds and other == transaction {
        some(settlement)
      } else {
        (old self).settlement(other)
      }
  }

  outcome = @transactions.get(transaction)?.outcome else fail NoSuchTransaction { transaction }
  if outcome is not :timed_out { fail NotTimedOut { transaction, outcome } }
  if @settlements[transaction] is some(earlier) {
    fail AlreadySettled { transaction, settlement: earlier }
  }

  @settlements[transaction] = settlement
}

// Returns how a transaction was settled, or none if it wasn't or the history has no such
// transaction.
pub fn History.settlement(self, transaction: Size) -> Settlement? {
  try @settlements.get(transaction)
}

// Returns the outcome that a transaction was recorded with, whether or not it has been settled, or
// none if the history has no such transaction.
pub fn History.outcome(self, transaction: Size) -> Outcome? {
  claim if transaction < @transactions.size {
    result == @transactions[transaction].outcome
  } else {
    result is none
  }

  (try @transactions.get(transaction)).outcome
}

// Returns how a transaction ended as far as the tester knows: its settlement, or else its outcome.
// Only the outcome says whether it was acknowledged.
internal fn History.fate(self, transaction: Size) -> Outcome? {
  match @settlement(transaction) {
    some(:committed) => :committed
    some(:aborted) => :aborted
    none => @outcome(transaction)
  }
}

// Returns a transaction's mark, or none if it has none or the history has no such transaction.
pub fn History.mark(self, transaction: Size) -> Mark? {
  claim if transaction < @transactions.size {
    result == @transactions[transaction].mark
  } else {
    result is none
  }

  (try @transactions.get(transaction)).mark
}

// Returns the operation at a position, or none if the history has no such position.
pub fn History.op(self, id: OpId) -> read Op<K>? {
  claim if id.transaction < @transactions.size
      and id.step < @transactions[id.transaction].ops.size {
    result is some(op) and identical(op, @transactions[id.transaction].ops[id.step])
  } else {
    result is none
  }

  (try @transactions.get(id.transaction)).ops.get(id.step)
}

// Returns the first position of a value in a read's list that's at `start` or after it, without a
// pass over a long list. It's none if there's no such position, or no such read.
internal fn History.find_in(self, read: OpId, value: Int, start: Size = 0) -> Size? {
  claim if @op(read) is some(:read(_, list)) {
    is_first(list, value, start, result)
  } else {
    result is none
  }

  :read(_, list) = try @op(read) else return none
  if @long_reads.get(read) is some(index) { return index.find(list, value, start) }
  if start > list.size { return none }
  start + try list[start..].find(value)
}

// Returns the operation that appended a value to a key, if there is one.
pub fn History.append_of(self, key: K, value: Int) -> OpId? { @appends.get((key, value)) }
