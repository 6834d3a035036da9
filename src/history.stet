// What a store's clients saw: their transactions, and how each one ended.

// One operation, with the list that came back if it was a read.
pub type Op<K> = append(K, Int) | read(K, List<Int>)

// Report `aborted` only if the transaction certainly took no effect. If there's any doubt, as after
// a lost connection or a crash, report `timed_out`.
pub type Outcome = committed | aborted | timed_out

// When a client began a transaction, and when it learned the outcome. The unit is the user's
// choice, but all clients have to read the same clock.
pub data Span { started: Int, finished: Int } where started <= finished

// Only strict serializability looks at the span.
pub data Transaction<K> { ops: List<Op<K>>, outcome: Outcome, span: Span? = none }

// A transaction's position in the history, and an operation's position in that transaction.
pub data OpId { transaction: Size, step: Size }

// Whether this comes before another operation in the same transaction.
pub fn OpId.is_earlier_step(self, other: OpId) -> Bool {
  @transaction == other.transaction and @step < other.step
}

// Every transaction that was sent to a store whose lists began empty, in any order.
pub type History<K: Key + Copy + Owned> {
  pub readonly transactions: List<Transaction<K>> = [],
  appends: Map<(K, Int), OpId> = Map(),
}

// A transaction appends a value that its key has already been given.
pub data ReusedValue { value: Int, step: Size }

ReusedValue is Shown {
  fn text(self) -> Text {
    "step {@step} appends {@value} to a key again, but a value can be used only once, even in a retry"
  }
}

pub fn History.new() -> History<K> { History {} }

// Records a transaction, and returns the number that witnesses know it by. A reused value is
// refused, since a read of it wouldn't say which append it saw. The history is then unchanged.
pub fn History.add(edit self, take transaction: Transaction<K>) -> ignorable Size
    fails ReusedValue {
  number = @transactions.size
  var added = Map<(K, Int), OpId>()
  for step, op in transaction.ops {
    :append(key, value) = op else continue
    if @appends.has((key, value)) or added.has((key, value)) { fail ReusedValue { value, step } }
    added[(key, value)] = OpId { transaction: number, step }
  }

  for pair, id in added { @appends[pair] = id }
  @transactions.push(transaction)
  number
}

// Returns how a transaction ended, or none if the history has no such transaction.
pub fn History.outcome(self, transaction: Size) -> Outcome? {
  (try @transactions.get(transaction)).outcome
}

// Returns the operation at a position, or none if the history has no such position.
pub fn History.op(self, id: OpId) -> read Op<K>? {
  (try @transactions.get(id.transaction)).ops.get(id.step)
}

// Returns the operation that appended a value to a key, if there is one.
pub fn History.append_of(self, key: K, value: Int) -> OpId? { @appends.get((key, value)) }
