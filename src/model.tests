// A slow, plain statement of the levels. It tries every commit order of a small history, and calls
// nothing of the checker's.
import graph
import random
import ./anomaly { Level }
import ./drawn/short { short_history }
import ./drawn/variations { settled_at_random }
import ./execution { Execution }
import ./history { History, Mark, Op, OpId, Transaction }
import ./notation { history_of }

pub type Lists = Map<Text, List<Int>>

// Whether some execution at this level gives every transaction that commits the lists that it read.
pub fn can_explain(history: History<Text>, level: Level) -> Bool {
  find_execution(history, level) is not none
}

fn find_execution(history: History<Text>, level: Level) -> Execution? {
  // The proofs would say too little if their idea of a level were stricter than this one.
  tested claim if result is some(execution) { execution.explains(history) }

  before_finals = before_finals_in(history.transactions)
  start = Execution { level, order: [], snapshots: Map(), views: Map(), before_finals }
  finish(history, start, [Lists()])
}

// Those that were acknowledged and aren't final, and all that a chain of reads leads to from them.
pub fn before_finals_in(all: [Transaction<Text>]) -> Set<Size> {
  numbers = List<Size>.filled_by(all.size, at => at)
  starts = numbers.filter(at => all[at].outcome is :committed and all[at].mark != Mark.final)
  graph.reachable(starts, reader => numbers.filter(writer => reads_from(all[reader], all[writer])))
}

// Whether a transaction read any one of another's appends.
fn reads_from(reader: Transaction<Text>, writer: Transaction<Text>) -> Bool {
  reader.ops.any(op => {
    op is :read(key, list) and appended(writer.ops, key).any(value => list.has(value))
  })
}

pub fn appended(ops: [Op<Text>], key: Text) -> List<Int> {
  ops.filter_map(op => if op is :append(its_key, value) and its_key == key { value } else { none })
}

// `states` has the store's lists at first, and after each commit so far.
fn finish(history: History<Text>, so_far: Execution, states: List<Lists>) -> Execution? {
  all = history.transactions
  waiting = List.filled_by(all.size, at => at).filter(at => not so_far.order.has(at))
  owed = waiting.filter(at => all[at].outcome is :committed)
  if owed.is_empty() and not waiting.any(at => history.settlement(at) is some(:committed)) {
    return so_far
  }

  for at in waiting {
    if history.settlement(at) is some(:aborted) { continue }
    transaction = all[at]
    is_too_soon =
      so_far.level is :strict_serializable and owed.any(other => precedes(all[other], transaction))
    if transaction.outcome is :aborted or is_too_soon { continue }
    if owed.any(other => follows(transaction, all[other])) { continue }
    next = with_commit(so_far, at, all, states) else continue
    state = applied(states[states.size - 1], transaction.ops)
    if finish(history, next, states + [state]) is some(execution) { return execution }
  }

  none
}

// Returns none if the transaction can't be the next to commit.
fn with_commit(
  take execution: Execution,
  number: Size,
  all: [Transaction<Text>],
  states: [Lists],
) -> Execution? {
  (transaction, latest) = (all[number], states[states.size - 1])
  last_followed = execution.order.find_last_where(other => follows(transaction, all[other]))
  oldest = last_followed.map(at => at + 1) else 0
  steps = List.filled_by(transaction.ops.size, step => step)
  match execution.level {
    :read_committed => for step in steps {
      if transaction.ops[step] is :read(key, list) {
        var owed = all.filter(it => follows(transaction, it)).flat_map(it => values_in(it, key))
        if transaction.mark == Mark.final {
          for other in execution.before_finals { owed += appended(all[other].ops, key) }
        }

        if not owed.all(value => list.has(value)) { return none }
      }

      execution.views[OpId { transaction: number, step }] =
        try states.find_where(state => is_right(transaction, step, state))
    }
    :snapshot_isolation => execution.snapshots[number] = oldest
      + try states[oldest..].find_where(snapshot => {
        steps.all(step => is_right(transaction, step, snapshot))
          and transaction.ops.all(op => match op {
            :append(key, _) => list_in(snapshot, key) == list_in(latest, key)
            :read(_, _) => true
          })
      })
    :serializable | :strict_serializable => if not steps.all(
      step => is_right(transaction, step, latest)
    ) {
      return none
    }
  }

  execution.order.push(number)
  execution
}

fn is_right(transaction: Transaction<Text>, step: Size, state: Lists) -> Bool {
  :read(key, list) = transaction.ops[step] else return true
  list == list_in(applied(state, transaction.ops[..step]), key)
}

fn precedes(a: Transaction<Text>, b: Transaction<Text>) -> Bool {
  a.span is some(first) and b.span is some(second) and first.finished < second.started
}

pub fn follows(later: Transaction<Text>, earlier: Transaction<Text>) -> Bool {
  if earlier.outcome is not :committed { return false }
  if later.mark == Mark.final { return earlier.mark != Mark.final }
  later.mark is some(:turn(client, turn))
    and earlier.mark is some(:turn(its_client, its_turn))
    and its_client == client
    and its_turn < turn
}

// The values that a transaction appended to a key, or read there.
fn values_in(transaction: Transaction<Text>, key: Text) -> List<Int> {
  transaction.ops.flat_map(op => match op {
    :append(its_key, value) if its_key == key => List.filled(1, value)
    :read(its_key, list) if its_key == key => list
    else => List<Int>()
  })
}

pub fn list_in(state: Lists, key: Text) -> List<Int> { state.get(key) else [] }

pub fn applied(state: Lists, ops: [Op<Text>]) -> Lists {
  var next = state
  for op in ops {
    if op is :append(key, value) { next.get_or_insert(key, []).push(value) }
  }

  next
}

// The weakest level that the model can't explain a history at.
fn first_broken(text: Str) -> Level? {
  Level.all.first_where(level => not can_explain(history_of(text), level))
}

test first_broken {
  "x+1 1..2; x=1 3..4" => none
  "x+1 1..2; x= 3..4"  => :strict_serializable
  "x= y+1; y= x+1"     => :serializable
  "x= x+1; x= x+2"     => :snapshot_isolation
  "x+1 y+1; x=1 y="    => :snapshot_isolation
  "x+1 aborted; x=1"   => :read_committed
}

test "the model holds a store to its marks" {
  expect first_broken("x+1; final x=") == :read_committed
  expect first_broken("x+1 timed_out; final x=; final x=1") is none
  expect first_broken("x+1 y+2 timed_out; x=1; final y=") == :read_committed
  expect first_broken("x+1 y+2 timed_out; final x=1; final y=") is none
  expect first_broken("x+1 timed_out; x=1 y+2 timed_out; y=2; final x=") == :read_committed
  expect first_broken("x+1 timed_out; x=1 y+2 timed_out; final y=2; final x=") is none
  expect first_broken("1#1 x+1; 1#2 x=") == :read_committed
  expect first_broken("1#1 x+1 timed_out; 1#2 x=; x=1") is none
  expect first_broken("x+1; 1#1 x=1; 1#2 x=") == :read_committed
  expect first_broken("1#1 x+1; 1#2 x+2; x=2,1") == :read_committed
  expect first_broken("1#1 x+1; 1#2 y=; 2#1 y+2; 2#2 x=") == :snapshot_isolation
  expect first_broken("1#1 x+1; 1#2 y=; x= y+2") == :serializable
}

test "the model holds a store to a settlement, which says nothing of when a commit happened" {
  expect first_broken("x+1 settled:aborted; x=1") == :read_committed
  expect first_broken("x=9 settled:aborted") is none
  expect first_broken("x=9 settled:committed") == :read_committed
  expect first_broken("x= y+1 settled:committed; y= x+2 timed_out") is none
  expect first_broken("x= y+1 settled:committed; y= x+2 settled:committed") == :serializable
  expect first_broken("x+1; final x= settled:committed") == :read_committed
  expect first_broken("x+1 settled:committed; final x=") is none
  expect first_broken("1#1 x+1 1..2 settled:committed; 1#2 x= 3..4") is none
}

// This also feeds find_execution's claim, which is only tried on the calls that this file's tests
// make.
test "each level allows all that a stronger one does" (seed: u64) {
  var rng = random.new(seed)
  for round in 0..20 {
    history = short_history(edit rng, round % 2 == 0, has_marks: round >= 10)
    allowed = Level.all.map(level => can_explain(history, level))
    expect allowed.reversed().is_sorted()
  }
}

test "settling explains nothing that couldn't be explained before" (seed: u64) {
  var rng = random.new(seed)
  for round in 0..10 {
    history = short_history(edit rng, round % 2 == 0, has_marks: round >= 5)
    settled = settled_at_random(edit rng, history)
    expect Level.all.all(level => can_explain(history, level) or not can_explain(settled, level))
  }
}
