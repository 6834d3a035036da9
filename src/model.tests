// A slow, plain statement of the levels. It tries every commit order of a small history, and calls
// nothing of the checker's.
import graph
import random { Rng }
import ./anomaly { Level }
import ./execution { Execution }
import ./history { History, Mark, Op, OpId, Outcome, Settlement, Span, Transaction }

pub type Lists = Map<Text, List<Int>>

// Whether some execution at this level gives every transaction that commits the lists that it read.
pub fn can_explain(history: History<Text>, level: Level) -> Bool {
  find_execution(history, level) is not none
}

fn find_execution(history: History<Text>, level: Level) -> Execution? {
  // The proofs would say too little if their idea of a level were stricter than this one.
  tested claim if result is some(execution) { execution.explains(history) }

  before_finals = before_finals_in(history.transactions)
  start = Execution { level, order: [], snapshots: Map(), views: Map(), before_finals }
  finish(history, start, [Lists()])
}

// Those that were acknowledged and aren't final, and all that a chain of reads leads to from them.
pub fn before_finals_in(all: [Transaction<Text>]) -> Set<Size> {
  numbers = List<Size>.filled_by(all.size, at => at)
  starts = numbers.filter(at => all[at].outcome is :committed and all[at].mark != Mark.final)
  graph.reachable(starts, reader => numbers.filter(writer => reads_from(all[reader], all[writer])))
}

// Whether a transaction read any one of another's appends.
fn reads_from(reader: Transaction<Text>, writer: Transaction<Text>) -> Bool {
  reader.ops.any(op => {
    op is :read(key, list) and appended(writer.ops, key).any(value => list.has(value))
  })
}

pub fn appended(ops: [Op<Text>], key: Text) -> List<Int> {
  ops.filter_map(op => if op is :append(its_key, value) and its_key == key { value } else { none })
}

// `states` has the store's lists at first, and after each commit so far.
fn finish(history: History<Text>, so_far: Execution, states: List<Lists>) -> Execution? {
  all = history.transactions
  waiting = List.filled_by(all.size, at => at).filter(at => not so_far.order.has(at))
  owed = waiting.filter(at => all[at].outcome is :committed)
  if owed.is_empty() and not waiting.any(at => history.settlement(at) is some(:committed)) {
    return so_far
  }

  for at in waiting {
    if history.settlement(at) is some(:aborted) { continue }
    transaction = all[at]
    is_too_soon =
      so_far.level is :strict_serializable and owed.any(other => precedes(all[other], transaction))
    if transaction.outcome is :aborted or is_too_soon { continue }
    if owed.any(other => follows(transaction, all[other])) { continue }
    next = with_commit(so_far, at, all, states) else continue
    state = applied(states[states.size - 1], transaction.ops)
    if finish(history, next, states + [state]) is some(execution) { return execution }
  }

  none
}

// Returns none if the transaction can't be the next to commit.
fn with_commit(
  take execution: Execution,
  number: Size,
  all: [Transaction<Text>],
  states: [Lists],
) -> Execution? {
  (transaction, latest) = (all[number], states[states.size - 1])
  last_followed = execution.order.find_last_where(other => follows(transaction, all[other]))
  oldest = last_followed.map(at => at + 1) else 0
  steps = List.filled_by(transaction.ops.size, step => step)
  match execution.level {
    :read_committed => for step in steps {
      if transaction.ops[step] is :read(key, list) {
        var owed = all.filter(it => follows(transaction, it)).flat_map(it => values_in(it, key))
        if transaction.mark == Mark.final {
          for other in execution.before_finals { owed += appended(all[other].ops, key) }
        }

        if not owed.all(value => list.has(value)) { return none }
      }

      execution.views[OpId { transaction: number, step }] =
        try states.find_where(state => is_right(transaction, step, state))
    }
    :snapshot_isolation => execution.snapshots[number] = oldest
      + try states[oldest..].find_where(snapshot => {
        steps.all(step => is_right(transaction, step, snapshot))
          and transaction.ops.all(op => match op {
            :append(key, _) => list_in(snapshot, key) == list_in(latest, key)
            :read(_, _) => true
          })
      })
    :serializable | :strict_serializable => if not steps.all(
      step => is_right(transaction, step, latest)
    ) {
      return none
    }
  }

  execution.order.push(number)
  execution
}

fn is_right(transaction: Transaction<Text>, step: Size, state: Lists) -> Bool {
  :read(key, list) = transaction.ops[step] else return true
  list == list_in(applied(state, transaction.ops[..step]), key)
}

fn precedes(a: Transaction<Text>, b: Transaction<Text>) -> Bool {
  a.span is some(first) and b.span is some(second) and first.finished < second.started
}

pub fn follows(later: Transaction<Text>, earlier: Transaction<Text>) -> Bool {
  if earlier.outcome is not :committed { return false }
  if later.mark == Mark.final { return earlier.mark != Mark.final }
  later.mark is some(:turn(client, turn))
    and earlier.mark is some(:turn(its_client, its_turn))
    and its_client == client
    and its_turn < turn
}

// The values that a transaction appended to a key, or read there.
fn values_in(transaction: Transaction<Text>, key: Text) -> List<Int> {
  transaction.ops.flat_map(op => match op {
    :append(its_key, value) if its_key == key => List.filled(1, value)
    :read(its_key, list) if its_key == key => list
    else => List<Int>()
  })
}

pub fn list_in(state: Lists, key: Text) -> List<Int> { state.get(key) else [] }

pub fn applied(state: Lists, ops: [Op<Text>]) -> Lists {
  var next = state
  for op in ops {
    if op is :append(key, value) { next.get_or_insert(key, []).push(value) }
  }

  next
}

// A small history from a store that's wrong now and then, in any way. With `ends_with_reads`, one
// more transaction reads every key's final list.
pub fn random_history(
  edit rng: Rng,
  ends_with_reads: Bool,
  has_marks: Bool = false,
) -> History<Text> {
  keys = (List<Text>.filled_by(3, at => "xyz"[at..=at]))[..rng.between(1, 3)]
  var all = List.filled_by(rng.between(2, 5), number => random_transaction(edit rng, keys, number))
  var states = [Lists()] + List<Lists>()
  for transaction in all {
    takes_effect = match transaction.outcome {
      :committed => rng.chance(0.98)
      :aborted => rng.chance(0.1)
      :timed_out => rng.chance(0.6)
    }

    states.push(
      applied(states[states.size - 1], if takes_effect { transaction.ops[..] } else { [] })
    )
  }

  for number, edit transaction in all { fill_reads(edit rng, edit transaction, states, number) }
  if ends_with_reads {
    ops = keys.map(key => Op<Text>.read(key, list_in(states[states.size - 1], key)))
    all.push(Transaction { ops, outcome: :committed })
  }

  if has_marks { add_marks(edit rng, edit all, clients: 2, disorder: 0.15) }
  rng.shuffle(edit all)
  recorded(all)
}

pub fn recorded(all: [Transaction<Text>]) -> History<Text> {
  var history = History<Text>.new()
  for transaction in all {
    history.add(transaction) catch e { panic("{e}") }
  }

  history
}

// Settles most of the transactions that timed out, with no regard to how they really ended.
pub fn settled_at_random(edit rng: Rng, take history: History<Text>) -> History<Text> {
  for number in 0..history.transactions.size {
    if history.outcome(number) != :timed_out or rng.chance(0.25) { continue }
    settlement: Settlement = if rng.chance(0.7) { :committed } else { :aborted }
    history.settle(number, settlement) catch e { panic("{e}") }
  }

  history
}

// Loses most of the replies that said that a transaction committed, which makes chains of reads
// through timed-out transactions.
pub fn with_replies_lost(edit rng: Rng, history: History<Text>) -> History<Text> {
  var all = copy history.transactions
  for edit transaction in all {
    if transaction.outcome is :committed and rng.chance(0.75) { transaction.outcome = :timed_out }
  }

  recorded(all)
}

// Marks most of some transactions, which are in the order that they ran. Only some of the last five
// can be final. `disorder` is how often a turn is out of place.
pub fn add_marks(edit rng: Rng, edit all: [Transaction<Text>], clients: Size, disorder: F64) {
  count = all.size
  for number, edit transaction in all {
    if number >= count - 5 and transaction.ops.all(op => op is :read(_, _)) and rng.chance(0.5) {
      transaction.mark = Mark.final
    } else if rng.chance(0.8) {
      place = number + if rng.chance(disorder) { rng.between(-4, 4) } else { 0 }
      transaction.mark = Mark.turn(rng.below(clients), place * count + number)
    }
  }
}

fn random_transaction(edit rng: Rng, keys: [Text], number: Int) -> Transaction<Text> {
  ops = List.filled_by(rng.between(1, 4), step => {
    key = keys[rng.below(keys.size)]
    if rng.chance(0.55) { Op<Text>.read(key, []) } else { Op<Text>.append(key, 10 * number + step) }
  })

  outcome: Outcome = match rng.below(8) {
    0 => :aborted
    1 | 2 => :timed_out
    else => :committed
  }

  started = number + rng.below(4)
  span: Span? = if rng.chance(0.9) {
    Span { started, finished: started + rng.below(3) }
  } else {
    none
  }

  Transaction { ops, outcome, span }
}

// Most reads come from one past state, and some from any state at all.
fn fill_reads(edit rng: Rng, edit transaction: Transaction<Text>, states: [Lists], number: Int) {
  snapshot = if rng.chance(0.4) { number } else { rng.below(number + 1) }
  for step in 0..transaction.ops.size {
    :read(key, _) = copy transaction.ops[step] else continue
    state = states[if rng.chance(0.9) { snapshot } else { rng.below(states.size) }]
    var list = list_in(applied(state, transaction.ops[..step]), key)
    if not list.is_empty() and rng.chance(0.04) { damage(edit rng, edit list) }
    transaction.ops[step] = :read(key, list)
  }
}

pub fn damage(edit rng: Rng, edit list: List<Int>) {
  at = rng.below(list.size)
  match rng.below(4) {
    0 => _ = list.remove(at)
    1 => list.insert(at, 10 * rng.below(5) + rng.below(4))
    else => list.swap(at, rng.below(list.size))
  }
}

// This also feeds find_execution's claim, which is only tried on the calls that this file's tests
// make.
test "each level allows all that a stronger one does" (seed: u64) {
  var rng = random.new(seed)
  for round in 0..20 {
    history = random_history(edit rng, round % 2 == 0, has_marks: round >= 10)
    allowed = Level.all.map(level => can_explain(history, level))
    expect allowed.reversed().is_sorted()
  }
}

test "settling explains nothing that couldn't be explained before" (seed: u64) {
  var rng = random.new(seed)
  for round in 0..10 {
    history = random_history(edit rng, round % 2 == 0, has_marks: round >= 5)
    settled = settled_at_random(edit rng, history)
    expect Level.all.all(level => can_explain(history, level) or not can_explain(settled, level))
  }
}
