import random
import ./src/drawn/serial { serial_history }
import ./src/drawn/short { short_history }
import ./src/drawn/variations { settled_at_random, with_replies_lost }
import ./src/model { can_explain }
import ./src/notation { found_in, history_of, op, report_of }

test "a read that's impossible by itself is named" {
  expect found_in("x=1; y+1") == "garbage_read"
  expect found_in("x+1; x=1,1") == "duplicate_value"
  expect found_in("x+1 aborted; x=1") == "aborted_read"
  expect found_in("x+1 x+2; x=1") == "intermediate_read"
  expect found_in("x+1 x+2; x=2") == "intermediate_read"
  expect found_in("x=1 x+1") == "future_read"
  expect found_in("x+1 x=") == "missed_own_append"
  expect found_in("x+1 x+2; x=2,1") == "reordered_appends"
  expect found_in("x+1 x+2 x=2,1") == "reordered_appends"
  expect found_in("x+1 x=1,2; x+2") == "reordered_appends"
  expect found_in("x+1 x+3; x+2; x=1,2,3") == "write_cycle"
}

test "a flaw is found at the end of a long list" {
  writers = List.filled_by(500, n => "x+{n + 10}").join(";")
  start = List.filled_by(500, n => "{n + 10}").join(",")
  (others, end, kind) = each(
    ("", "1", "garbage_read"),
    ("", "10", "duplicate_value"),
    ("x+1 aborted", "1", "aborted_read"),
    ("x+1 x+2", "1", "intermediate_read"),
    ("x+1 x+2", "2,1", "reordered_appends"),
    ("x+1 x+3; x+2", "1,2,3", "write_cycle"),
    ("x+1; x+2; x={start},2", "1", "incompatible_order"),
  )

  expect found_in("{writers}; {others}; x={start},{end}") == kind
}

test "a read with several flaws is named for its first bad value, then for a gap, then for disorder" {
  expect found_in("x+1 aborted; x=1,7") == "aborted_read"
  expect found_in("x+1 aborted; x=7,1") == "garbage_read"
  expect found_in("x+1 x+2; x=1,7") == "garbage_read"
  expect found_in("x+1 x+2; x+3 x=1") == "missed_own_append"
  expect found_in("x+1 x+2 x+3; x=2,1") == "intermediate_read"
}

test "a transaction sees its own appends as it makes them" {
  expect found_in("x+1; x=1 x+2 x=1,2 x+3 x=1,2,3; x=1,2,3") == ""
}

test "a transaction that may not have committed isn't held to its reads" {
  expect found_in("x=7 y+1 {each("aborted", "timed_out")}; y=") == ""
}

test "a timed-out transaction is held to its reads once its append has been seen" {
  [found] = check(history_of("x=7 y+1 timed_out; y=1"), :read_committed) else panic("not one")
  expect found.witness.evidence == :bad_read(op(0), :garbage(7))
  expect found.witness.sightings == Map.of_pairs([(0, Sighting { read: op(1), append: op(0, 1) })])
}

test "each read that isn't a prefix of the longest is named" {
  expect found_in("x+1; x+2; x=1; x=2") == "incompatible_order"
  expect found_in("x+1; x+2; x+3; x=2,1; x=1,2,3; x=1") == "incompatible_order"
}

test "each kind of cycle is named" {
  expect found_in("x+1 y+1; x+2 y+2; x=1,2 y=2,1") == "write_cycle"
  expect found_in("x+1 y=1; y+1 x=1") == "circular_information_flow"
  expect found_in("x= x+1; x= x+2") == "lost_update"
  expect found_in("x+1; x= x+2; x=1,2") == "lost_update"
  expect found_in("x+1 y+1; x=1 y=") == "read_skew"
  expect found_in("x+1; x= x=1") == "read_skew"
  expect found_in("x+1; y+1; x=1 y=; x= y=1") == "long_fork"
  expect found_in("x= y+1; y= x+1") == "write_skew"
}

test "a reader may see half of a commit, unless the reader is known to have committed" {
  level = each(Level.all)
  expect report_of("x+1 y+1; x=1 y= {each("aborted", "timed_out")}", level).is_empty()
  kinds = report_of("x+1 y+1; x=1 y= settled:committed", level).map(evidence => evidence.kind())
  expect kinds == if level is :read_committed { [] } else { [Kind.read_skew] }
}

test "a store that merges concurrent appends to a key is accused from snapshot isolation up" {
  (text, level) = ("y= x+1; x+2 y+3; x=2,1 y=3", each(Level.all))
  skew = Evidence.cycle([:missed(op(0), op(1, 1)), :appended_before(op(2), op(1), op(0, 1))])
  expect skew.kind() is :read_skew
  expect report_of(text, level) == if level is :read_committed { [] } else { [skew] }
}

test "a read-only transaction can complete a write skew" {
  expect found_in("x= y= x+1; y= y+1") == ""
  expect found_in("x= y= x+1; y= y+1; x= y=1") == "write_skew"
}

test "a level isn't accused of what it allows" {
  history = history_of("a+1 aborted; a=1; b= b+1; b= b+2; x= y+1; y= x+1")
  expect Level.all.map(level => check(history, level).size) == [1, 2, 3, 3]
}

test "separate tangles are each reported" {
  expect found_in("x= x+1; x= x+2; y= y+1; y= y+2") == "lost_update lost_update"
}

test "a timed-out transaction is only part of a cycle if it's known to have committed" {
  expect found_in("x= x+1; x= x+2 timed_out") == ""
  expect found_in("x= x+1; x= x+2 timed_out; x=1") == ""
  expect found_in("x= x+1; x= x+2 timed_out; x=1,2") == "lost_update"
}

test "an empty history is clean" {
  expect check(History<Int>.new(), each(Level.all)).is_empty()
  expect found_in(";;") == ""
}

test "a bystander doesn't turn a lost update into a read skew as well" {
  expect found_in("x= x+1; x= x+2; x=1") == "lost_update"
}

test "a witness skips the writers in between" {
  writers = List.filled_by(500, n => "x+{n}").join(";")
  everything = List.filled_by(500, n => "{n}").join(",")
  [found] = check(history_of("{writers}; x= x={everything}"), :serializable) else panic("not one")
  expect found.witness.evidence is :cycle([:saw(_, _), :missed(_, _)])
}

test "a shortcut isn't taken if it would make the anomaly milder" {
  // The cycle is 0, 1, 2. It could skip 1, since 0 also missed 2, but that's only a write skew.
  history = history_of("a+1 d= c+1; a=1 b+1; b=1 d+1 c=")
  [found] = check(history, :snapshot_isolation) else panic("not one")
  expect found.kind is :read_skew and found.witness.evidence is :cycle([_, _, _])
}

test "a shortcut isn't taken if a miss on just one side of it would make the anomaly milder" {
  // The cycle is 0, 1, 2, 3, and 0 also missed 2. The cycle's own miss is into 0, or out of 2.
  history = history_of(
    each("a+1 d= e+1; a=1 b+1; b=1 d+1 c+1; c=1 e=", "a+1 d= e=1; a=1 b+1; b=1 d+1 c=; c+1 e+1")
  )

  [found] = check(history, :snapshot_isolation) else panic("not one")
  expect found.kind is :read_skew and found.witness.evidence is :cycle([_, _, _, _])
}

test "strict serializability holds the store to real time" {
  expect found_in("x+1 1..2; x= 3..4") == "stale_read"
  expect found_in("x=1 1..2; x+1 3..4") == "time_travel"
  expect found_in("x+1 1..2; x+2 3..4; x=2,1") == "time_travel"
  expect check(history_of("x+1 1..2; x= 3..4"), :serializable).is_empty()
}

test "real time holds however many transactions finish in between" {
  others = List.filled_by(300, n => "1..{n + 3}").join(";")
  expect found_in("x+1 1..2; {others}; x= 400..401") == "stale_read"
  expect found_in("{others}; x=1 400..401; x+1 402..403") == "time_travel"
}

test "transactions that touch in time, or have no span, may go in either order" {
  expect found_in("x+1 1..3; x= 3..4") == ""
  expect found_in("x+1; x= 3..4") == ""
}

test "a timed-out transaction may commit after its client gave up, but not before it began" {
  expect found_in("x+1 1..2 timed_out; x= 3..4; x=1 5..6") == ""
  expect found_in("x=1 1..2; x+1 3..4 timed_out") == "time_travel"
}

test "a timed-out plan's time travel is caught" {
  var history = history_of("x=1 1..2")
  plan = Plan<Text> { requests: [:append("x", 1), :read("y")] }
  history.add(plan.observed([], :timed_out, Span { started: 3, finished: 4 }))
  expect check(history, :strict_serializable).map(found => found.kind) == [:time_travel]
}

test "times and values may be any Int" {
  (low, high) = (Int.min_value(), Int.max_value())
  expect found_in("x+{low} {low}..{low}; x= {high}..{high}") == "stale_read"
}

test "the weakest level's anomalies come first, and then the earliest" {
  expect found_in("x= y+1; y= x+1; a= a+1; a= a+2; b+1; b= b=1; c=1")
    == "garbage_read lost_update read_skew write_skew"
}

test "a loss is listed among the other anomalies, by the transaction that lost it" {
  expect report_of("z=9; x+1; y=7; x= final", each(Level.all)) == [
    Evidence.bad_read(op(0), :garbage(9)),
    :lost(op(3), op(1), none),
    :bad_read(op(2), :garbage(7)),
  ]
}

test "keys may be numbers" {
  var numbered = History<Int>.new()
  numbered.add(Transaction { ops: [:read(7, [1])], outcome: :committed })
  expect describe(numbered, check(numbered, :read_committed)[0]) == """
    garbage read, which read committed forbids:
      T0 read 7 as [1], which has 1, though nobody appended it.
    """
}

test "a refusal says what was wrong" {
  expect "{ReusedValue { value: 5, step: 1 }}"
    == "step 1 appends 5 to a key again, but a value can be used only once, even in a retry"
  expect "{ReusedTurn { client: 1, turn: 3, holder: 0 }}"
    == "client 1's turn 3 is already T0, but a turn can be used only once"
  expect "{FinalAppend { step: 2 }}" == "step 2 appends, but a final transaction can only read"
  expect "{NoSuchTransaction { transaction: 3 }}" == "the history has no T3 to settle"
  expect "{NotTimedOut { transaction: 1, outcome: :aborted }}"
    == "T1 aborted, but only a transaction that timed out can be settled"
  expect "{AlreadySettled { transaction: 2, settlement: :committed }}"
    == "T2 is already settled as committed, and can be settled only once"
  expect "{WrongListCount { reads: 2, lists: 1 }}"
    == "a transaction with 2 reads can't have returned 1 list"
}

// The key of each of a transaction's appends that no acknowledged transaction read.
fn unread_keys(history: History<Text>, writer: Transaction<Text>) -> List<Text> {
  reads = history.transactions.filter(each => each.outcome is :committed).flat_map(each => each.ops)
  writer.ops.filter_map(step => {
    :append(key, value) = step else return none
    is_read = reads.any(read => read is :read(its_key, list) and its_key == key and list.has(value))
    if is_read { none } else { key }
  })
}

// One that's settled as committed may commit after the last reads. Nothing then shows the order of
// its appends, and the search doesn't try each order as the model does.
fn has_unread_settled_append(history: History<Text>) -> Bool {
  for number, transaction in history.transactions {
    if history.settlement(number) is not some(:committed) { continue }
    if not unread_keys(history, transaction).is_empty() { return true }
  }

  false
}

// Whether two acknowledged transactions appended to one key, and the last reads lack both.
fn has_unread_conflict(history: History<Text>) -> Bool {
  keys = history.transactions
    .filter(each => each.outcome is :committed)
    .flat_map(each => Set.of(unread_keys(history, each)).keys())
  Set.of(keys).size < keys.size
}

test "snapshot isolation's conflict between two appends is missed if nobody read either" {
  // T0 and T1 both began before T2 committed, and both committed after T3 began, so they overlap.
  text = "y= x+1; y= x+2; y+3; x= y=3"
  expect not can_explain(history_of(text), :snapshot_isolation)
  expect check(history_of(text), :snapshot_isolation).is_empty()
  expect not check(history_of("{text}; x=1,2"), :snapshot_isolation).is_empty()
}

// `check` may only accuse what the model rejects. If the last reads show all, it has to.
fn expect_model_agrees(history: History<Text>, shows_all: Bool) {
  accused = Set.of(check(history, :strict_serializable).map(found => found.kind.level))
  for level in Level.all {
    if not check(history, level).is_empty() {
      expect not can_explain(history, level)
      continue
    }

    expect not accused.has(level)
    if shows_all and not can_explain(history, level) {
      expect level is :snapshot_isolation and has_unread_conflict(history)
    }
  }
}

test "check agrees with the model, with marks or without" (seed: u64) {
  var rng = random.new(seed)
  has_marks = each(false, true)
  for round in 0..80 {
    ends_with_reads = round % 4 != 0
    expect_model_agrees(short_history(edit rng, ends_with_reads, has_marks), ends_with_reads)
  }
}

test "check agrees with the model once timeouts are settled" (seed: u64) {
  var rng = random.new(seed)
  for round in 0..40 {
    ends_with_reads = round % 2 == 0
    history = settled_at_random(edit rng, short_history(edit rng, ends_with_reads, round >= 20))
    expect_model_agrees(history, ends_with_reads and not has_unread_settled_append(history))
  }
}

test "check only accuses what the model rejects, even if most replies are lost" (seed: u64) {
  var rng = random.new(seed)
  for round in 0..20 {
    history = with_replies_lost(edit rng, short_history(edit rng, round % 2 == 0, round >= 10))
    expect_model_agrees(history, shows_all: false)
  }
}

test "a serial history that respects its marks is clean, however late its timeouts commit" (
  seed: u64,
) {
  var rng = random.new(seed)
  for _ in 0..10 {
    for settle_rate in [0.0, 0.5, 1.0] {
      expect check(serial_history(edit rng, settle_rate), :strict_serializable).is_empty()
    }
  }
}
