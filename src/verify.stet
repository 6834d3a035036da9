// Checks a witness against a history. It shares nothing with the search that finds witnesses, so
// a mistake there can't lead to a false accusation.

part soundness

import ./anomaly { Anomaly, Dependency, Flaw, Sighting, Witness, after }
import ./history { History, OpId }

// Whether the history bears out the witness, and the witness shows the kind of anomaly that's
// named. It takes any anomaly, however it was made.
pub fn verify<K: Key + Copy + Owned>(history: History<K>, anomaly: Anomaly) -> Bool {
  claim never panics

  witness = anomaly.witness
  if anomaly.kind != witness.evidence.kind() { return false }
  if not witness.sightings.all(
    (transaction, sighting) => shows_commit(history, witness, sighting, transaction)
  ) {
    return false
  }

  match witness.evidence {
    :bad_read(read, flaw) =>
      surely_committed(history, witness, read.transaction) and has_flaw(history, read, flaw)
    :disagreement(read, append, other_read, other_append) => surely_committed(
      history, witness, read.transaction,
    )
      and surely_committed(history, witness, other_read.transaction)
      and shows_order(history, read, append, other_append)
      and shows_order(history, other_read, other_append, append)
    :cycle(cycle) => is_cycle(history, witness, cycle)
    :lost(read, append, seen_by) => is_lost(history, witness, read, append, seen_by)
    :missed_commit(read, append) =>
      is_later_turn(history, witness, read, append) and misses(history, read, append)
    :went_back(read, append, earlier) => is_later_turn(history, witness, read, earlier)
      and sees(history, earlier, append)
      and misses(history, read, append)
  }
}

// Whether a read is by a client's turn that committed, and that follows an operation's.
fn is_later_turn<K: Key + Copy + Owned>(
  history: History<K>,
  witness: Witness,
  read: OpId,
  earlier: OpId,
) -> Bool {
  history.mark(read.transaction) is some(:turn(_, _))
    and surely_committed(history, witness, read.transaction)
    and follows(history, read.transaction, earlier.transaction)
}

fn is_lost<K: Key + Copy + Owned>(
  history: History<K>,
  witness: Witness,
  read: OpId,
  append: OpId,
  seen_by: OpId?,
) -> Bool {
  is_owed = match seen_by {
    none => follows(history, read.transaction, append.transaction)
    some(earlier) => history.outcome(append.transaction) == :timed_out
      and history.fate(append.transaction) != :aborted
      and witness.chain_start(earlier.transaction) is some(start)
      and follows(history, read.transaction, start)
      and append_seen(history, earlier, append) is not none
  }

  is_owed
    and history.mark(read.transaction) is some(:final)
    and history.fate(read.transaction) == :committed
    and misses(history, read, append)
}

// Returns an append if a read has it, or else the first of its transaction's others that it has.
internal fn append_seen<K: Key + Copy + Owned>(
  history: History<K>,
  read: OpId,
  append: OpId,
) -> OpId? {
  claim if result is some(seen) {
    seen.transaction == append.transaction and sees(history, read, seen)
  }

  if sees(history, read, append) { return append }
  for step in 0..(try history.transactions.get(append.transaction)).ops.size {
    other = OpId { ..append, step }
    if sees(history, read, other) { return other }
  }

  none
}

// A transaction that timed out may commit at any later time, so nothing follows it, even once it's
// settled.
fn follows<K: Key + Copy + Owned>(history: History<K>, later: Size, earlier: Size) -> Bool {
  if history.outcome(earlier) != :committed { return false }
  match (history.mark(earlier), history.mark(later)) {
    (some(:turn(client, lower)), some(:turn(its_client, turn))) =>
      client == its_client and lower < turn
    (none | some(:turn(_, _)), some(:final)) => true
    else => false
  }
}

fn surely_committed<K: Key + Copy + Owned>(
  history: History<K>,
  witness: Witness,
  transaction: Size,
) -> Bool {
  history.fate(transaction) == :committed or witness.sightings.has(transaction)
}

fn shows_commit<K: Key + Copy + Owned>(
  history: History<K>,
  witness: Witness,
  sighting: Sighting,
  transaction: Size,
) -> Bool {
  sighting.append.transaction == transaction
    and history.outcome(transaction) == :timed_out
    and history.fate(transaction) != :aborted
    and sees(history, sighting.read, sighting.append)
    and witness.chain_start(transaction) is some(start)
    and history.fate(start) == :committed
}

fn has_flaw<K: Key + Copy + Owned>(history: History<K>, read: OpId, flaw: Flaw) -> Bool {
  some(:read(key, _)) = history.op(read) else return false
  match flaw {
    :garbage(value) => has(history, read, value) and history.append_of(key, value) is none
    :duplicate(value) =>
      history.find_in(read, value) is some(at) and history.find_in(read, value, at + 1) is not none
    :aborted(append) => sees(history, read, append) and history.fate(append.transaction) == :aborted
    :partial(seen, missed) => sees(history, read, seen)
      and misses(history, read, missed)
      and seen.transaction == missed.transaction
      and seen.transaction != read.transaction
    :future(append) => sees(history, read, append) and read.is_earlier_step(append)
    :own_missing(append) => misses(history, read, append) and append.is_earlier_step(read)
    :reordered(first, second) => {
      is_after_own =
        first.transaction == read.transaction and second.transaction != read.transaction
      sees_first(history, read, first, second)
        and sees(history, read, second)
        and (second.is_earlier_step(first) or is_after_own)
    }
    :interleaved(first, between, last) => sees_first(history, read, first, between)
      and sees_first(history, read, between, last)
      and sees(history, read, last)
      and first.transaction == last.transaction
      and between.transaction != first.transaction
  }
}

fn is_cycle<K: Key + Copy + Owned>(
  history: History<K>,
  witness: Witness,
  cycle: [Dependency],
) -> Bool {
  for at, dependency in cycle {
    if dependency.target() != cycle[after(at, cycle.size)].source() { return false }
    if not is_binding(history, witness, dependency) { return false }
  }

  not cycle.is_empty()
}

// A dependency only counts between two transactions that committed, and on the word of a third that
// did, or of one of those two. The target is checked as the source of the next one in the cycle.
fn is_binding<K: Key + Copy + Owned>(
  history: History<K>,
  witness: Witness,
  dependency: Dependency,
) -> Bool {
  dependency.source() != dependency.target()
    and surely_committed(history, witness, dependency.source())
    and surely_committed(history, witness, dependency.reader() else dependency.source())
    and is_shown(history, dependency)
}

fn is_shown<K: Key + Copy + Owned>(history: History<K>, dependency: Dependency) -> Bool {
  match dependency {
    :saw(read, append) => sees(history, read, append)
    :appended_before(read, first, second) => shows_order(history, read, first, second)
    :missed(read, append) => misses(history, read, append)
    :overwrote(read, append, own) => misses(history, read, append)
      and own.transaction == read.transaction
      and value_for(history, read, own) is not none
    :finished_before(source, target) => finished_before(history, source, target)
    :followed_by(source, target) => follows(history, target, source)
  }
}

// A transaction that timed out may commit at any later time, so it never counts as finished.
fn finished_before<K: Key + Copy + Owned>(history: History<K>, source: Size, target: Size) -> Bool {
  earlier = history.transactions.get(source) else return false
  later = history.transactions.get(target) else return false
  earlier.outcome is :committed
    and earlier.span is some(first)
    and later.span is some(second)
    and first.finished < second.started
}

// The value that an append added, if it's to the key of a read.
fn value_for<K: Key + Copy + Owned>(history: History<K>, read: OpId, append: OpId) -> Int? {
  :read(read_key, _) = try history.op(read) else return none
  :append(key, value) = try history.op(append) else return none
  if key == read_key { value } else { none }
}

fn has<K: Key + Copy + Owned>(history: History<K>, read: OpId, value: Int) -> Bool {
  history.find_in(read, value) is not none
}

fn sees<K: Key + Copy + Owned>(history: History<K>, read: OpId, append: OpId) -> Bool {
  value_for(history, read, append) is some(value) and has(history, read, value)
}

fn misses<K: Key + Copy + Owned>(history: History<K>, read: OpId, append: OpId) -> Bool {
  value_for(history, read, append) is some(value) and not has(history, read, value)
}

// Whether a read has `first`, with no `second` up to that point.
fn sees_first<K: Key + Copy + Owned>(
  history: History<K>,
  read: OpId,
  first: OpId,
  second: OpId,
) -> Bool {
  first_value = value_for(history, read, first) else return false
  second_value = value_for(history, read, second) else return false
  at = history.find_in(read, first_value) else return false
  history.find_in(read, second_value) is not some(other) or at < other
}

// Whether a read shows that `first` was committed ahead of `second`. A reader sees its own appends
// before they're committed, so those show nothing.
fn shows_order<K: Key + Copy + Owned>(
  history: History<K>,
  read: OpId,
  first: OpId,
  second: OpId,
) -> Bool {
  sees_first(history, read, first, second) and first.transaction != read.transaction
}
