// Proves that `verify` never accepts a witness that some execution could explain.

part of verify

import ./anomaly { Level, kind_of_cycle, max_chain }
import ./execution { Execution, appends_by, must_follow }
import ./visibility { about_read, is_applied_before, is_visible }

pub proof fn verified_is_impossible<K: Key + Copy + Owned>(
  history: History<K>,
  anomaly: Anomaly,
  execution: Execution,
) {
  require verify(history, anomaly), execution.level.is_at_least(anomaly.kind.level)
  claim not execution.explains(history)

  if execution.explains(history) {
    witness = anomaly.witness
    sightings_commit(history, execution, witness)
    if witness.evidence is :bad_read(read, flaw) { no_flaw(history, execution, read, flaw) }
    if witness.evidence is :disagreement(read, append, other_read, other_append) {
      about_sees_first(history, execution, read, append, other_append)
      about_sees_first(history, execution, other_read, other_append, append)
    }

    if witness.evidence is :cycle(cycle) { no_cycle(history, execution, witness, cycle) }
    if witness.evidence is :lost(read, append, none) {
      nothing_is_lacking(history, execution, read, append, append)
    }

    if witness.evidence is :lost(read, append, some(earlier)) {
      seen_commit_is_whole(history, execution, witness, read, append, earlier)
    }

    if witness.evidence is :missed_commit(read, append) {
      nothing_is_lacking(history, execution, read, append, append)
    }

    if witness.evidence is :went_back(read, append, earlier) {
      nothing_is_lacking(history, execution, read, append, earlier)
    }
  }
}

// A read has an append if it follows `earlier`, which is that append or a read that has it.
proof fn nothing_is_lacking<K: Key + Copy + Owned>(
  history: History<K>,
  execution: Execution,
  read: OpId,
  append: OpId,
  earlier: OpId,
) {
  require execution.explains(history), execution.commits(read.transaction)
  require follows(history, read.transaction, earlier.transaction)
  require earlier == append or sees(history, earlier, append)
  claim not misses(history, read, append)

  // Read committed promises the value itself. The other levels put the append in the snapshot.
  prove execution.keeps_values(history, earlier, read)
  prove execution.keeps_marks(history, earlier.transaction, read.transaction)

  about_sees(history, execution, earlier, append)
  about_sees(history, execution, read, append)
}

// A final read has every append of a transaction that was seen before the final reads.
proof fn seen_commit_is_whole<K: Key + Copy + Owned>(
  history: History<K>,
  execution: Execution,
  witness: Witness,
  read: OpId,
  append: OpId,
  earlier: OpId,
) {
  require execution.explains(history), has_true_sightings(history, witness)
  claim not is_lost(history, witness, read, append, earlier)

  if is_lost(history, witness, read, append, earlier)
      and witness.chain_start(earlier.transaction) is some(start)
      and append_seen(history, earlier, append) is some(seen) {
    about_chain(history, execution, witness, earlier.transaction, max_chain, start)
    about_sees(history, execution, earlier, seen)
    about_sees(history, execution, read, append)

    // Read committed promises the value itself. The other levels put the append in the snapshot.
    prove execution.lists_before_finals(history, earlier, seen)
    prove execution.keeps_commits_whole(history, read, append)
    prove execution.keeps_marks(history, start, read.transaction)
  }
}

// Values are unique, so a list has an append's value exactly when that append is visible.
proof fn about_sees<K: Key + Copy + Owned>(
  history: History<K>,
  execution: Execution,
  read: OpId,
  append: OpId,
) {
  require execution.explains(history), execution.commits(read.transaction)
  claim if sees(history, read, append) { is_visible(execution, read, append) }
  claim if misses(history, read, append) { not is_visible(execution, read, append) }
  claim if value_for(history, read, append) is not none {
    execution.view(read) <= execution.position(read.transaction)
  }

  if history.op(read) is some(:read(key, _)) { about_read(execution, history, read, key) }
}

proof fn about_sees_first<K: Key + Copy + Owned>(
  history: History<K>,
  execution: Execution,
  read: OpId,
  first: OpId,
  second: OpId,
) {
  require execution.explains(history), execution.commits(read.transaction)
  require sees_first(history, read, first, second)
  claim is_visible(execution, read, first)
    and execution.view(read) <= execution.position(read.transaction)
  claim if is_visible(execution, read, second) { is_applied_before(execution, first, second) }

  prove execution.gives_list(history, read)

  if history.op(read) is some(:read(key, _)) { about_read(execution, history, read, key) }
}

spec fn has_true_sightings<K: Key + Copy + Owned>(history: History<K>, witness: Witness) -> Bool {
  every transaction, sighting in witness.sightings {
    sighting.append.transaction == transaction and sees(history, sighting.read, sighting.append)
  }
}

// If a chain's start commits, each transaction on it does, and no later. If the start is also
// before the final reads, so is each of those.
proof fn about_chain<K: Key + Copy + Owned>(
  history: History<K>,
  execution: Execution,
  witness: Witness,
  transaction: Size,
  count: Int,
  start: Size,
) {
  require execution.explains(history), has_true_sightings(history, witness)
  require witness.start_within(transaction, count) == start, execution.commits(start)
  claim execution.position(transaction) <= execution.position(start)
  claim if execution.level is :read_committed
      and history.outcome(start) == :committed
      and history.mark(start) is not some(:final) {
    transaction == start or execution.before_finals.has(transaction)
  }

  if count > 0 and witness.sightings.get(transaction) is some(sighting) {
    about_chain(history, execution, witness, sighting.read.transaction, count - 1, start)
    about_sees(history, execution, sighting.read, sighting.append)

    // This is the promise that passes "before the final reads" from a reader to its writer.
    prove execution.lists_before_finals(history, sighting.read, sighting.append)
  }
}

proof fn sightings_commit<K: Key + Copy + Owned>(
  history: History<K>,
  execution: Execution,
  witness: Witness,
) {
  require execution.explains(history)
  require every transaction, sighting in witness.sightings {
    shows_commit(history, witness, sighting, transaction)
  }

  claim every transaction: Size {
    if surely_committed(history, witness, transaction) { execution.commits(transaction) }
  } by {
    if witness.sightings.has(transaction) and witness.chain_start(transaction) is some(start) {
      about_chain(history, execution, witness, transaction, max_chain, start)
    }
  }
}

proof fn no_flaw<K: Key + Copy + Owned>(
  history: History<K>,
  execution: Execution,
  read: OpId,
  flaw: Flaw,
) {
  require execution.explains(history), execution.commits(read.transaction)
  claim not has_flaw(history, read, flaw)

  if has_flaw(history, read, flaw) {
    prove execution.gives_list(history, read)
    if flaw is :garbage(_) | :duplicate(_) and history.op(read) is some(:read(key, _)) {
      about_read(execution, history, read, key)
    }

    if flaw is :aborted(append) | :future(append) | :own_missing(append) {
      about_sees(history, execution, read, append)
    }

    if flaw is :partial(seen, missed) {
      about_sees(history, execution, read, seen)
      about_sees(history, execution, read, missed)
    }

    if flaw is :reordered(first, second) {
      about_sees_first(history, execution, read, first, second)
      about_sees(history, execution, read, second)
    }

    if flaw is :interleaved(first, between, last) {
      about_sees_first(history, execution, read, first, between)
      about_sees_first(history, execution, read, between, last)
    }
  }
}

// When a dependency takes hold: at its source's snapshot for a miss, and otherwise at its commit.
// A snapshot comes just before the first commit that it lacks.
spec fn moment(execution: Execution, dependency: Dependency) -> Int {
  if dependency is :missed(_, _) {
    2 * execution.snapshot(dependency.source()) - 1
  } else {
    2 * execution.position(dependency.source())
  }
}

// Whether a level makes `second` take hold after `first`, when it follows it in a cycle.
spec fn is_ordered_at(level: Level, first: Dependency, second: Dependency) -> Bool {
  match level {
    :read_committed => first is :saw(_, _) | :appended_before(_, _, _) | :followed_by(_, _)
      and second is not :missed(_, _)
    :snapshot_isolation => first is not :finished_before(_, _)
      and not (first is :missed(_, _) and second is :missed(_, _))
    :serializable => first is not :finished_before(_, _)
    :strict_serializable => true
  }
}

proof fn moment_advances<K: Key + Copy + Owned>(
  history: History<K>,
  execution: Execution,
  first: Dependency,
  second: Dependency,
) {
  require execution.explains(history), is_ordered_at(execution.level, first, second)
  require is_shown(history, first),
    first.target() == second.source(),
    first.source() != first.target()
  require execution.commits(first.source()), execution.commits(first.target())
  require execution.commits(first.reader() else first.source())
  claim moment(execution, first) < moment(execution, second)

  if first is :saw(read, append) | :missed(read, append) {
    about_sees(history, execution, read, append)
  }

  if first is :appended_before(read, earlier, later) {
    about_sees_first(history, execution, read, earlier, later)
    prove execution.keeps_writers_apart(history, earlier, later)
  }

  if first is :overwrote(read, append, own) {
    about_sees(history, execution, read, append)
    prove execution.keeps_writers_apart(history, append, own)
      and execution.keeps_writers_apart(history, own, append)
  }
}

proof fn level_orders_cycle(level: Level, cycle: [Dependency], at: Size) {
  require at < cycle.size, level.is_at_least(kind_of_cycle(cycle).level)
  claim is_ordered_at(level, cycle[at], cycle[after(at, cycle.size)])
}

// Time would have to advance all the way around.
proof fn no_cycle<K: Key + Copy + Owned>(
  history: History<K>,
  execution: Execution,
  witness: Witness,
  cycle: [Dependency],
) {
  require execution.explains(history), execution.level.is_at_least(kind_of_cycle(cycle).level)
  require every transaction: Size {
    if surely_committed(history, witness, transaction) { execution.commits(transaction) }
  }

  claim not is_cycle(history, witness, cycle)

  if is_cycle(history, witness, cycle) {
    at = latest(execution, cycle)
    next = after(at, cycle.size)
    prove is_binding(history, witness, cycle[at]) and is_binding(history, witness, cycle[next])
    level_orders_cycle(execution.level, cycle, at)
    moment_advances(history, execution, cycle[at], cycle[next])
  }
}

// Where the dependency that takes hold last is.
spec fn latest(execution: Execution, cycle: [Dependency]) -> Int {
  require cycle.size > 0
  claim 0 <= result < cycle.size
  claim every step in cycle { moment(execution, step) <= moment(execution, cycle[result]) }

  last = cycle.size - 1
  if last == 0 { return 0 }
  best = latest(execution, cycle[..last])
  if moment(execution, cycle[best]) < moment(execution, cycle[last]) { last } else { best }
}
