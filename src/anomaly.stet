// What can go wrong, and the evidence for it. Evidence only points into the history, so it holds
// nothing that a reader would have to take on trust.

import ./history { OpId }

// Each level promises all that the ones before it do.
pub type Level = read_committed | snapshot_isolation | serializable | strict_serializable

pub fn Level.is_at_least(self, other: Level) -> Bool { Int(self) >= Int(other) }

// An anomaly's level is the weakest that forbids it.
pub table Kind              | level: Level {
  garbage_read              | :read_committed
  duplicate_value           | :read_committed
  aborted_read              | :read_committed
  intermediate_read         | :read_committed
  future_read               | :read_committed
  missed_own_append         | :read_committed
  reordered_appends         | :read_committed
  incompatible_order        | :read_committed
  write_cycle               | :read_committed
  circular_information_flow | :read_committed
  lost_update               | :snapshot_isolation
  read_skew                 | :snapshot_isolation
  long_fork                 | :snapshot_isolation
  write_skew                | :serializable
  stale_read                | :strict_serializable
  time_travel               | :strict_serializable
  // The rest need marks.
  lost_append               | :read_committed
  missed_own_commit         | :read_committed
  non_monotonic_read        | :read_committed
  causal_cycle              | :read_committed
  stale_snapshot            | :snapshot_isolation
  causal_write_skew         | :serializable
  causal_real_time_cycle    | :strict_serializable
}

pub data Anomaly { kind: Kind, witness: Witness }

// The most sightings that a chain may have. Each witness carries its own chains, so without a
// limit, n anomalies along one chain would take n^2 / 2 sightings to report.
pub const max_chain = 8

// `sightings` has an entry for each timed-out transaction that the evidence needs to have
// committed, unless it's settled as committed. If that entry's reader timed out too, it has one of
// its own, and so on. Such a chain has at most `max_chain` entries, and starts at a reader that was
// reported or settled as committed.
pub data Witness { evidence: Evidence, sightings: Map<Size, Sighting> = Map() }

// A transaction that committed read this append, so the transaction that made it committed too.
pub data Sighting { read: OpId, append: OpId }

// The anomaly that this witness shows, if it's true.
internal fn Witness.into_anomaly(take self) -> Anomaly {
  Anomaly { kind: @evidence.kind(), witness: self }
}

// Follows the sightings from a transaction to the reader at the start of its chain, which is the
// transaction itself if it has none. Returns none if the chain is circular or too long.
internal fn Witness.chain_start(self, transaction: Size) -> Size? {
  claim result == @start_within(transaction, max_chain)

  var at = transaction
  for followed in 0..max_chain {
    invariant @start_within(at, max_chain - followed) == @start_within(transaction, max_chain)

    sighting = @sightings.get(at) else return at
    at = sighting.read.transaction
  }

  if @sightings.has(at) { none } else { at }
}

// The start of a transaction's chain, if the chain has at most `count` sightings.
internal spec fn Witness.start_within(self, transaction: Size, count: Int) -> Size? {
  sighting = @sightings.get(transaction) else return transaction
  if count <= 0 { return none }
  @start_within(sighting.read.transaction, count - 1)
}

pub type Evidence =
  // One read is impossible by itself.
  | bad_read(read: OpId, flaw: Flaw)
  // Two reads disagree about which of two appends came first. Each has the append that's named with
  // it, and has the other later or not at all.
  | disagreement(read: OpId, append: OpId, other_read: OpId, other_append: OpId)
  // Each transaction has to precede the next, and the last has to precede the first.
  | cycle(List<Dependency>)
  // A final read lacks an append. Either its transaction was acknowledged, or that timed out and
  // `seen_by` has any one of its appends. That reader's chain starts at an acknowledged transaction
  // that isn't final, so it goes on through any that's settled as committed.
  | lost(read: OpId, append: OpId, seen_by: OpId?)
  // A client's read lacks an append by a turn that it follows.
  | missed_commit(read: OpId, append: OpId)
  // A client's read lacks an append that `earlier` has, which is a read by a turn that it follows.
  | went_back(read: OpId, append: OpId, earlier: OpId)

// What's wrong with a read's list. Each OpId is an append to the key that was read.
pub type Flaw =
  // It has a value that nobody appended.
  | garbage(value: Int)
  | duplicate(value: Int)
  // It has an append whose transaction aborted, or was settled as aborted.
  | aborted(append: OpId)
  // It has one of another transaction's appends, and lacks another.
  | partial(seen: OpId, missed: OpId)
  // It has an append that the reader hadn't made yet.
  | future(append: OpId)
  // It lacks an append that the reader had made.
  | own_missing(append: OpId)
  // It has `first` before `second`, though one transaction made them in the other order, or though
  // `first` is the reader's own and `second` isn't.
  | reordered(first: OpId, second: OpId)
  // It has `between` between two appends of another transaction.
  | interleaved(first: OpId, between: OpId, last: OpId)

// Why one transaction, the source, has to precede another, the target.
pub type Dependency =
  // The target read the source's append (wr, in Adya's terms).
  | saw(read: OpId, append: OpId)
  // A read has the source's append, and the target's comes later or not at all (ww).
  | appended_before(read: OpId, first: OpId, second: OpId)
  // The source's read lacks the target's append (rw).
  | missed(read: OpId, append: OpId)
  // The same, and the source appended to that key too.
  | overwrote(read: OpId, append: OpId, own: OpId)
  // The source's commit was acknowledged before the target began.
  | finished_before(source: Size, target: Size)
  // The source was acknowledged, and the marks say that the target follows it.
  | followed_by(source: Size, target: Size)

pub fn Dependency.source(self) -> Size {
  match self {
    :saw(_, op) | :appended_before(_, op, _) | :missed(op, _) | :overwrote(op, _, _) =>
      op.transaction
    :finished_before(source, _) | :followed_by(source, _) => source
  }
}

pub fn Dependency.target(self) -> Size {
  match self {
    :saw(op, _) | :appended_before(_, _, op) | :missed(_, op) | :overwrote(_, op, _) =>
      op.transaction
    :finished_before(_, target) | :followed_by(_, target) => target
  }
}

// The transaction whose read shows the dependency.
pub fn Dependency.reader(self) -> Size? {
  match self {
    :saw(op, _) | :appended_before(op, _, _) | :missed(op, _) | :overwrote(op, _, _) =>
      op.transaction
    :finished_before(_, _) | :followed_by(_, _) => none
  }
}

// The transactions that have to have committed for this evidence to count. One may be listed twice.
pub fn Evidence.transactions(self) -> List<Size> {
  match self {
    :bad_read(read, _) | :missed_commit(read, _) | :went_back(read, _, _) => [read.transaction]
    :disagreement(read, _, other_read, _) => [read.transaction, other_read.transaction]
    :cycle(cycle) => cycle.map(step => step.source()) + cycle.filter_map(step => step.reader())
    :lost(read, append, _) => [append.transaction, read.transaction]
  }
}

// Every transaction that a witness cites, whether or not it has to have committed. One may be
// listed twice.
internal fn Witness.cited(self) -> List<Size> {
  others: List<OpId> = match @evidence {
    :bad_read(_, flaw) => flaw.appends()
    :disagreement(_, a, _, b) | :went_back(_, a, b) | :lost(_, a, some(b)) => [a, b]
    :missed_commit(_, append) => [append]
    :cycle(_) | :lost(_, _, none) => []
  }

  @evidence.transactions()
    + others.map(op => op.transaction)
    + @sightings.map((_, sighting) => sighting.read.transaction)
    + @sightings.keys()
}

internal fn Flaw.appends(self) -> List<OpId> {
  match self {
    :garbage(_) | :duplicate(_) => []
    :aborted(a) | :future(a) | :own_missing(a) => [a]
    :partial(a, b) | :reordered(a, b) => [a, b]
    :interleaved(a, b, c) => [a, b, c]
  }
}

// The name of what this evidence shows, if it's true.
pub fn Evidence.kind(self) -> Kind {
  match self {
    :bad_read(_, flaw) => kind_of_flaw(flaw)
    :disagreement(_, _, _, _) => :incompatible_order
    :cycle(cycle) => kind_of_cycle(cycle)
    :lost(_, _, _) => :lost_append
    :missed_commit(_, _) => :missed_own_commit
    :went_back(_, _, _) => :non_monotonic_read
  }
}

table kind_of_flaw(flaw: Flaw) -> Kind {
  :garbage(_)           => :garbage_read
  :duplicate(_)         => :duplicate_value
  :aborted(_)           => :aborted_read
  :partial(_, _)        => :intermediate_read
  :future(_)            => :future_read
  :own_missing(_)       => :missed_own_append
  :reordered(_, _)      => :reordered_appends
  :interleaved(_, _, _) => :write_cycle
}

pub fn kind_of_cycle(cycle: [Dependency]) -> Kind {
  kind = kind_of_shape(cycle)
  if cycle.any(step => step is :followed_by(_, _)) { marked_kind_at(kind.level) } else { kind }
}

table marked_kind_at(level: Level) -> Kind {
  :read_committed      => :causal_cycle
  :snapshot_isolation  => :stale_snapshot
  :serializable        => :causal_write_skew
  :strict_serializable => :causal_real_time_cycle
}

// Every level keeps a step that rests on marks, so only the other steps count here.
fn kind_of_shape(cycle: [Dependency]) -> Kind {
  misses = cycle.count(step => step is :missed(_, _))
  has_overwrite = cycle.any(step => step is :overwrote(_, _, _))
  if cycle.any(step => step is :finished_before(_, _)) {
    return if misses > 0 or has_overwrite { :stale_read } else { :time_travel }
  }

  if has_two_misses_in_a_row(cycle) { return :write_skew }
  if misses > 1 { return :long_fork }
  if misses == 1 { return :read_skew }
  if has_overwrite { return :lost_update }
  if cycle.any(step => step is :saw(_, _)) { :circular_information_flow } else { :write_cycle }
}

// These are the only cycles that snapshot isolation allows.
fn has_two_misses_in_a_row(cycle: [Dependency]) -> Bool {
  for at, step in cycle {
    if step is :missed(_, _) and cycle[after(at, cycle.size)] is :missed(_, _) { return true }
  }

  false
}

// The position that follows `at` in a cycle.
pub fn after(at: Size, size: Size) -> Size {
  if at + 1 < size { at + 1 } else { 0 }
}
