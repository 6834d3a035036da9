// A slow, plain statement of what a history shows. Unlike the model, it takes polynomial time, so
// it can judge a long history. It calls nothing of the checker's.
import graph { Graph }
import ./anomaly { Level }
import ./history { History, Op, OpId, Outcome, Transaction }
import ./model { appended, follows }

// Why one transaction has to precede another, from the strongest reason to the weakest.
pub type Bond = appended_before | saw | followed_by | overwrote | missed | finished_before

pub data Reference {
  transaction_count: Size,
  // The reads that are impossible by themselves, and those that disagree with their key's longest.
  flawed: List<OpId> = [],
  disagreeing: List<OpId> = [],
  // The transactions that lost an append, and the final reads that show it.
  lost: Set<Size> = Set(),
  lacking_finals: Set<OpId> = Set(),
  // The clients' reads that lack an earlier turn's append, or else something that one read.
  missing_commits: List<OpId> = [],
  going_back: List<OpId> = [],
  // The strongest bond from each source to each target, for every pair that has one.
  bonds: Map<(Size, Size), Bond> = Map(),
}

// A flawless read, and the other transactions whose appends it has, in its list's order.
data Sight { read: OpId, key: Text, writers: List<Size>, length: Size }

// Without `uses_marks`, it's as if the history had none.
pub fn reference_for(history: History<Text>, uses_marks: Bool = false) -> Reference {
  all = history.transactions
  writer_of = writers_in(all)
  ends = ends_in(history)
  known = with_chains(all, ends, writer_of, at => ends[at] is :committed)
  var reference = Reference { transaction_count: all.size }, sights = List<Sight>()
  for transaction in known {
    for step, op in all[transaction].ops {
      :read(key, list) = op else continue
      read = OpId { transaction, step }
      match sight_of(all, ends, writer_of, read, key, list) {
        some(sight) => sights.push(sight)
        none => reference.flawed.push(read)
      }
    }
  }

  var sound = List<Sight>()
  for sight in sights {
    if agrees_with_longest(sight, sights) {
      sound.push(sight)
    } else {
      reference.disagreeing.push(sight.read)
    }
  }

  if uses_marks {
    owed = with_chains(all, ends, writer_of, at => {
      all[at].outcome is :committed and all[at].mark is not some(:final)
    })

    reference.find_losses(all, ends, owed)
    for sight in sound { reference.judge_turn(all, sight, sound) }
  }

  for sight in sound {
    if reference.is_at_fault(sight.read) { continue }
    writers = known.filter(number => not appended(all[number].ops, sight.key).is_empty())
    reference.add_bonds(sight, writers)
  }

  for source in known {
    for target in known {
      if was_acknowledged_before(all[source], all[target]) {
        reference.add_bond(source, target, :finished_before)
      }

      if uses_marks and follows(all[target], all[source]) {
        reference.add_bond(source, target, :followed_by)
      }
    }
  }

  reference
}

// How each transaction ended, by its settlement if it has one.
fn ends_in(history: History<Text>) -> List<Outcome> {
  var ends = history.transactions.map(transaction => transaction.outcome)
  for number, edit end in ends {
    if history.settlement(number) is some(:committed) { end = :committed }
    if history.settlement(number) is some(:aborted) { end = :aborted }
  }

  ends
}

fn Reference.find_losses(edit self, all: [Transaction<Text>], ends: [Outcome], owed: [Size]) {
  for reader, transaction in all {
    if ends[reader] is not :committed or transaction.mark is not some(:final) { continue }
    for step, op in transaction.ops {
      :read(key, list) = op else continue
      for number in owed {
        if appended(all[number].ops, key).any(value => not list.has(value)) {
          @lost.add(number)
          @lacking_finals.add(OpId { transaction: reader, step })
        }
      }
    }
  }
}

fn Reference.judge_turn(edit self, all: [Transaction<Text>], sight: Sight, sound: [Sight]) {
  reader = all[sight.read.transaction]
  if reader.mark is not some(:turn(_, _)) { return }
  values = values_of(all, sight.read)
  commits = all.filter(other => follows(reader, other)).flat_map(it => appended(it.ops, sight.key))
  earlier_reads =
    sound.filter(other => other.key == sight.key and follows(reader, all[other.read.transaction]))
  if not values.has_all(Set.of(commits)) {
    @missing_commits.push(sight.read)
  } else if not earlier_reads.all(other => values.has_all(values_of(all, other.read))) {
    @going_back.push(sight.read)
  }
}

fn values_of(all: [Transaction<Text>], read: OpId) -> Set<Int> {
  :read(_, list) = all[read.transaction].ops[read.step] else panic("a sight is of a read")
  Set.of(list)
}

fn Reference.is_at_fault(self, read: OpId) -> Bool {
  @lacking_finals.has(read) or @missing_commits.has(read) or @going_back.has(read)
}

// `writers` is all the transactions that are known to have committed an append to the read's key.
fn Reference.add_bonds(edit self, sight: Sight, writers: [Size]) {
  reader = sight.read.transaction
  var later = copy writers
  for writer in sight.writers.filter(each => writers.has(each)) {
    @add_bond(writer, reader, :saw)
    later.retain(other => other != writer)
    for other in later { @add_bond(writer, other, :appended_before) }
  }

  for unseen in later {
    @add_bond(reader, unseen, if writers.has(reader) { :overwrote } else { :missed })
  }
}

fn Reference.add_bond(edit self, source: Size, target: Size, bond: Bond) {
  if source == target { return }
  edit strongest = @bonds.get_or_insert((source, target), bond)
  if Int(bond) < Int(strongest) { strongest = bond }
}

fn was_acknowledged_before(a: Transaction<Text>, b: Transaction<Text>) -> Bool {
  a.outcome is :committed
    and a.span is some(first)
    and b.span is some(second)
    and first.finished < second.started
}

// Node n is transaction n's commit. Only under snapshot isolation is its snapshot another node.
pub fn Reference.snapshot(self, level: Level, transaction: Size) -> Size {
  if level is :snapshot_isolation { @transaction_count + transaction } else { transaction }
}

// The graph of what has to precede what at a level, with an edge for every bond that it keeps.
pub fn Reference.graph_at(self, level: Level) -> Graph {
  var edges = List<(Int, Int)>()
  if level is :snapshot_isolation {
    for number in 0..@transaction_count { edges.push((@snapshot(level, number), number)) }
  }

  for (source, target), bond in @bonds {
    if not keeps(level, bond) { continue }
    edges.push(
      if bond is :missed {
        (@snapshot(level, source), target)
      } else {
        (source, @snapshot(level, target))
      }
    )
  }

  Graph.from_edges(@snapshot(level, @transaction_count), edges) else panic("every node is in range")
}

table keeps(level: Level, bond: Bond) -> Bool {
  :strict_serializable | _                     => true
  _                    | :finished_before      => false
  :read_committed      | :overwrote or :missed => false
  _                    | _                     => true
}

type WriterOf = Map<(Text, Int), Size>

fn writers_in(all: [Transaction<Text>]) -> WriterOf {
  var writer_of = WriterOf()
  for number, transaction in all {
    for op in transaction.ops {
      if op is :append(key, value) { writer_of[(key, value)] = number }
    }
  }

  writer_of
}

// Some transactions, and those that didn't abort that a chain of up to eight reads leads to.
fn with_chains(
  all: [Transaction<Text>],
  ends: [Outcome],
  writer_of: WriterOf,
  is_start: fn(Size) -> Bool,
) -> List<Size> {
  var known = Set.of(List<Size>.filled_by(all.size, number => number).filter(is_start))
  for _ in 0..8 {
    for op in known.keys().flat_map(number => all[number].ops) {
      :read(key, list) = op else continue
      writers = list.filter_map(value => writer_of.get((key, value)))
      known.extend(writers.filter(writer => ends[writer] is not :aborted))
    }
  }

  known.keys().sorted()
}

// Rebuilds the list from the transactions that it names, and returns none if that gives another.
fn sight_of(
  all: [Transaction<Text>],
  ends: [Outcome],
  writer_of: WriterOf,
  read: OpId,
  key: Text,
  list: [Int],
) -> Sight? {
  writers = Set.of(list.filter_map(value => writer_of.get((key, value))))
    .keys()
    .filter(writer => writer != read.transaction and ends[writer] is not :aborted)
  others = writers.flat_map(writer => appended(all[writer].ops, key))
  if list != others + appended(all[read.transaction].ops[..read.step], key) { return none }
  Sight { read, key, writers, length: others.size }
}

fn agrees_with_longest(sight: Sight, sights: [Sight]) -> Bool {
  var longest = sight.writers[..0], length = 0
  for other in sights {
    if other.key == sight.key and other.length > length {
      longest = other.writers
      length = other.length
    }
  }

  sight.writers == longest.first_items(sight.writers.size)
}

// The transactions of each tangle at a level. Under snapshot isolation, one may be in two tangles:
// by its snapshot, and by its commit.
pub fn Reference.tangles_at(self, level: Level) -> List<Set<Size>> {
  @graph_at(level)
    .strongly_connected_components()
    .to_lists()
    .filter(nodes => nodes.size > 1)
    .map(nodes => Set.of(nodes.map(node => Size(node % @transaction_count))))
}

// The weakest level that forbids a ring of transactions, or none if some neighbors have no bond.
pub fn Reference.level_of(self, ring: [Size]) -> Level? {
  var bonds = List<Bond>()
  for at, source in ring {
    bonds.push(try @bonds.get((source, ring[(at + 1) % ring.size])))
  }

  if bonds.has(:finished_before) { return :strict_serializable }
  for at, bond in bonds {
    if bond is :missed and bonds[(at + 1) % bonds.size] is :missed { return :serializable }
  }

  if bonds.has(:missed) or bonds.has(:overwrote) { :snapshot_isolation } else { :read_committed }
}

pub fn Reference.forbids(self, ring: [Size], level: Level) -> Bool {
  @level_of(ring) is some(weakest) and level.is_at_least(weakest)
}
