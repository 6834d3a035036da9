// A slow, plain statement of what a history shows. Unlike the model, it takes polynomial time, so
// it can judge a long history. It calls nothing of the checker's.
import ./history { History, Op, OpId, Transaction }

pub data Reference {
  // The reads that are impossible by themselves, and those that disagree with their key's longest.
  flawed: List<OpId> = [],
  disagreeing: List<OpId> = [],
}

// A flawless read, and the other transactions whose appends it has, in its list's order.
data Sight { read: OpId, key: Text, writers: List<Size>, length: Size }

pub fn reference_for(history: History<Text>) -> Reference {
  all = history.transactions
  writer_of = writers_in(all)
  known = known_commits(all, writer_of)
  var reference = Reference {}, sights = List<Sight>()
  for transaction in known {
    for step, op in all[transaction].ops {
      :read(key, list) = op else continue
      read = OpId { transaction, step }
      match sight_of(all, writer_of, read, key, list) {
        some(sight) => sights.push(sight)
        none => reference.flawed.push(read)
      }
    }
  }

  for sight in sights {
    if not agrees_with_longest(sight, sights) { reference.disagreeing.push(sight.read) }
  }

  reference
}

type WriterOf = Map<(Text, Int), Size>

fn writers_in(all: [Transaction<Text>]) -> WriterOf {
  var writer_of = WriterOf()
  for number, transaction in all {
    for op in transaction.ops {
      if op is :append(key, value) { writer_of[(key, value)] = number }
    }
  }

  writer_of
}

// Those that were reported as committed, and those that timed out but were seen by one that was.
fn known_commits(all: [Transaction<Text>], writer_of: WriterOf) -> List<Size> {
  var seen = Set<Size>()
  for transaction in all {
    if transaction.outcome is not :committed { continue }
    for op in transaction.ops {
      if op is :read(key, list) {
        seen.extend(list.filter_map(value => writer_of.get((key, value))))
      }
    }
  }

  List<Size>.filled_by(all.size, number => number).filter(number => match all[number].outcome {
    :committed => true
    :timed_out => seen.has(number)
    :aborted => false
  })
}

// Rebuilds the list from the transactions that it names, and returns none if that gives another.
fn sight_of(
  all: [Transaction<Text>],
  writer_of: WriterOf,
  read: OpId,
  key: Text,
  list: [Int],
) -> Sight? {
  writers = Set.of(list.filter_map(value => writer_of.get((key, value))))
    .keys()
    .filter(writer => writer != read.transaction and all[writer].outcome is not :aborted)
  others = writers.flat_map(writer => appended(all[writer].ops, key))
  if list != others + appended(all[read.transaction].ops[..read.step], key) { return none }
  Sight { read, key, writers, length: others.size }
}

fn appended(ops: [Op<Text>], key: Text) -> List<Int> {
  ops.filter_map(op => if op is :append(its_key, value) and its_key == key { value } else { none })
}

fn agrees_with_longest(sight: Sight, sights: [Sight]) -> Bool {
  var longest = sight.writers[..0], length = 0
  for other in sights {
    if other.key == sight.key and other.length > length {
      longest = other.writers
      length = other.length
    }
  }

  sight.writers == longest.first_items(sight.writers.size)
}
