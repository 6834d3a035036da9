import isolation { Kind, Level, Transaction, check }
import random
import ../src/sources { Common }

test "a store is never accused at the level that it gives" (seed: u64, is_crowded: Bool) {
  options = if is_crowded { Options { live_keys: 2, max_steps: 6 } } else { Options {} }
  for level in Level.all {
    expect check(play(Game.new(level), 100, seed, options), level).is_empty()
  }
}

test "a store is caught at the next level up" {
  weak = each(0..3)
  claimed = Level.all[weak + 1]
  anomalies = check(play(Game.new(Level.all[weak]), 2000, seed: each(1, 2, 3)), claimed)
  expect not anomalies.is_empty() and anomalies.all(found => found.kind.level == claimed)
}

test "a store that loses any acknowledged deposit at the end is caught at every level" (seed: u64) {
  count = 50
  var all = copy play(Game.new(:strict_serializable), count, seed).transactions
  last_reads = all.split_off(count)
  chests = last_reads.filter(it => it.outcome is :committed).flat_map(it => it.ops)
  deposits = all.filter(it => it.outcome is :committed).flat_map(it => it.ops).filter_map(op => {
    :append(chest, item) = op else return none
    if chests.any(read => read is :read(its, _) and its == chest) { item } else { none }
  })

  var rng = random.new(seed), history = History<Chest>.new()
  lost = rng.choice(deposits) else return
  for transaction in all { history.add(transaction) }
  for transaction in last_reads {
    [:read(chest, items)] = transaction.ops else panic("a final read has one step")
    history.add(Transaction { ..transaction, ops: [:read(chest, items.filter(it => it != lost))] })
  }

  for level in Level.all {
    expect check(history, level).count(found => found.kind is :lost_append) == 1
  }
}

fn found_with(common: Common, level: Level) -> List<Kind> {
  var source = common.source()
  history = play_from(Game.new(level), 2000, 1, Options {}, () => source.next())
  check(history, :serializable).map(found => found.kind)
}

test "every common source shows a weak store's anomaly, and none in a strict store" {
  common = each(Common.all)
  expect found_with(common, :read_committed).has(:lost_update)
  expect found_with(common, :snapshot_isolation).has(:write_skew)
  expect found_with(common, :strict_serializable).is_empty()
}
