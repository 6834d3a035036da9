import isolation { Kind, Level, check }
import ../src/sources { Common }

test "a store is never accused at the level that it gives" (seed: u64, is_crowded: Bool) {
  options = if is_crowded { Options { live_keys: 2, max_steps: 6 } } else { Options {} }
  for level in Level.all {
    expect check(play(Game.new(level), 100, seed, options), level).is_empty()
  }
}

test "a store is caught at the next level up" {
  weak = each(0..3)
  claimed = Level.all[weak + 1]
  anomalies = check(play(Game.new(Level.all[weak]), 2000, seed: each(1, 2, 3)), claimed)
  expect not anomalies.is_empty() and anomalies.all(found => found.kind.level == claimed)
}

fn found_with(common: Common, level: Level) -> List<Kind> {
  var source = common.source()
  history = play_from(Game.new(level), 2000, 1, Options {}, () => source.next())
  check(history, :serializable).map(found => found.kind)
}

test "every common source shows a weak store's anomaly, and none in a strict store" {
  common = each(Common.all)
  expect found_with(common, :read_committed).has(:lost_update)
  expect found_with(common, :snapshot_isolation).has(:write_skew)
  expect found_with(common, :strict_serializable).is_empty()
}
