import isolation { Level, check }

test "a store is never accused at the level that it gives" (seed: u64, is_crowded: Bool) {
  options = if is_crowded { Options { live_keys: 2, max_steps: 6 } } else { Options {} }
  for level in Level.all {
    expect check(play(Game.new(level), 100, seed, options), level).is_empty()
  }
}

test "a store is caught at the next level up" {
  weak = each(0..3)
  claimed = Level.all[weak + 1]
  anomalies = check(play(Game.new(Level.all[weak]), 2000, seed: each(1, 2, 3)), claimed)
  expect not anomalies.is_empty() and anomalies.all(found => found.kind.level == claimed)
}
