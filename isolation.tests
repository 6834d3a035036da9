import random
import ./src/model { can_explain, random_history }
import ./src/notation { history_of, op }

// The names of what's found at the strongest level.
fn found_in(text: Str) -> Text {
  check(history_of(text), :strict_serializable).map(found => found.kind.name).join(" ")
}

test "a read that's impossible by itself is named" {
  expect found_in("x=1; y+1") == "garbage_read"
  expect found_in("x+1; x=1,1") == "duplicate_value"
  expect found_in("x+1 aborted; x=1") == "aborted_read"
  expect found_in("x+1 x+2; x=1") == "intermediate_read"
  expect found_in("x+1 x+2; x=2") == "intermediate_read"
  expect found_in("x=1 x+1") == "future_read"
  expect found_in("x+1 x=") == "missed_own_append"
  expect found_in("x+1 x+2; x=2,1") == "reordered_appends"
  expect found_in("x+1 x+2 x=2,1") == "reordered_appends"
  expect found_in("x+1 x=1,2; x+2") == "reordered_appends"
  expect found_in("x+1 x+3; x+2; x=1,2,3") == "write_cycle"
}

test "a transaction sees its own appends as it makes them" {
  expect found_in("x+1; x=1 x+2 x=1,2 x+3 x=1,2,3; x=1,2,3") == ""
}

test "a transaction that may not have committed isn't held to its reads" {
  expect found_in("x=7 y+1 {each("aborted", "timed_out")}; y=") == ""
}

test "a timed-out transaction is held to its reads once its append has been seen" {
  [found] = check(history_of("x=7 y+1 timed_out; y=1"), :read_committed) else panic("not one")
  expect found.witness.evidence == :bad_read(op(0), :garbage(7))
  expect found.witness.sightings == Map.of_pairs([(0, Sighting { read: op(1), append: op(0, 1) })])
}

test "each read that isn't a prefix of the longest is named" {
  expect found_in("x+1; x+2; x=1; x=2") == "incompatible_order"
  expect found_in("x+1; x+2; x+3; x=2,1; x=1,2,3; x=1") == "incompatible_order"
}

// The weakest level that the model can't explain a history at.
fn first_broken(text: Str) -> Level? {
  Level.all.first_where(level => not can_explain(history_of(text), level))
}

test first_broken {
  "x+1 1..2; x=1 3..4" => none
  "x+1 1..2; x= 3..4"  => :strict_serializable
  "x= y+1; y= x+1"     => :serializable
  "x= x+1; x= x+2"     => :snapshot_isolation
  "x+1 y+1; x=1 y="    => :snapshot_isolation
  "x+1 aborted; x=1"   => :read_committed
}

test "no execution at an anomaly's level explains its history" (seed: u64) {
  var rng = random.new(seed)
  for round in 0..40 {
    history = random_history(edit rng, round % 2 == 0)
    for found in check(history, :strict_serializable) {
      expect not can_explain(history, found.kind.level)
    }
  }
}
