// The cycles that need marks.
import ./anomaly { Level }
import ./notation { found_in }

fn unmarked(text: Str) -> Text {
  text.words().filter(word => not word.has('#') and word != "final").join(" ")
}

test "a cycle that needs the marks is reported from the weakest level that forbids it" {
  (text, weakest, kind) = each(
    ("1#1 x+1; 1#2 x+2; x=2,1", Level.read_committed, "causal_cycle"),
    ("1#1 x=1; 1#2 x+1", Level.read_committed, "causal_cycle"),
    ("1#1 x+1; 1#2 y=; 2#1 y+2; 2#2 x=", Level.snapshot_isolation, "stale_snapshot"),
    ("x+1 y+2 timed_out; x+3; final x=1,3; final y=", Level.snapshot_isolation, "stale_snapshot"),
    ("1#1 x+1; 1#2 y=; x= y+2", Level.serializable, "causal_write_skew"),
    ("1#1 x+1; 1#2 1..2; x= 3..4", Level.strict_serializable, "causal_real_time_cycle"),
    ("final 1..2; x+1 3..4", Level.strict_serializable, "causal_real_time_cycle"),
  )

  for level in Level.all {
    expect found_in(text, level) == if level.is_at_least(weakest) { kind } else { "" }
    expect found_in(unmarked(text), level) == ""
  }
}

test "a turn follows an acknowledged one, however those in between ended" {
  expect found_in("1#1 x+1; 1#2 y+3 {each("", "aborted", "timed_out")}; 1#3 x+2; x=2,1 ; y=")
    == "causal_cycle"
  expect found_in("1#1 x+1; 1#2 y+3 timed_out; 1#3 x+2; x=2,1 y=3") == "causal_cycle"
}

test "a timed-out turn may commit late, but not early" {
  expect found_in("1#1 x+1 timed_out; 1#2 x+2; x=2,1") == ""
  expect found_in("1#1 x+1; 1#2 x+2 timed_out; x=2,1") == "causal_cycle"
}

test "a cycle that's forbidden without the marks is reported once, under its own name" {
  expect found_in("1#1 x+1 y=1; 1#2 y+1 x=1") == "circular_information_flow"
  expect found_in("1#1 x= z=1; 1#2 x+1; x=1 y=; y+1 z+1") == "long_fork"
  expect found_in("1#1 x= y+1; 1#2 x+1 z=; z+1 y=") == "write_skew"
  expect found_in("1#1 x+1 1..2; 1#2 3..4; x= 5..6") == "stale_read"
}

test "a cycle that the marks make graver is reported under both names" {
  expect found_in("1#1 x+1 1..2; 1#2 x+2 3..4; x=2,1") == "causal_cycle time_travel"
  expect found_in("1#1 x= y=1; 1#2 x+1; y+1 x=1") == "causal_cycle read_skew"
}

test "a read that lacks what its mark promises still makes the cycles that need no marks" {
  expect found_in("x+1 y+1; final x=1 y=") == "lost_append read_skew"
  expect found_in("1#1 x+1 1..2; 1#2 x= 3..4") == "missed_own_commit stale_read"
}

test "a read that lacks what its mark promises shows no order to the cycles that need marks" {
  expect found_in("1#1 x+1; 1#2 x+2; final x=2,1") == "causal_cycle"
  expect found_in("1#1 x+1; 1#2 x+2; x+3; final x=2,1") == "lost_append"
  expect found_in("1#1 x+1; 1#2 x+2; 2#1 x+3; 2#2 x=2,1") == "missed_own_commit"
  expect found_in("1#1 x+1; 1#2 x+2; x+3; final x=2,1; x=2") == "causal_cycle lost_append"
}
