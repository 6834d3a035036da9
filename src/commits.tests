// What settling a timed-out transaction does to a report.
import ../isolation { check, verify }
import ./anomaly { Level }
import ./history { Settlement }
import ./notation { found_in, history_of, names_at, op, report_of, transaction_of }

// The names of what's found at each level, from the weakest up.
fn by_level(history: History<Text>) -> List<Text> {
  Level.all.map(level => names_at(history, level))
}

const clean: List<Text> = ["", "", "", ""]

test "a read of an append that's settled as aborted is an aborted read" {
  level = each(Level.all)
  unsettled = history_of("x+1 timed_out; x=1")
  var committed = copy unsettled, aborted = copy unsettled
  committed.settle(0, :committed)
  aborted.settle(0, :aborted)
  expect check(unsettled, level).is_empty() and check(committed, level).is_empty()

  [found] = check(aborted, level) else panic("not one")
  expect found.kind is :aborted_read and found.witness.evidence == :bad_read(op(1), :aborted(op(0)))
  expect not verify(unsettled, found) and not verify(committed, found)
}

test "a write skew that nobody read is found once both sides are settled as committed" {
  var history = history_of("x= y+1 timed_out; y= x+2 timed_out")
  expect by_level(history) == clean
  history.settle(0, :committed)
  expect by_level(history) == clean
  history.settle(1, :committed)
  expect by_level(history) == ["", "", "write_skew", "write_skew"]
}

test "a transaction is held to its reads if it's settled as committed, and not if as aborted" {
  expect by_level(history_of("x=9 {each("timed_out", "settled:aborted")}")) == clean
  expect by_level(history_of("x=9 settled:committed")) == List<Text>.filled(4, "garbage_read")
  expect found_in("x=9 y+1 settled:aborted; y=1") == "aborted_read"
}

test "a settlement counts against a transaction that's added later" {
  var history = history_of("x= x+1 timed_out")
  history.settle(0, :committed)
  history.add(transaction_of("x= x+2"))
  expect by_level(history) == ["", "lost_update", "lost_update", "lost_update"]
}

test "a read by a transaction that's settled as committed shows that another committed" {
  expect found_in("x=9 y+1 timed_out; y=1 settled:committed") == "garbage_read"
  expect found_in("x=9 y+1 timed_out; y=1 settled:aborted") == ""
}

test "nothing follows a transaction that's settled as committed, since it may have done so late" {
  text = each(
    "x+1 1..2 settled:committed; x= 3..4",
    "1#1 x+1 settled:committed; 1#2 x=",
    "1#1 x+1 settled:committed; 1#2 x+2; x=2,1",
    "x+1; 1#1 x=1 settled:committed; 1#2 x=",
    "x+1 settled:committed; final x=",
    "x+1 settled:committed; final x=; final x=1",
    "x+1 timed_out; x=1 settled:committed; final x=",
  )

  expect found_in(text) == ""
}

test "a transaction that's settled as committed follows others, by its span and by its mark" {
  expect found_in("x+1 1..2; x= 3..4 settled:committed") == "stale_read"
  expect found_in("1#1 x+1; 1#2 x= settled:committed") == "missed_own_commit"
  expect found_in("x+1; 1#1 x=1; 1#2 x= settled:committed") == "non_monotonic_read"
  expect found_in("x+1; final x= settled:committed") == "lost_append"
  expect found_in("x+1; final x= settled:committed; final x=") == "lost_append"
  expect found_in("x+1 y+2 timed_out; x=1; final y= settled:committed") == "lost_append"
  expect found_in("x+1 y+2 timed_out; x+3; final x=1,3; final y= settled:committed")
    == "stale_snapshot"
  expect found_in("x+1; final x= settled:aborted") == ""
}

test "an append that was read can still be lost, unless it's settled as aborted" {
  level = each(Level.all)
  expect report_of("x+1 settled:committed; x=1; final x=", level)
    == [Evidence.lost(op(2), op(0), op(1))]
  expect report_of("x+1 settled:aborted; x=1; final x=", level)
    == [Evidence.bad_read(op(1), :aborted(op(0)))]
}

test "a witness outlasts settling, unless it needs a commit that's settled as aborted" {
  var history = history_of(each("x=9 y+1 timed_out; y=1", "x+1 timed_out; x=1; final x="))
  [found] = check(history, :read_committed) else panic("not one")
  settlement = each(Settlement.all)
  history.settle(0, settlement)
  expect verify(history, found) == (settlement is :committed)
}
