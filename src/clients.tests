import ./anomaly { Level }
import ./notation { op, report_of }

test "a client's read has to have its acknowledged commits, whatever order they're recorded in" {
  level = each(Level.all)
  expect report_of("1#5 x=; 1#2 y+2 aborted; 1#1 x+1; x=1", level)
    == [Evidence.missed_commit(op(0), op(2))]
  expect report_of("1#5 x=; 1#2 y+2 aborted; 1#1 x+1 timed_out; x=1", level).is_empty()
  expect report_of("2#5 x=; 1#2 y+2 aborted; 1#1 x+1; x=1", level).is_empty()
}

test "each read that misses commits is reported once" {
  expect report_of("1#1 x+1; 1#2 x+2; 1#3 x= x=1 x=1,2", :read_committed)
    == [Evidence.missed_commit(op(2), op(1)), :missed_commit(op(2, 1), op(1))]
}

test "a client's read has to have what its earlier turns read" {
  level = each(Level.all)
  expect report_of("x+1; 1#1 x=1; 1#2 x=", level) == [Evidence.went_back(op(2), op(0), op(1))]
  expect report_of("x+1; 1#2 x=1; 1#1 x=", level).is_empty()
}

test "a read is held to every earlier turn, and not just the last" {
  expect report_of("x+1; 1#1 x=1; 1#2 x=; 1#3 y=; 1#4 x=", each(Level.all))
    == [Evidence.went_back(op(2), op(0), op(1)), :went_back(op(4), op(0), op(1))]
}

test "a read isn't held to its own turn's reads, or to those of a turn that wasn't acknowledged" {
  expect report_of("x+1; 1#1 x=1 x=", :read_committed).is_empty()
  expect report_of("x+1; 1#1 x=1 y+2 timed_out; y=2; 1#2 x=", each(Level.all)).is_empty()
}

test "a read that both misses a commit and goes back is named for the commit" {
  expect report_of("x+1; 1#1 x=1; 1#2 x+2; 1#3 x=", each(Level.all))
    == [Evidence.missed_commit(op(3), op(2))]
}

test "a timed-out turn is held to its reads once it's known to have committed" {
  level = each(Level.all)
  expect report_of("1#1 x+1; 1#2 x= y+2 timed_out", level).is_empty()
  expect report_of("1#1 x+1; 1#2 x= y+2 timed_out; y=2", level)
    == [Evidence.missed_commit(op(1), op(0))]
}

test "a read that's flawed or disagrees is neither blamed nor held against a later one" {
  text = each(
    "1#1 x+1; 1#2 x=7",
    "1#1 x=7; 1#2 x=",
    "1#1 x+1; x+2; x=1; 1#2 x=2",
    "x+1; x+2; x=1; 1#1 x=2; 1#2 x=1",
  )

  expect report_of(text, each(Level.all)) is [:bad_read(_, _) | :disagreement(_, _, _, _)]
}

test "a read doesn't lack its own appends, even if an earlier turn read them" {
  went_back = report_of("1#1 x=1,2; 1#2 x+1 x=1 x+2 x=1,2", :read_committed)
    .filter(evidence => evidence is not :cycle(_))
  expect went_back == [Evidence.went_back(op(1, 1), op(1, 2), op(0))]
}
