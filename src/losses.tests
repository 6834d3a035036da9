import random
import ../isolation { check }
import ./anomaly { Evidence, Level }
import ./drawn/parts { recorded }
import ./drawn/serial { run_in_turn }
import ./history { Mark, Transaction }
import ./model { Lists, before_finals_in }
import ./notation { op, report_of }

test "a transaction is named once, however much it lost and however many final reads show it" {
  expect report_of("x+1 y+2; final x=; final y=; final x=", each(Level.all))
    == [Evidence.lost(op(1), op(0), none)]
}

test "nothing is lost without the mark, or unless both ends were acknowledged" {
  text = each(
    "x+1 y+2; x=; y=",
    "x+1 y+2 timed_out; final x=; final y=",
    "x+1 y+2 aborted; final x=; final y=",
    "x+1 y+2; final x= timed_out; final y= timed_out",
    "x+1 y+2; final x= aborted",
  )

  expect report_of(text, each(Level.all)).is_empty()
}

test "a timed-out append is owed once a transaction that isn't final has read it" {
  level = each(Level.all)
  expect report_of("x+1 timed_out; x=1; final x=", level) == [Evidence.lost(op(2), op(0), op(1))]
  expect report_of("x+1 timed_out; final x=1; final x=", level).is_empty()
  expect report_of("x+1 timed_out; final x=1; x=1; final x=", level)
    == [Evidence.lost(op(3), op(0), op(2))]
}

test "every append of a timed-out commit is owed once any was read, so half of it can't vanish" {
  (ending, level) = (each("timed_out", "settled:committed"), each(Level.all))
  expect report_of("x+1 y+2 {ending}; x=1; x=1 final; y= final", level)
    == [Evidence.lost(op(3), op(0, 1), op(1))]
  expect report_of("x+1 y+2 {ending}; x=1; x= final; y= final", level)
    == [Evidence.lost(op(2), op(0), op(1))]
}

test "a timeout loses nothing if it's settled as aborted, or may commit between two final reads" {
  level = each(Level.all)
  expect report_of("x+1 y+2 settled:aborted; x=1; x=1 final; y= final", level)
    == [Evidence.bad_read(op(1), :aborted(op(0))), :bad_read(op(2), :aborted(op(0)))]
  ending = each("timed_out", "settled:committed")
  expect report_of("x+1 y+2 {ending}; x=1 final; y= final", level).is_empty()
}

test "an append is owed for a timed-out reader's sake, once that one is owed" {
  expect report_of("x+1 timed_out; x=1 y+2 timed_out; y=2; final x=", each(Level.all))
    == [Evidence.lost(op(3), op(0), op(1))]
}

test "an aborted append that was read isn't lost" {
  expect report_of("x+1 aborted; x=1; final x=", each(Level.all))
    == [Evidence.bad_read(op(1), :aborted(op(0)))]
}

test "a final read that disagrees with another still shows a loss" {
  expect report_of("x+1; x=1; x+2; final x=2", each(Level.all))
    == [Evidence.lost(op(3), op(0), none), :disagreement(op(3), op(2), op(1), op(0))]
}

test "a flawed final read still shows a loss, though its list is as long as it should be" {
  expect report_of("x+1; x+2; final x=2,2", each(Level.all))
    == [Evidence.lost(op(2), op(0), none), :bad_read(op(2), :duplicate(2))]
}

test "each final read may show other losses" {
  expect report_of("x+1; x+2; x+3; final x=1,2,3; final x=1,2; final x=1", each(Level.all))
    == [Evidence.lost(op(5), op(1), none), :lost(op(4), op(2), none)]
}

test "a flawed read still shows that a timed-out transaction committed before the final reads" {
  expect report_of("x+1 y+2 timed_out; x=1,7; y= final", each(Level.all))
    == [Evidence.lost(op(2), op(0, 1), op(1)), :bad_read(op(1), :garbage(7))]
}

test "a final read that aborts or times out checks nothing, and one that's run again does" {
  (text, level) = ("x+1; x= final aborted; x= final timed_out", each(Level.all))
  expect report_of(text, level).is_empty()
  expect report_of("{text}; x= final", level) == [Evidence.lost(op(3), op(0), none)]
}

test "a crash that loses any of a commit that was acknowledged or seen is named, at every level" (
  seed: u64,
) {
  var rng = random.new(seed), state = Lists()
  all = run_in_turn(edit rng, edit state)
  owed = before_finals_in(all)

  // A value's tens are its transaction's number.
  var damaged = Set<Size>(), finals = List<Transaction<Text>>()
  for key, list in state {
    kept = list.filter(_ => rng.chance(0.8))
    for value in list.filter(each => not kept.has(each)) { damaged.add(value / 10) }
    finals.push(Transaction { ops: [:read(key, kept)], outcome: :committed, mark: Mark.final })
  }

  for level in Level.all {
    named = check(recorded(all + finals), level).filter_map(found => {
      if found.witness.evidence is :lost(_, append, _) { append.transaction } else { none }
    })

    expect named == damaged.intersection(owed).keys().sorted()
  }
}
