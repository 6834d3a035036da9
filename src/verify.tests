import ./anomaly { Evidence, Kind, Sighting }
import ./notation { history_of, op }

fn accepts(text: Str, evidence: Evidence, sightings: [Sighting] = []) -> Bool {
  witness = Witness { evidence, sightings: Map.of(sightings, it => (it.append.transaction, it)) }
  verify(history_of(text), Anomaly { kind: evidence.kind(), witness })
}

// The read is the first step of the first transaction.
fn shows_flaw(text: Str, flaw: Flaw) -> Bool { accepts(text, :bad_read(op(0), flaw)) }

test shows_flaw {
  "x=1; y+1", :garbage(1)                                         => true
  "x=1; x+1 timed_out", :garbage(1)                               => false
  "x=1 aborted", :garbage(1)                                      => false
  "x=1 timed_out", :garbage(1)                                    => false
  "x=1 settled:committed", :garbage(1)                            => true
  "x=1 settled:aborted", :garbage(1)                              => false
  "x=1,1; x+1", :duplicate(1)                                     => true
  "x=1,2; x+1 x+2", :duplicate(1)                                 => false
  "x=1; x+1 aborted", :aborted(op(1))                             => true
  "x=1; x+1 timed_out", :aborted(op(1))                           => false
  "x=1; x+1 settled:aborted", :aborted(op(1))                     => true
  "x=1; x+1 settled:committed", :aborted(op(1))                   => false
  "x=1; y+1 aborted", :aborted(op(1))                             => false
  "x=1; x+1 x+2", :partial(op(1), op(1, 1))                       => true
  "x=1; x+1 y+2", :partial(op(1), op(1, 1))                       => false
  "x=1; x+1; x+2", :partial(op(1), op(2))                         => false
  "x=1 x+1", :future(op(0, 1))                                    => true
  "x= x+1", :own_missing(op(0, 1))                                => false
  "x=2,1; x+1 x+2", :reordered(op(1, 1), op(1))                   => true
  "x=1,2; x+1 x+2", :reordered(op(1, 1), op(1))                   => false
  "x=2,1; x+1; x+2", :reordered(op(2), op(1))                     => false
  "x=1,2,3; x+1 x+3; x+2", :interleaved(op(1), op(2), op(1, 1))   => true
  "x=1,3,2; x+1 x+3; x+2", :interleaved(op(1), op(2), op(1, 1))   => false
  "x=1,2,3; x+1 x+2 x+3", :interleaved(op(1), op(1, 1), op(1, 2)) => false
}

test "two reads disagree only about committed values" {
  evidence = Evidence.disagreement(op(0, 1), op(2), op(1), op(3))
  expect accepts("y= x=1; x=2; x+1; x+2", evidence)
  expect accepts("y= x=1,2; x=2,1; x+1; x+2", evidence)
  expect not accepts("y= x=1; x=1,2; x+1; x+2", evidence)
  expect not accepts("y= x=1; x=2 aborted; x+1; x+2", evidence)
  expect not accepts("x+1 x=1; x=2,1; x+2", :disagreement(op(0, 1), op(0), op(1), op(2)))
}

test "a read has to end with its transaction's earlier appends" {
  expect accepts("x+1 x=", :bad_read(op(0, 1), :own_missing(op(0))))
  expect not accepts("x+1 x=1", :bad_read(op(0, 1), :future(op(0))))
  expect accepts("x+1 x=1,2; x+2", :bad_read(op(0, 1), :reordered(op(0), op(1))))
  expect not accepts("x+1 x=2,1; x+2", :bad_read(op(0, 1), :reordered(op(1), op(0))))
}

const skew = Evidence.cycle([:missed(op(0), op(1, 1)), :missed(op(1), op(0, 1))])

test "a cycle has to be true, and has to join up" {
  expect accepts("x= y+1; y= x+1", skew)
  expect not accepts("x=1 y+1; y= x+1", skew)
  expect not accepts("x= y+1; y= x+1", :cycle([:missed(op(0), op(1, 1))]))
  expect not accepts("x= x+1", :cycle([:missed(op(0), op(0, 1))]))
  expect not accepts("x= y+1; y= x+1", :cycle([]))
}

test "an anomaly can't be passed off as a worse one" {
  kind = each(Kind.all)
  named = Anomaly { kind, witness: Witness { evidence: skew } }
  expect verify(history_of("x= y+1; y= x+1"), named) == (kind is :write_skew)
}

test "a timed-out transaction only counts once a committed one has seen it" {
  sighting = Sighting { read: op(2), append: op(1, 1) }
  expect accepts("x= y+1; y= x+1 timed_out; x=1", skew, [sighting])
  expect not accepts("x= y+1; y= x+1 timed_out; x=1", skew)
  expect not accepts("x= y+1; y= x+1 timed_out; x=", skew, [sighting])
  expect not accepts("x= y+1; y= x+1 timed_out; x=1 timed_out", skew, [sighting])
  expect accepts("x= y+1; y= x+1 timed_out; x=1 settled:committed", skew, [sighting])
  expect not accepts("x= y+1; y= x+1 timed_out; x=1 settled:aborted", skew, [sighting])
}

// In each of these histories, T1 read T0's append to x, and T2 read T1's append to y.
const of_first = Sighting { read: op(1), append: op(0) }
const of_second = Sighting { read: op(2), append: op(1, 1) }
const garbage = Evidence.bad_read(op(0, 1), :garbage(9))

test "a chain of sightings counts, in any order, if it starts at a commit and passes no abort" {
  text = "x+1 z=9 timed_out; x=1 y+2 timed_out; y=2 {each("", "final", "settled:committed")}"
  expect accepts(text, garbage, [of_first, of_second])
  expect accepts(text, garbage, [of_second, of_first])
}

test "a broken chain is rejected" {
  whole = "x+1 z=9 timed_out; x=1 y+2 timed_out; y=2"
  expect not accepts(whole, garbage, [each(of_first, of_second)])
  broken = each(
    "x+1 z=9 timed_out; x= y+2 timed_out; y=2",
    "x+1 z=9 timed_out; x=1 y+2 timed_out; y=",
    "x+1 z=9 timed_out; x=1 y+2 aborted; y=2",
    "x+1 z=9 timed_out; x=1 y+2 settled:aborted; y=2",
    "x+1 z=9 timed_out; x=1 y+2 timed_out; y=2 timed_out",
    "x+1 z=9 timed_out; x=1 y+2 timed_out; y=2 aborted",
    "x+1 z=9 timed_out; x=1 y+2 timed_out; y=2 settled:aborted",
  )

  expect not accepts(broken, garbage, [of_first, of_second])
}

test "a circular chain is rejected" {
  expect not accepts("x+1 z=9 x=1 timed_out", garbage, [Sighting { read: op(0, 2), append: op(0) }])
  back = Sighting { read: op(0, 2), append: op(1, 1) }
  ending = each("timed_out", "settled:committed")
  expect not accepts("x+1 z=9 y=2 timed_out; x=1 y+2 {ending}", garbage, [of_first, back])
  expect not accepts("x+1 z=9 y=2 timed_out; x=1 y+2 {ending}; ; final x=", loss, [of_first, back])
}

const loss = Evidence.lost(op(3), op(0), op(1))

test "a loss's chain has to start at an acknowledged transaction that isn't final" {
  pair = "x+1 timed_out; x=1 y+2 {each("timed_out", "settled:committed")}"
  expect accepts("{pair}; y=2; final x=", loss, [of_second])
  expect not accepts("{pair}; y=2; final x=", loss)
  start = each("final", "settled:committed", "timed_out", "aborted")
  expect not accepts("{pair}; y=2 {start}; final x=", loss, [of_second])
}

test "a false sighting is rejected, even if the evidence doesn't need it" {
  expect not accepts("x= y+1; y= x+1", skew, [Sighting { read: op(9), append: op(8) }])
}

test "a transaction only precedes another in real time if its commit was acknowledged first" {
  stale = Evidence.cycle([:finished_before(0, 1), :missed(op(1), op(0))])
  sighting = Sighting { read: op(2), append: op(0) }
  expect accepts("x+1 1..2; x= 3..4", stale)
  expect not accepts("x+1 1..3; x= 3..4", stale)
  expect not accepts("x+1; x= 3..4", stale)
  expect not accepts("x+1 1..2 timed_out; x= 3..4; x=1", stale, [sighting])
  expect not accepts("x+1 1..2 settled:committed; x= 3..4", stale)
}

test "evidence that cites the wrong operations, or ones that don't exist, is rejected" {
  wrong = each(
    Dependency.missed(op(0, 1), op(1, 1)),
    Dependency.missed(op(0), op(1)),
    Dependency.missed(op(0, 7), op(1, 1)),
    Dependency.appended_before(op(1), op(0), op(1, 1)),
    Dependency.appended_before(op(1), op(0, 1), op(1, 7)),
    Dependency.overwrote(op(0), op(1, 1), op(0, 1)),
  )

  expect not accepts("x= y+1; y= x+1", :cycle([wrong, :missed(op(1), op(0, 1))]))
  expect not accepts("1..2", :cycle([:finished_before(0, 7), :finished_before(7, 0)]))
}

// The first transaction's append is lost to the second's read.
fn shows_loss(text: Str, seen_by: OpId?) -> Bool { accepts(text, :lost(op(1), op(0), seen_by)) }

test shows_loss {
  "x+1; final x=", none                                   => true
  "x+1; x=", none                                         => false
  "1#1 x+1; 1#2 x=", none                                 => false
  "x+1; final x=1", none                                  => false
  "x+1; final y=", none                                   => false
  "x+1; final x= timed_out", none                         => false
  "x+1; final x= settled:committed", none                 => true
  "x+1; final x= settled:aborted", none                   => false
  "x+1 settled:committed; final x=", none                 => false
  "x+1 timed_out; final x=; x=1 settled:committed", op(2) => false
  "x+1 aborted; final x=", none                           => false
  "x+1 timed_out; final x=; x=1", none                    => false
  "x+1 timed_out; final x=; x=1", op(2)                   => true
  "x+1 timed_out; final x=; x=", op(2)                    => false
  "x+1 timed_out; final x=; final x=1", op(2)             => false
  "x+1 timed_out; final x=; x=1 timed_out", op(2)         => false
  "x+1 aborted; final x=; x=1", op(2)                     => false
  "x+1 timed_out; final x=", op(2)                        => false
  "x+1 y+2 timed_out; final x=; y=2", op(2)               => true
  "x+1 y+2 settled:committed; final x=; y=2", op(2)       => true
  "x+1 y+2 settled:aborted; final x=; y=2", op(2)         => false
  "x+1 y+2 timed_out; final x=; final y=2", op(2)         => false
  "x+1 y+2 timed_out; final x=; y=3; y+3", op(2)          => false
  "x+1 y+2 timed_out; final x=; z=2; z+2", op(2)          => false
}

fn shows_missed_commit(text: Str) -> Bool { accepts(text, :missed_commit(op(0), op(2))) }

test shows_missed_commit {
  "1#5 x=; 1#2 y+2 aborted; 1#1 x+1; x=1"           => true
  "1#5 x=; 1#2 y+2 aborted; 1#1 x+1 timed_out; x=1" => false
  "2#5 x=; 1#2 y+2 aborted; 1#1 x+1; x=1"           => false
  "1#5 x=; ; 1#6 x+1"                               => false
  "1#5 x=; ; x+1"                                   => false
  "1#5 x=1; ; 1#1 x+1"                              => false
  "1#5 x= timed_out; ; 1#1 x+1"                     => false
  "final x=; ; 1#1 x+1"                             => false
}

fn shows_going_back(text: Str) -> Bool { accepts(text, :went_back(op(2), op(0), op(1))) }

test shows_going_back {
  "x+1; 1#1 x=1; 1#2 x="           => true
  "x+1; 1#2 x=1; 1#1 x="           => false
  "x+1; 2#1 x=1; 1#2 x="           => false
  "x+1; 1#1 x=; 1#2 x="            => false
  "x+1; 1#1 x=1; 1#2 x=1"          => false
  "x+1; 1#1 x=1; 1#2 y="           => false
  "x+1; 1#1 x=1 timed_out; 1#2 x=" => false
  "x+1; 1#1 x=1; 1#2 x= aborted"   => false
  "x+1; 1#1 x=1; final x="         => false
}

test "a step of a cycle only follows by marks that say so" {
  cycle = Evidence.cycle([:followed_by(0, 1), :appended_before(op(2), op(1), op(0))])
  expect accepts("1#1 x+1; 1#2 x+2; x=2,1", cycle)
  (first, second) = each(("1#2", "1#1"), ("1#1", "2#2"), ("1#1", ""), ("", "1#2"), ("", ""))
  expect not accepts("{first} x+1; {second} x+2; x=2,1", cycle)
  expect not accepts("1#1 x+1 timed_out; 1#2 x+2; x=2,1", cycle, [
    Sighting { read: op(2), append: op(0) },
  ])
  expect not accepts("final; final", :cycle([:followed_by(0, 1), :followed_by(1, 0)]))
  expect not accepts("; final", :cycle([:followed_by(7, 1), :followed_by(1, 7)]))
}
