import ./anomaly { Kind, Level }
import ./notation { history_of }
import ./search { find_anomalies }

fn described(text: Str) -> Text {
  history = history_of(text)
  find_anomalies(history, :strict_serializable).map(found => describe(history, found)).join("\n")
}

// What follows the heading.
fn details(text: Str) -> Text {
  described(text).lines()[1..].map(line => line.trim()).join(" ")
}

test "a cycle has a line for each step, and one for each timed-out transaction" {
  expect described("x= y+1; y= x+2 timed_out; x=2") == """
    write skew, which serializable forbids:
      T0 precedes T1: T0 read x as [], which lacks T1's 2.
      T1 precedes T0: T1 read y as [], which lacks T0's 1.
      T1 timed out, but it committed: T2 read x as [2], which has T1's 2.
    """
}

test "each kind of dependency is explained" {
  expect described("x+1; x= x+2; x=1,2") == """
    lost update, which snapshot isolation forbids:
      T0 precedes T1: T2 read x as [1, 2], so T0's 1 came before T1's 2.
      T1 precedes T0: T1 read x as [], which lacks T0's 1, and appended 2 to it.
    """
  expect described("x=1 1..2; x+1 3..4") == """
    time travel, which strict serializable forbids:
      T0 precedes T1: T0 finished at 2, and T1 began at 3.
      T1 precedes T0: T0 read x as [1], which has T1's 1.
    """
}

test "reads that disagree are both quoted" {
  expect described("x+1; x+2; x=1,2; x=2") == """
    incompatible order, which read committed forbids:
      T3 read x as [2], so T1's 2 came before T0's 1.
      T2 read x as [1, 2], so T0's 1 came before T1's 2.
    """
}

test details {
  "x=1"                   => "T0 read x as [1], which has 1, though nobody appended it."
  "x+1; x=1,1"            => "T1 read x as [1, 1], which has 1 more than once."
  "x+1 aborted; x=1"      => "T1 read x as [1], which has T0's 1, though T0 aborted."
  "x+1 x+2; x=1"          => "T1 read x as [1], which has T0's 1 but lacks T0's 2."
  "x=1 x+1"               => "T0 read x as [1], which has T0's 1 before it was appended."
  "x+1 x="                => "T0 read x as [], which lacks T0's 1, which was already appended."
  "x+1 x+2; x=2,1"        => "T1 read x as [2, 1], which has T0's 2 before T0's 1, and not after."
  "x+1 x+3 x=1,2,3; x+2"  => "T0 read x as [1, 2, 3], which has T0's 1 before T1's 2, and not after."
  "x+1 x+3; x+2; x=1,2,3" => "T2 read x as [1, 2, 3], which has T1's 2 between T0's 1 and T0's 3."
}

test "another history's anomaly isn't explained" {
  found = find_anomalies(history_of("x=1"), :read_committed)[0]
  expect describe(history_of("x+1"), found) == "a witness that this history doesn't bear out"
}

test "a long list is cut down to its ends and the values that matter" {
  expect details("x+1 x+2 x+3 x+4 x+5 x+6 x+7 x+8 x+9; x=1,2,3,5,4,6,7,8,9")
    == "T1 read x as [1, ..., 5, 4, ..., 9], which has T0's 5 before T0's 4, and not after."
}

test "a value that's repeated is quoted at its first two places" {
  expect details("x+1 x+2 x+3; x=1,2,3,2,2,2,2,2,2,3")
    == "T1 read x as [1, 2, ..., 2, ..., 3], which has 2 more than once."
}

test "a list of eight is quoted in full" {
  expect details("x=1,2,3,4,5,6,7,8")
    == "T0 read x as [1, 2, 3, 4, 5, 6, 7, 8], which has 1, though nobody appended it."
}

test "a list is quoted in the same way, whether or not it's long enough to be indexed" {
  size = each(9, 4096, 4097)
  appends = List.filled_by(size - 1, n => "x+{n}").join(" ")
  rest = List.filled_by(size - 3, n => "{n + 2}").join(",")
  expect details("{appends}; x=0,1,{rest},1")
    == "T1 read x as [0, 1, ..., 1], which has 1 more than once."
}

fn many(word: Str, separator: Str) -> Text { List.filled(1000, Text(word)).join(separator) }

test "a description stays short however often a list repeats a timed-out append" {
  (text, kind) = each(
    (
      "y+1; y+2; y+3; y=1,2 x+4 timed_out; x={many("4", ",")}; {many("y=3", ";")}",
      Kind.incompatible_order,
    ),
    ("x+1 {many("y=7", " ")} timed_out; x={many("1", ",")}", Kind.garbage_read),
  )

  history = history_of(text)
  anomalies = find_anomalies(history, each(Level.all))
  expect anomalies.size == 1001
  expect anomalies.count(found => found.kind is :duplicate_value) == 1
  expect anomalies.count(found => found.kind == kind) == 1000
  expect anomalies.map(found => describe(history, found).size).max() is some(size) and size < 1000
}

test "a loss says why the append was owed" {
  expect described("x+1; final x=") == """
    lost append, which read committed forbids:
      T0 was acknowledged, and T1 is final.
      T1 read x as [], which lacks T0's 1.
    """
  expect described("x+1 timed_out; x=1; final x=") == """
    lost append, which read committed forbids:
      T0 timed out, but it committed: T1 read x as [1], which has T0's 1.
      T1 was acknowledged, and T2 is final.
      T2 read x as [], which lacks T0's 1.
    """
}

test "a loss of half of a commit cites the read of the other half" {
  expect described("x+1 y+2 timed_out; x=1; x=1 final; y= final") == """
    lost append, which read committed forbids:
      T0 timed out, but it committed: T1 read x as [1], which has T0's 1.
      T1 was acknowledged, and T3 is final.
      T3 read y as [], which lacks T0's 2.
    """
}

test "a chain has a line for each read" {
  expect described("x+1 z=9 timed_out; x=1 y+2 timed_out; y=2; x= final; y=2 final") == """
    garbage read, which read committed forbids:
      T0 read z as [9], which has 9, though nobody appended it.
      T0 timed out, but it committed: T1 read x as [1], which has T0's 1.
      T1 timed out, but it committed: T2 read y as [2], which has T1's 2.
    lost append, which read committed forbids:
      T0 timed out, but it committed: T1 read x as [1], which has T0's 1.
      T1 timed out, but it committed: T2 read y as [2], which has T1's 2.
      T2 was acknowledged, and T3 is final.
      T3 read x as [], which lacks T0's 1.
    """
}

test "a client's read is explained by its turns" {
  expect described("7#5 x= y+2 timed_out; 7#1 x+1; y=2") == """
    missed own commit, which read committed forbids:
      T1 was acknowledged as client 7's turn 1, and T0 is its turn 5.
      T0 read x as [], which lacks T1's 1.
      T0 timed out, but it committed: T2 read y as [2], which has T0's 2.
    """
  expect described("x+1; 7#3 x=1; 7#4 x=") == """
    non monotonic read, which read committed forbids:
      T1 read x as [1], which has T0's 1.
      T1 was acknowledged as client 7's turn 3, and T2 is its turn 4.
      T2 read x as [], which lacks T0's 1.
    """
}

test "a cycle's step names the marks that it rests on" {
  expect described("7#1 x+1; 7#2 x+2; x=2,1") == """
    causal cycle, which read committed forbids:
      T0 precedes T1: T0 was acknowledged as client 7's turn 1, and T1 is its turn 2.
      T1 precedes T0: T2 read x as [2, 1], so T1's 2 came before T0's 1.
    """
  expect described("x+1 y+2 timed_out; x+3; final y=; final x=1,3") == """
    stale snapshot, which snapshot isolation forbids:
      T0 precedes T1: T3 read x as [1, 3], so T0's 1 came before T1's 3.
      T1 precedes T2: T1 was acknowledged, and T2 is final.
      T2 precedes T0: T2 read y as [], which lacks T0's 2.
      T0 timed out, but it committed: T3 read x as [1, 3], which has T0's 1.
    """
}

test "a description says how each settled transaction that it names was settled" {
  expect described("x= y+1 settled:committed; y= x+2 settled:committed; z+1 settled:aborted") == """
    write skew, which serializable forbids:
      T0 precedes T1: T0 read x as [], which lacks T1's 2.
      T1 precedes T0: T1 read y as [], which lacks T0's 1.
      T0 timed out, and was settled as committed.
      T1 timed out, and was settled as committed.
    """
  expect described("x+1 settled:aborted; x=1 settled:committed") == """
    aborted read, which read committed forbids:
      T1 read x as [1], which has T0's 1, though T0 aborted.
      T0 timed out, and was settled as aborted.
      T1 timed out, and was settled as committed.
    """
}

test "a description gives the settlement of a reader that only shows that another committed" {
  expect described("x=9 y+1 timed_out; y=1 settled:committed") == """
    garbage read, which read committed forbids:
      T0 read x as [9], which has 9, though nobody appended it.
      T0 timed out, but it committed: T1 read y as [1], which has T0's 1.
      T1 timed out, and was settled as committed.
    """
}

// The description of a history's only anomaly.
fn described_at(text: Str, level: Level) -> Text {
  history = history_of(text)
  [found] = find_anomalies(history, level) else panic("not one")
  describe(history, found)
}

test "a loss's chain comes first, and goes on through a reader that's settled as committed" {
  text = "x+1 timed_out; x=1 y+2 settled:committed; y=2; x= final"
  expect described_at(text, each(Level.all)) == """
    lost append, which read committed forbids:
      T0 timed out, but it committed: T1 read x as [1], which has T0's 1.
      T1 timed out, but it committed: T2 read y as [2], which has T1's 2.
      T2 was acknowledged, and T3 is final.
      T3 read x as [], which lacks T0's 1.
      T1 timed out, and was settled as committed.
    """
}

test "a timed-out turn's chain comes last, and the writer that it missed needs none" {
  text = "x+1 timed_out; 1#1 x=1; 1#2 x= y+2 timed_out; y=2 z+3 timed_out; z=3"
  expect described_at(text, each(Level.all)) == """
    non monotonic read, which read committed forbids:
      T1 read x as [1], which has T0's 1.
      T1 was acknowledged as client 1's turn 1, and T2 is its turn 2.
      T2 read x as [], which lacks T0's 1.
      T2 timed out, but it committed: T3 read y as [2], which has T2's 2.
      T3 timed out, but it committed: T4 read z as [3], which has T3's 3.
    """
}
