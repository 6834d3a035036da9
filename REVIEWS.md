# Reviews

## 2027-01-06, at 44a9340
Histories are written as in src/notation.tests: `x+1` appends 1 to x, `x=1,2` reads x as [1, 2], and
semicolons separate transactions, which commit unless they say otherwise.

### What was tried
All of it went through a separate program that imports the package.
- 300,000 random histories with spans, marks, timeouts and settlements, at each level. The 270,000
  small ones were compared with a newly written search of all commit orders. There was no panic and
  no false accusation, and each bad one that ended by reading every list was accused. In all of
  them, losses were named exactly once, marks only added anomalies, and descriptions gave the
  settlement of each transaction that they named.
- Eight shapes at sizes of 20,000 and 80,000, such as tied spans, values 2^40 apart, opposite orders
  on two keys, and a long cycle among many losses. Each took roughly linear time.
- Extreme Ints as values, clients, turns, times and numbers to settle; empty transactions; empty,
  non-ASCII and tuple keys; extreme `Options`; constant sources; and README.md's examples.
- On 2027-01-07, with a new caller: the bug below up to n = 8,000, and each gap, which all came out
  the same. Four settled shapes of 100,000 or more transactions took under 5 s each. Another 60,000
  small histories were compared at each level with a second search of all commit orders. There was
  no false accusation. Six bad ones passed, all at snapshot isolation and with unread appends (gap 4).

### Bug: describing takes quadratic time and space when a timed-out append is duplicated
**Input.** `y+1; y+2; y+3; y=1,2 x+4 timed_out; x=4,4,…,4`, with n copies of 4, and then n
transactions `y=3`. That's a store that kept retrying a timed-out append, while a replica diverged.
Check it, and describe each of its n + 1 anomalies.

**Right answer.** Short descriptions, in well under a second in all. NOTES.md's rule 7 says that
describing all that `check` returns takes roughly linear time, "however many witnesses cite one
list". README.md says that describing a witness "is quick however long the lists that it cites".

**What it did.** The anomalies are right, and `check` takes milliseconds. But each of the n
`incompatible_order` descriptions quotes all n copies, in its line "T3 timed out, but it committed:
T4 read x as [4, 4, 4, …".

| n | Time to describe | Text |
|-|-|-|
| 8,000 | 6.5 s | 194 MB |
| 16,000 | 26 s | 772 MB |
| 32,000 | 102 s | 3.1 GB |
| 100,000 | stopped after 570 s | |
| 100,000, with T3 committed or settled as committed | 0.07 s | 16 or 20 MB |

`x+1 y=7 y=7 … timed_out; x=1,1,…,1` does the same with n `garbage_read`s. It takes thousands of
copies of one value to hurt, so few users will meet it.

### Gaps for the owner to decide
README.md or NOTES.md allows each of these, so none is counted as a bug. Each was run, and each
could let a faulty store pass.
1. **A store can lose a commit that's settled as committed.**
   `x+1 settled:committed 1#1 0..1; x= 1#2 5..6; x= final 9..9` is clean at every level, since the
   commit might have come after the final read. A tester who saw it in the store's log before the
   final reads has no way to say so by settling. Even the loss of half of it is clean:
   `x+1 y+2 settled:committed; x=1 final; y= final`. `final_reads` gives that shape, with a
   transaction for each key, and final transactions don't follow each other.
2. **Read committed misses the loss of half of a timed-out commit that was read.**
   `x+1 y+2 timed_out; x=1; x=1 final; y= final` is clean at that level, even if T0 is settled as
   committed, though T1 shows that it committed before the final reads. From snapshot isolation up,
   it's a `stale_snapshot`, and not a `lost_append`.
3. **A timed-out transaction's read never shows that another committed,** even once the reader is
   known to have committed by a read of its own append.
   `x+1 y=2 timed_out; y+2 x=1 timed_out; x=1` is clean at every level, though no execution explains
   it. Reading y reveals that one. But `x+1 timed_out; x=1 y+2 timed_out; y=2; x= final; y=2 final`
   has lost x's 1, and is clean despite its final reads.
4. **Snapshot isolation misses a conflict between appends that nobody read,** with or without
   settlements. `x= y+1 z+2; y= x+3 z+4` is clean at that level, though the two overlap and both
   append to z. Reading z reveals it.

## 2027-01-07, at 69e0fa3
The code is as it was in the review above, so its bug and gaps still stand. The notation is the same.

### What was tried
All of it went through a separate program that imports the package.
- 60,000 generated workloads of up to 600 transactions, with interleaved clients, late commits and
  settlements. They ran against sound stores, and ones that drop, repeat, misplace or roll back
  appends, lag, or apply aborted transactions. There was no panic, and no sound store was accused.
  The weakest level accused was the same after shuffling a history, or joining it to a copy on other
  keys. The kinds were the same after renaming keys and values, and in 3,000 of them after padding
  each list to about 4,096. Earlier witnesses outlived settling as NOTES.md says.
- 60 million random witnesses, given to `verify` and `describe`. Neither panicked, and `check` had
  accused the history of each of the 845 that verified.
- Times for stores that split in two, forget or keep nothing, and for one hot key, transactions of
  2,000 steps and dense conflicts. That found the bug below.
- Bool, optional, list, variant and megabyte keys; tasks that add and settle at once; a copied
  history; the demo; and `stet release` of a caller. All were right.

### Bug: `check` takes quadratic time when many transactions conflict on a few keys
**Input.** Either of these, in which every transaction commits:
- A. n plans from `Workload<Int>`, with `Options { live_keys: 1, appends_per_key: none }` and
  `random.new(1)`, and then its final reads. The store acknowledges each commit and keeps nothing, so
  a read has only its own transaction's appends. Plan i has the span 2i..2i+1. Check it at
  `strict_serializable`. A store that freezes after 20 commits is as slow, up to the 200,000 tried.
- B. For each i below n, `[:read(i % 3, []), :append((i + 1) % 3, i)]`, with no spans or marks. Check
  it at `serializable`.

**Right answer.** The report in seconds. No list is long, so the history's size is linear in n.
SPEC.md lets classifying cycles cost more than linear time. But this is minutes of work on the
package's own workload, against a store with a plain fault. README.md has the time as roughly linear,
with about a minute for the slowest million that was tried, and NOTES.md gives up finding the
shortest cycle so as to avoid quadratic time.

**What it did.** It gave a `lost_update` and a `stale_read` for A, and a `write_skew` for B, which
are right. But doubling n takes about four times as long.

| n | A | A with 8 live keys | B |
|-|-|-|-|
| 100,000 | 3.2 s | 1.0 s | 3.9 s |
| 200,000 | 12 s | 3.5 s | 16 s |
| 400,000 | 58 s | 14 s | 64 s |
| 1,000,000 | 404 s | 79 s | 408 s |

At a million, A takes 1.3 s at `serializable`, and 2.2 s with the default `Options`.

### More gaps for the owner to decide
The documents allow each of these, so none is counted as a bug. Each was run.

5. **README.md's "Testing a store" passes a store that loses everything.** Empty its store just
   before the final reads, and it's still clean at every level, since the example gives them no mark
   or span. With `Mark.final`, it has 758 anomalies. Users are likely to copy that example. Nor does
   `strict_serializable` say that it had no spans to go on: `x+1; x=` is clean there.
6. **A final read that aborts or times out checks nothing, and nothing says so.**
   `x+1; x= final aborted` and `x+1; x= final timed_out` are clean at every level. Such a read has
   to be run again, but README.md's only advice is "Don't retry a plan".
7. **A transaction that aborts may be shown anything.** `x=9 aborted`, `x+1 aborted; x=1 aborted`
   and `x+1 y+1; x=1 y= aborted` are clean at every level. That matters to SPEC.md's game server,
   whose code acts on what it reads before it aborts.
8. **A store that merges concurrent appends is accused at snapshot isolation, of a read skew.**
   `y= x+1; x+2 y+3; x=2,1 y=3` gives one, though every read is of one snapshot. The description
   doesn't name the rule that was broken, which is that two that append to x can't overlap.
9. **A ring that's built for the purpose also takes quadratic time,** which a store is unlikely to
   produce. Take 4n transactions in a ring, in groups a, b, c, d, where e is the next group's a. Each
   dependency has a key of its own, and a further transaction that reads all of it. a misses b's
   append. b appends before c, c before d, and d before e. Then c misses e's append, and a and b
   each append before e, with five other writers ahead of e on each of those three keys. At
   `strict_serializable`, n = 1,000 takes 12 s, and n = 4,000 (104,000 transactions) takes 199 s. If
   c appends before e instead of missing it, that takes 1.8 s.
