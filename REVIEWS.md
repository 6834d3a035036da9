# Reviews

## 2027-01-06, at 44a9340
Histories are written as in src/notation.tests: `x+1` appends 1 to x, `x=1,2` reads x as [1, 2], and
semicolons separate transactions, which commit unless they say otherwise.

### What was tried
All of it went through a separate program that imports the package.
- 300,000 random histories with spans, marks, timeouts and settlements, at each level. The 270,000
  small ones were compared with a newly written search of all commit orders. There was no panic and
  no false accusation, and each bad one that ended by reading every list was accused. In all of
  them, losses were named exactly once, marks only added anomalies, and descriptions gave the
  settlement of each transaction that they named.
- Eight shapes at sizes of 20,000 and 80,000, such as tied spans, values 2^40 apart, opposite orders
  on two keys, and a long cycle among many losses. Each took roughly linear time.
- Extreme Ints as values, clients, turns, times and numbers to settle; empty transactions; empty,
  non-ASCII and tuple keys; extreme `Options`; constant sources; and README.md's examples.
- On 2027-01-07, with a new caller: the bug below up to n = 8,000, and each gap, which all came out
  the same. Four settled shapes of 100,000 or more transactions took under 5 s each. Another 60,000
  small histories were compared at each level with a second search of all commit orders. There was
  no false accusation. Six bad ones passed, all at snapshot isolation and with unread appends (gap 4).

### Bug: describing takes quadratic time and space when a timed-out append is duplicated
**Input.** `y+1; y+2; y+3; y=1,2 x+4 timed_out; x=4,4,…,4`, with n copies of 4, and then n
transactions `y=3`. That's a store that kept retrying a timed-out append, while a replica diverged.
Check it, and describe each of its n + 1 anomalies.

**Right answer.** Short descriptions, in well under a second in all. NOTES.md's rule 7 says that
describing all that `check` returns takes roughly linear time, "however many witnesses cite one
list". README.md says that describing a witness "is quick however long the lists that it cites".

**What it did.** The anomalies are right, and `check` takes milliseconds. But each of the n
`incompatible_order` descriptions quotes all n copies, in its line "T3 timed out, but it committed:
T4 read x as [4, 4, 4, …".

| n | Time to describe | Text |
|-|-|-|
| 8,000 | 6.5 s | 194 MB |
| 16,000 | 26 s | 772 MB |
| 32,000 | 102 s | 3.1 GB |
| 100,000 | stopped after 570 s | |
| 100,000, with T3 committed or settled as committed | 0.07 s | 16 or 20 MB |

`x+1 y=7 y=7 … timed_out; x=1,1,…,1` does the same with n `garbage_read`s. It takes thousands of
copies of one value to hurt, so few users will meet it.

### Gaps for the owner to decide
README.md or NOTES.md allows each of these, so none is counted as a bug. Each was run, and each
could let a faulty store pass.
1. **A store can lose a commit that's settled as committed.**
   `x+1 settled:committed 1#1 0..1; x= 1#2 5..6; x= final 9..9` is clean at every level, since the
   commit might have come after the final read. A tester who saw it in the store's log before the
   final reads has no way to say so by settling. Even the loss of half of it is clean:
   `x+1 y+2 settled:committed; x=1 final; y= final`. `final_reads` gives that shape, with a
   transaction for each key, and final transactions don't follow each other.
2. **Read committed misses the loss of half of a timed-out commit that was read.**
   `x+1 y+2 timed_out; x=1; x=1 final; y= final` is clean at that level, even if T0 is settled as
   committed, though T1 shows that it committed before the final reads. From snapshot isolation up,
   it's a `stale_snapshot`, and not a `lost_append`.
3. **A timed-out transaction's read never shows that another committed,** even once the reader is
   known to have committed by a read of its own append.
   `x+1 y=2 timed_out; y+2 x=1 timed_out; x=1` is clean at every level, though no execution explains
   it. Reading y reveals that one. But `x+1 timed_out; x=1 y+2 timed_out; y=2; x= final; y=2 final`
   has lost x's 1, and is clean despite its final reads.
4. **Snapshot isolation misses a conflict between appends that nobody read,** with or without
   settlements. `x= y+1 z+2; y= x+3 z+4` is clean at that level, though the two overlap and both
   append to z. Reading z reveals it.
