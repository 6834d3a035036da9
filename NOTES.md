# Notes

## Open questions
None.

## Rules that must always hold
1. A store is never accused falsely: no execution at an anomaly's level could explain its witness.
   A timed-out transaction may commit at any later time or never, unless its settlement says which.
   So a serial history that respects its marks and settlements is never accused.
2. Anyone can check a witness against the history alone, and a forged one is rejected. So is one
   whose chain of reads is broken or circular.
3. A transaction that's known to have committed before the final reads is named as lost, exactly
   once and at every level, if a final read that's acknowledged, or settled as committed, lacks any
   of its appends.
4. Every anomaly that a history gives without its marks is still reported with them.
5. No value is appended to a key twice, no two transactions have the same client and turn, and no
   final transaction appends. A refusal leaves the history unchanged.
6. Only a transaction that timed out is settled, and only once. It keeps its number and all that was
   recorded with it, including its outcome.
7. Inferring dependencies takes time roughly linear in the history's size. So do verifying and
   describing all that `check` returns, however many witnesses cite one list, however many clients,
   final reads and losses there are, and however long the chains. Settling takes constant time.
8. The same random numbers give the same transactions. Each choice takes one number, and depends on
   all before it, so to repeat a plan, give a new workload the same numbers from the start.
9. No source of numbers is refused, or makes the generator hang or panic. Whichever of its bits are
   random, each choice follows the options, and none can be told from the one before it.

## Other rules that a user would notice

### Recording
- `add` fails with `ReusedValue`, `ReusedTurn` or `FinalAppend`, and a bad mark is named ahead of a
  reused value. `settle` fails with `NoSuchTransaction`, `NotTimedOut` or `AlreadySettled`.
- A client or a turn may be any Int.
- `Plan.observed` leaves out unanswered reads, so a witness's steps count the recorded operations and
  not the plan's requests.

### Levels
- There is no read uncommitted level, since it lets a read show almost anything.
- Read committed allows appends that are buffered until the commit. So a transaction's read of its
  own append says nothing about where that append ends up.
- Spans that touch count as overlapping, and a timed-out transaction's finish time is ignored.

### Timeouts
- A chain may also start at a transaction that's settled as committed. It never passes through one
  that aborted or is settled as aborted, and a flawed read counts in it. A witness gives a shortest
  chain, and `verify` rejects one of more than eight sightings, even if they're true.
- Only a chain shows that a timed-out transaction committed before the final reads, and that chain
  goes on through any reader that's settled as committed. If a list merely has its append ahead of
  an acknowledged one, a final read that lacks another of its appends makes a cycle instead, from
  snapshot isolation up.
- A transaction that's settled as committed follows others, by its mark and by its span.
- Settling as aborted gives the report that recording an abort would have.
- A witness that was found before a transaction was settled still verifies, unless it needs one to
  have committed that's now settled as aborted.

### Reads
- Each flawed read is reported once: for its first bad value, or else for an append that it lacks,
  or else for its order. So is each read that disagrees with its key's longest, which is the first
  of those that have the most of other transactions' values. Neither kind is used to infer
  dependencies, blamed for going back on its client's earlier turns, or held against the later ones.
- Any other read that goes back on its client is reported once.
- A read that lacks what its mark promises gives no dependency to the cycles that need marks,
  whether or not a witness cites it. It still counts in a chain.

### Cycles
- Transactions that are all on cycles through each other, in a level's graph, form a tangle. It gives
  a witness at that level or a weaker one, and at most one of each of that level's kinds. So the
  number of anomalies isn't a count of the store's mistakes.
- That witness is the shortest that up to 32 searches find, once it's shortened. Where up to 32
  transactions have dependencies of one kind, each on a key of its own, it's their shortest cycle.
  A larger tangle needn't give its shortest, or one of every kind, since that could take quadratic
  time. One of 320 can give a witness of 320 steps, and not name a write cycle between two of them.
- Each step is the strongest dependency between its two transactions, so that the cycle gets its
  gravest name. Following by a mark is weaker than having read or appended after, and stronger than
  a miss or real time.
- A cycle needs the marks if, without them, the same ring of transactions isn't forbidden at its
  level. Such cycles are sought in tangles of their own, which the marks may have made larger. One
  that also holds a cycle that needs no marks may give only that cycle's witness.
- `check` panics if a level's graph would have more than 2^30 nodes or edges.

### Reports
- Anomalies are listed from the weakest level up, and then by their first transaction. For a
  `lost_append`, that's the one that lost it.
- A description gives each read of a chain. Its last lines say how each settled transaction that it
  names was settled, once each.
- `describe` quotes a list of more than eight values as its ends and the values that matter, each
  at its first two places. So no quote has more than eight.
