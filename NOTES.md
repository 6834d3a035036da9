# Notes

## Open questions
None.

## Rules that must always hold
1. A store is never accused falsely: no execution at an anomaly's level could explain its witness.
2. Anyone can check a witness against the history alone, and a forged one is rejected. So is
   one whose chain of reads is broken or circular.
3. A serial history whose order respects its marks is never accused, whenever its timed-out
   transactions commit, if ever, so long as none is settled falsely.
4. Until it's settled, a transaction that timed out may have committed or not, and neither is held
   against the store.
5. No value is appended to a key twice, so every value that's read names one writer.
6. The same random numbers give the same transactions.
7. Inferring dependencies takes time roughly linear in the history's size. So do verifying and
   describing all that `check` returns, however many witnesses cite one list, and however many
   clients, final reads and losses there are, and however long the chains of timeouts.
8. The quality of a workload doesn't depend on which bits of the supplied numbers are random. Each
   choice follows the options, and none can be told from the one before it.
9. No source of numbers is refused, or makes the generator hang or panic.
10. A transaction that's known to have committed before the final reads is named as lost, exactly
    once and at every level, if an acknowledged final read lacks any of its appends.
11. Every anomaly that a history gives without its marks is still reported with them.
12. No two transactions have the same client and turn, and no final transaction appends.
13. Only a transaction that timed out is settled, and only once. It keeps its number and all that was
    recorded with it. A refusal leaves the history unchanged.
14. Settling one transaction takes about the same time however long the history is.

## Other rules that a user would notice
- There is no read uncommitted level, since it lets a read show almost anything.
- An aborted transaction's reads are never held against the store, since optimistic stores abort a
  transaction because of what it read.
- Read committed allows appends that are buffered until the commit. A transaction may read its own
  append on top of a state that another commit then extends, so such a read says nothing about where
  that append ends up.
- Under snapshot isolation the first committer wins, even between blind appends. A store that merges
  such appends may be accused at that level.
- A timed-out transaction that isn't settled, and that no chain of reads leads to, isn't held to its
  reads, and can't be part of a cycle. A witness gives a shortest chain. `verify` rejects a chain of
  more than eight sightings, even if they're true.
- A timed-out transaction's finish time is ignored, since it may commit later. Spans that touch count
  as overlapping.
- Settling as committed says that a transaction committed, and not when. So it isn't acknowledged,
  and nothing follows it by a mark or in real time (rule 3). It does follow others, so a final one's
  read can show a `lost_append`.
- A witness that was found before a transaction was settled still verifies, unless it needs one to
  have committed that's now settled as aborted.
- A description says how each settled transaction that it names was settled, once, in its last lines.
- Each flawed read is reported once: for its first bad value, or else for an append that it lacks,
  or else for its order. So is each read that disagrees with its key's longest, which is the first of
  those that have the most of other transactions' values. Neither is used to infer dependencies.
- Transactions that are all on cycles through each other, in a level's graph, form a tangle. It gives
  a witness at that level or a weaker one, and at most one of each of that level's kinds. That's the
  shortest that up to 32 searches find, after any transaction whose neighbors depend on each other
  directly has been dropped, unless it would then take a stronger level to forbid the cycle. So the
  number of anomalies isn't a count of the store's mistakes.
- A large tangle needn't give its shortest cycle, or one of every kind, since finding those could
  take quadratic time. The store is still accused, but a tangle of 320 can give a witness of 320
  steps, and not name a write cycle between two of them.
- Each step of a cycle is the strongest dependency between its two transactions, so that the cycle
  gets its gravest name.
- A client or a turn may be any Int. A transaction with a bad mark and a reused value is refused for
  its mark.
- Only reads show that a timed-out transaction committed before the final reads, though they may be
  flawed. If a list only has its append ahead of an acknowledged one, and no such read has any of
  its appends, a final read that lacks one makes a cycle instead, from snapshot isolation up.
- A read that's flawed, or disagrees with its key's longest, is neither blamed for going back on its
  client's earlier turns nor held against the later ones. The longest read itself is both.
- A cycle needs the marks if, without them, the same ring of transactions isn't forbidden at its
  level. Such cycles are sought in tangles of their own, which the marks may have made larger. One
  that also holds a cycle that needs no marks may give only that cycle's witness.
- Those tangles take no dependency from a read that lacks what its mark promises, whether or not a
  witness cites it. Like a flawed read, it can still show that a timed-out transaction committed.
- In a cycle, following by a mark is weaker than having read or appended after, and stronger than a
  miss or real time.
- Anomalies are listed from the weakest level up, and then by their first transaction. For a
  `lost_append`, that's the one that lost it.
- `describe` quotes a list of more than eight values as its ends and the values that matter, each
  at its first two places. So no quote has more than eight.
- Each choice takes one number, and depends on all that the workload was given before it. So to
  repeat a plan, give a new workload the same numbers from the start.
- `Plan.observed` leaves out unanswered reads, so a witness's steps count the recorded operations and
  not the plan's requests.
- `check` panics if a level's graph would have more than 2^30 nodes or edges.
