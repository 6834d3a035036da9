# Notes

## Open questions
- SPEC.md leaves the levels to the builder. They are read committed, snapshot isolation,
  serializable and strict serializable. Read uncommitted is left out, since it lets a read show
  almost anything.
- Is a transaction that aborted owed consistent reads? Here it isn't, since optimistic stores abort
  a transaction because of what it read. Its reads are never held against the store.

## Rules that must always hold
1. A store is never accused falsely: no execution at an anomaly's level could explain its witness.
2. Anyone can check a witness against the history alone, and a forged one is rejected.
3. A serial history is never accused.
4. A transaction that timed out may have committed or not, and neither is held against the store.
5. No value is appended to a key twice, so every value that's read names one writer.
6. The same random numbers give the same transactions.
7. Inferring dependencies takes time roughly linear in the history's size.
