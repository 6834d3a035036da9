# isolation
Tests whether a transactional store isolates transactions as it claims. It generates transactions that read lists and append unique values, under keys of your own type. You run them, and report what each saw and how it ended. It then names the anomalies, each with a witness that you can check against the history.

Add it to a project with `stet add PATH/TO/THIS/FOLDER you/isolation`.

## Checking a history
```stet
import you/isolation { History, Transaction, check, describe }

fn main() {
  var history = History<Text>.new()
  history.add(Transaction { ops: [:read("x", []), :append("y", 1)], outcome: :committed })
  history.add(Transaction { ops: [:read("y", []), :append("x", 2)], outcome: :timed_out })
  history.add(Transaction { ops: [:read("x", [2])], outcome: :committed })
  for found in check(history, :serializable) { Console.print(describe(history, found)) }
}
```
```text
write skew, which serializable forbids:
  T0 precedes T1: T0 read x as [], which lacks T1's 2.
  T1 precedes T0: T1 read y as [], which lacks T0's 1.
  T1 timed out, but it committed: T2 read x as [2], which has T1's 2.
```
An empty result means only that nothing was found. `verify(history, anomaly)` checks any anomaly's witness, and uses nothing of the search. `describe` needs a key type that's `Shown`.

## Testing a store
```stet
import random
import you/isolation { History, Mark, Plan, Transaction, Workload, check, describe }

fn key_of(number: Int) -> Text { "list-{number}" }

// Your code goes here. This store runs one transaction at a time, so it passes.
fn run(edit store: Map<Text, List<Int>>, plan: Plan<Text>, mark: Mark? = none) -> Transaction<Text> {
  var lists = List<List<Int>>()
  for request in plan.requests {
    match request {
      :append(key, value) => store.get_or_insert(key, []).push(value)
      :read(key) => lists.push(store.get(key) else [])
    }
  }

  plan.observed(lists, :committed, mark: mark)
}

fn main() {
  var workload = Workload<Text>.new(key_of), rng = random.new(1)
  var store = Map<Text, List<Int>>(), history = History<Text>.new()
  for _ in 0..1000 { history.add(run(edit store, workload.next(() => rng.next()))) }

  // Let the store recover first. Without the mark, a store that has lost everything would pass.
  for plan in workload.final_reads() { history.add(run(edit store, plan, Mark.final)) }

  anomalies = check(history, :serializable)
  Console.print("{anomalies.size} anomalies")
  for found in anomalies { Console.print(describe(history, found)) }
}
```
demo/ does the same with interleaved players, aborts and timeouts, against stores at four levels. `Options` sets how many keys are in use, how long transactions are, the share of reads, and when a key is replaced by a fresh one.

Any source of numbers will do if at least 16 neighboring bits of each are random, wherever those lie. So will a linear congruential generator with a full period of 2^32 or more. A source with no chance in it, such as a constant, isn't refused, and still gives valid plans, though they may be useless.

The verdict is only as true as the history:
- Start with empty lists, and record every transaction that was sent, in any order.
- Report `:aborted` only if the transaction certainly took no effect. If in doubt, report `:timed_out`, and settle it if you find out later.
- Don't retry a plan. Take the next one, since a history refuses a value that its key has already been given.
- For strict serializability, give each transaction a `Span`, from one clock that all clients share. One without a span isn't held to real time.

## Transactions that timed out
One that timed out may have committed or not, and is held to nothing until a chain of reads shows that it did. It counts as committed once any transaction that counts as committed has read one of its appends. So a chain starts at a transaction that was reported or settled as committed, and never passes through one that aborted or is settled as aborted. The witness and its description give each read.

Chains are followed for up to eight reads, which keeps a report's size linear. A transaction that only a longer chain leads to stays in doubt.

## Settling a transaction that timed out
If the store's log or a late reply tells you how one ended, settle it by its number, at any time.
```stet
import you/isolation { History, Transaction, check, describe }

fn main() {
  var history = History<Text>.new()
  writer = history.add(Transaction { ops: [:append("x", 1)], outcome: :timed_out })
  history.add(Transaction { ops: [:read("x", [1])], outcome: :committed })
  history.settle(writer, :aborted)
  for found in check(history, :read_committed) { Console.print(describe(history, found)) }
}
```
```text
aborted read, which read committed forbids:
  T1 read x as [1], which has T0's 1, though T0 aborted.
  T0 timed out, and was settled as aborted.
```
- Settled as `:aborted`, it took no effect, and its own reads aren't held against the store.
- Settled as `:committed`, it's held to its reads and can be part of a cycle, even if nobody has read its appends. It still isn't acknowledged, since it may have committed at any later time.

A settlement is taken on trust, so a wrong one can get a sound store accused. The transaction keeps all that was recorded with it, so `history.outcome(writer)` is still `:timed_out`, and `history.settlement(writer)` says how it was settled. `settle` takes constant time. It refuses a number that the history doesn't have (`NoSuchTransaction`), a transaction that didn't time out (`NotTimedOut`), and one that's already settled (`AlreadySettled`).

## Holding a store to its commits
Without a clock, no level says that a read is up to date. So a store could drop a commit that it acknowledged, or hide it from the client that made it. To catch that, give a transaction one of two marks.
```stet
import you/isolation { History, Mark, Plan, Transaction, check, describe }

fn main() {
  var history = History<Text>.new()
  history.add(Transaction { ops: [:append("x", 1)], outcome: :committed, mark: Mark.turn(7, 1) })
  history.add(Transaction { ops: [:read("x", [])], outcome: :committed, mark: Mark.turn(7, 2) })

  // A plan takes its mark as it's recorded. Those of `final_reads` don't get one by themselves.
  last = Plan<Text> { requests: [:read("x")] }
  history.add(last.observed([[]], :committed, mark: Mark.final))
  for found in check(history, :read_committed) { Console.print(describe(history, found)) }
}
```
```text
lost append, which read committed forbids:
  T0 was acknowledged, and T2 is final.
  T2 read x as [], which lacks T0's 1.
missed own commit, which read committed forbids:
  T0 was acknowledged as client 7's turn 1, and T1 is its turn 2.
  T1 read x as [], which lacks T0's 1.
```
"Acknowledged" means reported as `:committed`. Marks are taken on trust, as spans are, so a wrong one can get a sound store accused.

| Mark | Give it only if | The transaction then follows |
|-|-|-|
| `Mark.turn(client, turn)` | The client began it after its lower turns had ended or timed out. Turns may have gaps, and be added in any order | That client's acknowledged lower turns |
| `Mark.final` | It began after the store had recovered, and every transaction that isn't final had ended or timed out | Every acknowledged transaction that isn't final |

`add` refuses a second transaction with the same client and turn (`ReusedTurn`), and a final one that appends (`FinalAppend`). Nothing follows a timed-out transaction, which may commit late, even between two final reads. Settling it doesn't change that.

If T follows S and commits, it commits after S. At read committed, each of T's reads has every value that S appended to that key or read there. A final read also has every append of a timed-out transaction that committed before the final reads. That's one with any append that was read by an acknowledged transaction that isn't final, or by a timed-out one that itself committed before the final reads. Those chains are followed for up to eight reads too. From snapshot isolation up, T's snapshot includes S's commit. Marks only add to a report, and these are the anomalies that they can add:

| Anomaly | Forbidden from | What it is |
|-|-|-|
| `lost_append` | `read_committed` | A final read that's acknowledged, or settled as committed, lacks an acknowledged append. Or it lacks any append of a timed-out transaction that committed before the final reads, and isn't settled as aborted. It's reported once for each transaction that lost anything |
| `missed_own_commit` | `read_committed` | A client's read lacks an append by a turn that it follows |
| `non_monotonic_read` | `read_committed` | A client's read isn't that, but lacks a value that a turn that it follows read from that key |
| `causal_cycle` | `read_committed` | A cycle that needs the marks, and has no missed append |
| `stale_snapshot` | `snapshot_isolation` | One that has a missed append, and isn't a write skew |
| `causal_write_skew` | `serializable` | One that has a write skew's two misses in a row |
| `causal_real_time_cycle` | `strict_serializable` | One that needs the spans too |

A client's read is reported once, and not if it's already flawed or disagrees with another. A read that's at fault in one of the first three ways isn't used for these cycles.

## Levels and anomalies
At every level, transactions commit in some order, and a list is their appends in that order. A read returns the list as of some earlier commit, followed by its own transaction's appends so far. Each row also forbids the anomalies in the rows above it.

| Level | What else it promises | Anomalies |
|-|-|-|
| `read_committed` | Nothing | `garbage_read`, `duplicate_value`, `aborted_read` (G1a), `intermediate_read` (G1b), `future_read`, `missed_own_append`, `reordered_appends`, `incompatible_order`, `write_cycle` (G0), `circular_information_flow` (G1c) |
| `snapshot_isolation` | A transaction reads one snapshot, and two that append to the same key don't overlap | `lost_update`, `read_skew` (G-single, which includes a non-repeatable read), `long_fork` (G-nonadjacent) |
| `serializable` | The snapshot is the state just before the transaction's own commit | `write_skew` (G2-item) |
| `strict_serializable` | A transaction that was acknowledged precedes all that began later | `stale_read`, `time_travel` |

src/execution.stet defines the levels exactly, and src/anomaly.stet the witnesses.

Inferring dependencies takes time roughly linear in the history's size. A million of the demo's transactions took under 3 s to record, check and describe when clean, and 9 s with 150,000 anomalies. The slowest shapes that were tried, such as a cycle through all of a million transactions, took about a minute. A million lost appends took under 7 s, even with a chain of eight reads each. A million transactions that all conflict on one key, or on three, took under 5 s to check.

Shortening a cycle can still take quadratic time on a shape that's built for the purpose. The ring in REVIEWS.md took 8 s at 26,000 transactions, and 199 s at 104,000.

Verifying or describing a witness is quick however long the lists that it cites, since a history indexes each list of over 4,096 values. That doubles the memory that those lists take.

## What's proved
The proofs rule out false accusations. They don't say that any anomaly is found, so a clean report proves nothing. They take the history as true, with its spans, marks and settlements. They also take the levels as src/execution.stet defines them. That those definitions allow all that a sound store may do is only tested.
- If `verify` accepts a witness, however it was made, no store that keeps that level or a stronger one could have given the history. A transaction that timed out may have committed late or never. Once it's settled, it ended as it was settled, though its commit may still have been late. This covers witnesses with chains of reads, and losses of part of a commit. `verify` never panics.
- So `check` never accuses a store falsely. Nor does it accuse transactions that ran one at a time, in an order that respects their marks and settlements, and at the strict level their spans. This is checked on every call: `check` verifies each witness, and would panic rather than return a bad one.
- A history never has two appends of one value to a key, two transactions with one client and turn, or a final one that appends. `add` refuses a transaction only if it would break one of those rules, and then changes nothing. Otherwise it stores the transaction as it's given, and changes no settlement.
- `settle` accepts exactly the transactions that timed out and aren't yet settled. It records that one settlement as it's given, and changes no other, nor anything that a transaction was recorded with. A refusal changes nothing.
- A workload never gives the same value twice, and each plan from `next` has from one to `max_steps` requests. The compiler checks that it reads no clock or random source of its own. That `final_reads` covers every key is only tested.
- `Plan.observed` records the outcome, the span and the mark as they're given, every append, and each answered read with its own list, all in the plan's order and with nothing added. It fails exactly when there are more lists than reads, or fewer for a transaction that committed.

Two steps of the search for cycles are proved too. The rest of it is only tested, including what feeds these steps and what uses their answers.
- The step that orders transactions by real time puts each before every one that began after it finished. Which transactions' spans count is only tested.
- Among transactions that all depend on each other, a level's search may find several cycles of a kind that first appears at that level. It keeps the shortest of those. Finding and shortening them is only tested, and so is deciding which of them need marks.

The proofs are checked with sample key types and sources of numbers, and not with yours. The key types are Text, Int and a record.

## What's only tested
- That anomalies are found, and that `check` doesn't panic. The proofs would hold if it found nothing.
  - On random histories of up to six transactions that end by reading every list, with marks or without, it accuses exactly those that a search of all commit orders can't explain (src/model.tests). So it does with settlements, if the appends that are settled as committed have all been read.
  - On random histories of up to 120, it agrees with a plain reference that works out the dependency between every pair (src/reference.tests). It reports the same bad reads, each level's graph has the same paths, and every group of cycles gives a witness.
  - On marked histories of up to 83, it names the same lost transactions and the same clients' reads as that reference, each once. Taking the marks off removes only the anomalies that need them.
  - Both comparisons with the reference cover settled histories too. Settling a transaction as aborted gives the report that recording it as aborted would have.
  - They also cover histories in which most replies are lost, where chains of reads decide who committed. Chains of up to eight reads are followed, and `verify` rejects a witness with a broken or circular one (src/sightings.tests, src/verify.tests).
  - When a store drops values at random after a serial run, exactly the damaged transactions that committed before the final reads are named as lost (src/losses.tests).
  - At 100,000 transactions, it finds the number and kind of anomalies that were planted (the scripts in test/).
- That the proofs' levels allow every execution that the search of commit orders finds.
- That each step of a cycle is the strongest dependency there is, and that no transaction could be dropped from it without making the anomaly milder. Where up to 32 transactions have dependencies of one kind, each on a key of its own, the witness is their shortest cycle. In general a shorter one may exist.
- That the time is roughly linear. For each of 50 written shapes, and 40 drawn shapes of conflict on a few keys, those scripts fail if a history of 100,000 transactions or steps takes over ten times as long as 100 histories of 1,000. They time recording, settling and checking, both with and without describing every anomaly. That catches a quadratic step on those shapes, and not a constant slowdown. Two histories of a million conflicts each have to be checked in under a minute.
- That the generator's choices of lengths, keys and operations follow the options, and that none can be told from the one before it. This is tested statistically, with 16 random bits at any position and with generated congruential generators (src/workload.tests). With six common sources, the demo's lost updates and write skews are found (demo/players.tests).
- That the example in "Testing a store" passes its sound store, and names what that store loses if it's emptied or drops one value before the final reads (test/readme.sh). The demo catches a dropped value too.
- That a refusal gives the right reason.
- An anomaly's name within its level, and the wording of witnesses, which includes saying how a transaction was settled, and quoting at most eight values of a list.
