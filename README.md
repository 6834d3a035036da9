# isolation
This package tests whether a store isolates its transactions as it claims. It makes up transactions that read lists and append unique values to them, under keys of your own type. You run those against your store, and record what each one saw and how it ended. That record is the *history*.

A list shows the order of its appends, so the package can work out which transactions must have come before which. It reports each *anomaly*, which is something that the store's isolation level forbids, such as a lost update. Each anomaly has a *witness*, which points to the reads and appends that show it. A store that keeps its level, as defined below, is never accused, but a clean report means only that nothing was found.

Add it to a project with `stet add PATH/TO/THIS/FOLDER you/isolation`.

## Testing a store
A `Workload` gives you *plans*, which are transactions that are yet to be run. Run each one, and add what happened to a `History`. End with the *final reads*, which read every list, and then call `check` with the level that your store claims.
```stet
import random
import you/isolation { History, Mark, Plan, Transaction, Workload, check, describe }

fn key_of(number: Int) -> Text { "list-{number}" }

// Your code goes here. This store runs one transaction at a time, so it passes.
fn run(edit store: Map<Text, List<Int>>, plan: Plan<Text>, mark: Mark? = none) -> Transaction<Text> {
  var lists = List<List<Int>>()
  for request in plan.requests {
    match request {
      :append(key, value) => store.get_or_insert(key, []).push(value)
      :read(key) => lists.push(store.get(key) else [])
    }
  }

  plan.observed(lists, :committed, mark: mark)
}

fn main() {
  var workload = Workload<Text>.new(key_of), rng = random.new(1)
  var store = Map<Text, List<Int>>(), history = History<Text>.new()
  for _ in 0..1000 { history.add(run(edit store, workload.next(() => rng.next()))) }

  // Let the store recover first. Without the mark, a store that has lost everything would pass.
  for plan in workload.final_reads() { history.add(run(edit store, plan, Mark.final)) }

  anomalies = check(history, :serializable)
  Console.print("{anomalies.size} anomalies")
  for found in anomalies { Console.print(describe(history, found)) }
}
```
This prints `0 anomalies`. The program in demo/ does the same with interleaved players, aborts and timeouts. `Options` sets how many keys are in use, how long transactions are, the share of reads, and when a key is replaced by a fresh one.

Any source of numbers will do if at least 16 neighboring bits of each are random. So will a linear congruential generator with a full period of 2^32 or more. A constant gives valid plans too, though they may be useless.

### Recording what happened
The package trusts the history, so a mistake in it can get a sound store accused.
- Start with empty lists, and record every transaction that you sent, in any order.
- Report `:committed` if the store told you so. Such a transaction is called *acknowledged*.
- Report `:aborted` only if the transaction certainly took no effect. If in doubt, report `:timed_out`.
- Don't retry a plan that appends, since a history refuses a value that its key has already been given. Take the next plan instead.
- A final read that aborts or times out checks nothing, so run it again.
- An aborted transaction's reads aren't checked, since many stores abort a transaction because of what it read. If your code acts on such reads, this package won't tell you that they were wrong.
- To test strict serializability, give each transaction a *span*, which is the times when it began and ended. All clients have to use the same clock. A transaction without a `Span` isn't held to real time.

## Reading a report
`describe` puts a witness into words, if your key type is `Shown`. T0 is the first transaction that you added, T1 is the second, and so on.
```stet
import you/isolation { History, Transaction, check, describe }

fn main() {
  var history = History<Text>.new()
  history.add(Transaction { ops: [:read("x", []), :append("y", 1)], outcome: :committed })
  history.add(Transaction { ops: [:read("y", []), :append("x", 2)], outcome: :timed_out })
  history.add(Transaction { ops: [:read("x", [2])], outcome: :committed })
  for found in check(history, :serializable) { Console.print(describe(history, found)) }
}
```
```text
write skew, which serializable forbids:
  T0 precedes T1: T0 read x as [], which lacks T1's 2.
  T1 precedes T0: T1 read y as [], which lacks T0's 1.
  T1 timed out, but it committed: T2 read x as [2], which has T1's 2.
```
This witness is a *cycle*: each transaction has to come before the other, so no order explains them. `verify(history, anomaly)` checks any witness against the history, without using the search that found it.

## Levels
At every level, transactions commit in some order, and a list holds their appends in that order. A read returns the list as of some earlier commit, followed by its own transaction's appends so far. Each level also forbids the anomalies in the rows above it.

| Level | What else it promises | Anomalies |
|-|-|-|
| `read_committed` | Nothing | `garbage_read`, `duplicate_value`, `aborted_read` (G1a), `intermediate_read` (G1b), `future_read`, `missed_own_append`, `reordered_appends`, `incompatible_order`, `write_cycle` (G0), `circular_information_flow` (G1c) |
| `snapshot_isolation` | A transaction reads one state of the store, called its snapshot, and two that append to the same key don't overlap | `lost_update`, `read_skew` (G-single, which includes a non-repeatable read), `long_fork` (G-nonadjacent) |
| `serializable` | The snapshot is the state just before the transaction's own commit | `write_skew` (G2-item) |
| `strict_serializable` | A transaction that was acknowledged precedes all that began later | `stale_read`, `time_travel` |

A store that merges concurrent appends to one key can be accused at snapshot isolation, even if every transaction reads one snapshot. That level requires one of the two transactions to abort. On the other hand, such a conflict can be missed if nobody read either append.

Names such as G1a are from Adya's definitions of isolation. src/execution.stet defines the levels exactly, and src/anomaly.stet defines the witnesses.

## Catching lost and hidden commits
Without a clock, no level says that a read is up to date. So a store could drop a commit that it acknowledged, or hide it from the client that made it. To catch that, record a transaction with a *mark*, which says which others it *follows*. No plan gets a mark by itself. A *turn* is a number that you give each of one client's transactions, in the order that it ran them.

| Mark | Give it only if | The transaction then follows |
|-|-|-|
| `Mark.turn(client, turn)` | The client began it after its lower turns had ended or timed out. Turns may have gaps, and be added in any order | That client's acknowledged lower turns |
| `Mark.final` | It began after the store had recovered, and every transaction that isn't final had ended or timed out | Every acknowledged transaction that isn't final |

A transaction commits after those that it follows. Its reads have every value that they appended or read, and from snapshot isolation up, its snapshot includes their commits. Marks only add to a report, and these are the anomalies that they can add.

| Anomaly | Forbidden from | What it means |
|-|-|-|
| `lost_append` | `read_committed` | A final read lacks an append by a transaction that committed before the final reads. Each such transaction is named once |
| `missed_own_commit` | `read_committed` | A client's read lacks an append by a turn that it follows |
| `non_monotonic_read` | `read_committed` | A client's read has those appends, but lacks a value that such a turn read |
| `causal_cycle` | `read_committed` | The marks close a cycle in which no read missed an append |
| `stale_snapshot` | `snapshot_isolation` | The marks close a cycle in which a read missed an append, and it isn't a write skew |
| `causal_write_skew` | `serializable` | The marks close a cycle with two such misses in a row |
| `causal_real_time_cycle` | `strict_serializable` | The marks and the spans close a cycle together |

## Transactions that timed out
A transaction that timed out may commit at any later time, or never. So nothing follows it, and it isn't checked until you or the history show that it committed.

**A read can show it.** It committed if an acknowledged transaction read one of its appends. Its own reads can then show that another committed, and so on. The package follows such a *chain* for up to eight reads, which keeps reports short. If the chain starts at an acknowledged transaction that isn't final, the commit came before the final reads, and they have to show all of it.

**You can settle it,** if the store's log or a late reply tells you how it ended. Call `history.settle(number, :committed)` or `history.settle(number, :aborted)` at any time, with the number that `add` returned. `history.settlement(number)` then gives that answer back.
- If it's settled as aborted, it took no effect, and its reads aren't checked.
- If it's settled as committed, it's checked even if nobody read its appends. It still isn't acknowledged, since settling doesn't say when it committed. So settling alone doesn't oblige the final reads to have its appends.

## Time and memory
The time is roughly linear in the history's size. These histories each had a million transactions.

| History | Time |
|-|-|
| The demo's, with no anomaly | Under 3 s to record, check and describe |
| The demo's, with 150,000 anomalies | 9 s |
| Every append is lost, each with a chain of eight reads | Under 7 s |
| All conflict on one key, or on three | Under 5 s to check |
| The slowest that were tried, such as one cycle through them all | About a minute |

There's one known exception, which a store is unlikely to produce. The package shortens each cycle by dropping the transactions that it doesn't need, and that can take quadratic time. The slow case is one long ring of transactions in groups of four, where each of the four has to precede the next group's first directly. With the other transactions that set it up, it took 8 s at 26,000 transactions, and 199 s at 104,000.

A history indexes each list of over 4,096 values, so that verifying and describing stay quick. That doubles the memory that those lists take.

## What's proved
The proofs rule out false accusations. They don't say that any anomaly is found. They take the history as true, and the levels as src/execution.stet defines them. They're checked with sample sources of numbers, and with keys of Text, Int and a record, and not with yours.
- If `verify` accepts a witness, however it was made, no store that keeps that level or a stronger one could have given the history. This allows for timed-out transactions that commit late or never. `verify` never panics.
- So `check` never accuses a store falsely. Nor does it accuse transactions that ran one at a time, in an order that respects their marks and settlements, and at the strict level their spans. This is checked on every call: `check` verifies each witness, and would panic rather than return a bad one.
- `add` refuses exactly the transactions that reuse a value on a key, reuse a client's turn, or are final and append. It stores any other as it's given, and changes no settlement.
- `settle` accepts exactly the transactions that timed out and aren't yet settled, and changes nothing but that one settlement. A refusal by `add` or `settle` changes nothing.
- A workload never gives the same value twice, and each plan from `next` has from one to `max_steps` requests. It reads no clock or random source of its own.
- `Plan.observed` records every append and each answered read in the plan's order, and adds nothing. It keeps the outcome, span and mark that it's given. It fails exactly when there are more lists than reads, or fewer for a transaction that committed.

Two steps of the search for cycles are proved too, though the code around them is only tested. One puts each transaction before all that began after it finished. The other keeps the shortest of each kind, among the cycles that it's given and that are to be reported.

## What's only tested
- **Anomalies are found, and `check` doesn't panic.** The proofs would hold if it found nothing. These tests use random histories, which include marks, settlements and lost replies.
  - On up to six transactions, `check` is compared with a search of all commit orders. If the history ends by reading every list, it accuses exactly what that search can't explain. The exceptions are an unread append that's settled as committed, and the unread conflict under "Levels".
  - On up to 120 transactions, or 83 with marks, it agrees with a plain program that compares every pair. They find the same bad reads, losses and orderings, and each group of cycles gives a witness. Taking the marks off removes only the anomalies that need them.
  - When a store drops values at random, exactly the damaged transactions that committed before the final reads are named as lost.
- **Large histories give the anomalies that were planted,** at 100,000 transactions.
- **The levels in the proofs allow all that a sound store may do.** They're compared with the search of commit orders.
- **Witnesses are short and rightly named.** Each step of a cycle gives the strongest reason there is, and no transaction could be dropped without making the anomaly milder. A shorter cycle may still exist elsewhere. Following chains, rejecting broken ones, and the wording of descriptions are tested too.
- **The time is roughly linear.** For 50 written shapes and 40 random ones, the scripts in test/ fail if a history of 100,000 transactions or steps takes over ten times as long as 100 histories of 1,000. That catches a quadratic step on those shapes, and not a constant slowdown. Two histories of a million conflicts each have to be checked in under a minute.
- **Workloads are fair.** Statistical tests show that each choice follows the options, whatever came before it. That `final_reads` covers every key is tested too.
- **A refusal gives the right reason.**
- **The examples above run as shown.** The first one and the demo both catch a store that drops a single value.
