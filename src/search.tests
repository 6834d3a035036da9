// Compares all that the search reports with src/reference.tests, on short histories and long ones.
import random
import ../isolation { check, describe, verify }
import ./anomaly { Dependency, Kind }
import ./drawn/long { long_history }
import ./drawn/samples { samples }
import ./drawn/variations { settled_like, with_repeats }
import ./history { OpId, Transaction }
import ./reference { Bond, reference_for }

fn in_order(reads: [OpId]) -> List<OpId> { reads.sorted_by(read => (read.transaction, read.step)) }

test "the long histories have every kind of anomaly, and some have none" {
  var rng = random.new(1), kinds = Set<Kind>(), clean = 0
  for round in 0..160 {
    history = long_history(edit rng, 120, has_marks: round >= 80)
    anomalies = find_anomalies(history, :strict_serializable)
    kinds.extend(anomalies.map(found => found.kind))
    if anomalies.is_empty() { clean += 1 }
  }

  expect kinds == Set.of(Kind.all) and clean > 0
}

test "each read that's flawed, or disagrees with the longest, is reported once" (seed: u64) {
  for history in samples(seed, has_marks: false) {
    var flawed = List<OpId>(), disagreeing = List<OpId>()
    for found in find_anomalies(history, :read_committed) {
      match found.witness.evidence {
        :bad_read(read, _) => flawed.push(read)
        :disagreement(read, _, _, _) => disagreeing.push(read)
        else => {}
      }
    }

    reference = reference_for(history)
    expect in_order(flawed) == reference.flawed
    expect in_order(disagreeing) == reference.disagreeing
  }
}

// A cycle that was reported, with the transactions that it passes.
data Ring { kind: Kind, steps: List<Dependency>, transactions: List<Size> }

table needs_marks(kind: Kind) -> Bool {
  :lost_append or :missed_own_commit or :non_monotonic_read => true
  :causal_cycle or :stale_snapshot => true
  :causal_write_skew or :causal_real_time_cycle => true
  _                                => false
}

// If the history has marks, it's just the cycles that need them. The rest are as they'd be without
// the marks, which another test checks.
fn reported_rings(history: History<Text>, has_marks: Bool) -> List<Ring> {
  find_anomalies(history, :strict_serializable).filter_map(found => {
    :cycle(steps) = found.witness.evidence else return none
    if has_marks and not needs_marks(found.kind) { return none }
    Ring { kind: found.kind, steps, transactions: steps.map(step => step.source()) }
  })
}

test "every tangle gives a witness, and at most one of each kind" (seed: u64) {
  has_marks = each(false, true)
  for history in samples(seed, has_marks) {
    (reference, rings) = (reference_for(history, has_marks), reported_rings(history, has_marks))
    unmarked = if has_marks { some(reference_for(history)) } else { none }
    var already_tangled = Set<Size>()
    for level in Level.all {
      for tangle in unmarked?.tangles_at(level) else [] { already_tangled.add_all(tangle) }
      tangles = reference.tangles_at(level)
      for tangle in tangles {
        kinds = rings
          .filter(ring => ring.kind.level == level and tangle.has_all(Set.of(ring.transactions)))
          .map(ring => ring.kind)
        expect Set.of(kinds).size == kinds.size

        // One that holds a weaker level's tangle, or an unmarked one, may have only its witness.
        expect not kinds.is_empty() or tangle.has_any(already_tangled)
      }

      for tangle in tangles { already_tangled.add_all(tangle) }
    }
  }
}

table bond_of(dependency: Dependency) -> Bond {
  :appended_before(_, _, _) => :appended_before
  :saw(_, _)                => :saw
  :followed_by(_, _)        => :followed_by
  :overwrote(_, _, _)       => :overwrote
  :missed(_, _)             => :missed
  :finished_before(_, _)    => :finished_before
}

test "each step of a cycle is the strongest there is, so the cycle has its gravest name" (
  seed: u64,
) {
  has_marks = each(false, true)
  for history in samples(seed, has_marks) {
    reference = reference_for(history, has_marks)
    for ring in reported_rings(history, has_marks) {
      expect reference.level_of(ring.transactions) == ring.kind.level
      for step in ring.steps {
        expect reference.bonds.get((step.source(), step.target())) == bond_of(step)
      }
    }
  }
}

test "a cycle has no transaction twice, and none that it could do without" (seed: u64) {
  has_marks = each(false, true)
  for history in samples(seed, has_marks) {
    reference = reference_for(history, has_marks)
    for ring in reported_rings(history, has_marks) {
      all = ring.transactions
      expect Set.of(all).size == all.size and all.min() == all[0]
      for at in 0..all.size {
        expect not reference.forbids(all[..at] + all[at + 1..], ring.kind.level)
      }
    }
  }
}

// A cycle's lowest transaction, the one that lost an append, or else the one whose read is blamed.
fn first_accused(found: Anomaly) -> Size {
  match found.witness.evidence {
    :cycle(steps) => steps.map(step => step.target()).min() else panic("a cycle isn't empty")
    :lost(_, append, _) => append.transaction
    :bad_read(read, _) | :disagreement(read, _, _, _) => read.transaction
    :missed_commit(read, _) | :went_back(read, _, _) => read.transaction
  }
}

test "a level's report is the start of the strongest level's, and both are in order" (seed: u64) {
  for history in samples(seed, has_marks: each(false, true)) {
    all = check(history, :strict_serializable)
    expect all.map(found => (Int(found.kind.level), first_accused(found))).is_sorted()
    for level in Level.all {
      expect check(history, level) == all.filter(found => level.is_at_least(found.kind.level))
    }
  }
}

// `check` would panic if a witness didn't hold.
test "every witness holds, and check returns them all" (seed: u64) {
  for history in samples(seed, has_marks: false) {
    expect check(history, :strict_serializable) == find_anomalies(history, :strict_serializable)
  }
}

test "a witness has no sighting that its evidence doesn't need" (seed: u64) {
  for history in samples(seed, has_marks: each(false, true)) {
    for found in find_anomalies(history, :strict_serializable) {
      for transaction, _ in found.witness.sightings {
        var broken = copy found
        _ = broken.witness.sightings.swap_remove(transaction)
        expect not verify(history, broken)
      }
    }
  }
}

test "each loss is reported once, and so is each read that goes back on its client" (seed: u64) {
  for history in samples(seed, has_marks: true) {
    reference = reference_for(history, uses_marks: true)
    for level in Level.all {
      var lost = List<Size>(), missing_commits = List<OpId>(), going_back = List<OpId>()
      for found in check(history, level) {
        match found.witness.evidence {
          :lost(_, append, _) => lost.push(append.transaction)
          :missed_commit(read, _) => missing_commits.push(read)
          :went_back(read, _, _) => going_back.push(read)
          else => {}
        }
      }

      expect lost == reference.lost.keys().sorted()
      expect in_order(missing_commits) == reference.missing_commits
      expect in_order(going_back) == reference.going_back
    }
  }
}

test "marks add anomalies of their own kinds, and change no other" (seed: u64) {
  for history in samples(seed, has_marks: true) {
    unmarked =
      settled_like(history, history.transactions.map(each => Transaction { ..each, mark: none }))
    all = check(history, :strict_serializable)
    expect all.filter(found => not needs_marks(found.kind)) == check(unmarked, :strict_serializable)
  }
}

test "a cycle of a marked kind isn't forbidden at its level without the marks" (seed: u64) {
  for history in samples(seed, has_marks: true) {
    unmarked = reference_for(history)
    for ring in reported_rings(history, has_marks: true) {
      expect not unmarked.forbids(ring.transactions, ring.kind.level)
    }
  }
}

test "settling as aborted gives the report that recording an abort would have" (seed: u64) {
  for history in samples(seed, has_marks: true) {
    var all = copy history.transactions
    for number, edit transaction in all {
      if history.settlement(number) is some(:aborted) { transaction.outcome = :aborted }
    }

    expect check(history, :strict_serializable)
      == check(settled_like(history, all), :strict_serializable)
  }
}

test "a description says how a transaction was settled exactly if its other lines name it" (
  seed: u64,
) {
  for history in samples(seed, has_marks: true) {
    for found in check(history, :strict_serializable) {
      lines = describe(history, found).lines().map(line => Text(line.trim()))
      others = lines.filter(line => not line.contains("settled"))
      words = others.join(" ").replace("'s", "").replace(":", "")
      named = Set.of(words.words().filter_map(word => (try word.strip_prefix("T")).to_int()))
      expect lines[others.size..] == named.keys().sorted().filter_map(number => {
        Text("T{number} timed out, and was settled as {(try history.settlement(number)).name}.")
      })
    }
  }
}

test "no description quotes more than eight values of a list, whatever it repeats" (seed: u64) {
  var rng = random.new(seed)
  for sample in samples(seed, has_marks: true) {
    history = with_repeats(edit rng, sample)
    for found in check(history, :strict_serializable) {
      for quote in describe(history, found).split('[').list()[1..] {
        expect quote.cut(']').0.split(',').filter(part => part != " ...").size <= 8
      }
    }
  }
}
