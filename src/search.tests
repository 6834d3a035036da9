// Compares all that the search reports with src/reference.tests, on short histories and long ones.
import random
import ../isolation { check }
import ./anomaly { Dependency, Kind }
import ./faulty_store { long_history }
import ./history { OpId }
import ./model { random_history }
import ./reference { Bond, reference_for }
import ./wiring { tangled_history }

// The short ones are crowded, so they have the odd cases.
fn samples(seed: u64) -> List<History<Text>> {
  var rng = random.new(seed)
  short = List.filled_by(10, round => random_history(edit rng, round % 2 == 0))
  short + List.filled_by(5, _ => tangled_history(edit rng)) + [long_history(edit rng, 120)]
}

fn in_order(reads: [OpId]) -> List<OpId> { reads.sorted_by(read => (read.transaction, read.step)) }

test "the long histories have every kind of anomaly, and some have none" {
  var rng = random.new(1), kinds = Set<Kind>(), clean = 0
  for round in 0..160 {
    history = long_history(edit rng, 120, has_marks: round >= 80)
    anomalies = find_anomalies(history, :strict_serializable)
    kinds.extend(anomalies.map(found => found.kind))
    if anomalies.is_empty() { clean += 1 }
  }

  expect kinds == Set.of(Kind.all) and clean > 0
}

test "each read that's flawed, or disagrees with the longest, is reported once" (seed: u64) {
  for history in samples(seed) {
    var flawed = List<OpId>(), disagreeing = List<OpId>()
    for found in find_anomalies(history, :read_committed) {
      match found.witness.evidence {
        :bad_read(read, _) => flawed.push(read)
        :disagreement(read, _, _, _) => disagreeing.push(read)
        else => {}
      }
    }

    reference = reference_for(history)
    expect in_order(flawed) == reference.flawed
    expect in_order(disagreeing) == reference.disagreeing
  }
}

// A cycle that was reported, with the transactions that it passes.
data Ring { kind: Kind, steps: List<Dependency>, transactions: List<Size> }

fn reported_rings(history: History<Text>) -> List<Ring> {
  find_anomalies(history, :strict_serializable).filter_map(found => {
    :cycle(steps) = found.witness.evidence else return none
    Ring { kind: found.kind, steps, transactions: steps.map(step => step.source()) }
  })
}

test "every tangle gives a witness, and at most one of each kind" (seed: u64) {
  for history in samples(seed) {
    (reference, rings) = (reference_for(history), reported_rings(history))
    var already_tangled = Set<Size>()
    for level in Level.all {
      tangles = reference.tangles_at(level)
      for tangle in tangles {
        kinds = rings
          .filter(ring => ring.kind.level == level and tangle.has_all(Set.of(ring.transactions)))
          .map(ring => ring.kind)
        expect Set.of(kinds).size == kinds.size

        // One that holds a weaker level's tangle may have only that one's witness.
        expect not kinds.is_empty() or tangle.has_any(already_tangled)
      }

      for tangle in tangles { already_tangled.add_all(tangle) }
    }
  }
}

table bond_of(dependency: Dependency) -> Bond {
  :appended_before(_, _, _) => :appended_before
  :saw(_, _)                => :saw
  :followed_by(_, _)        => :followed_by
  :overwrote(_, _, _)       => :overwrote
  :missed(_, _)             => :missed
  :finished_before(_, _)    => :finished_before
}

test "each step of a cycle is the strongest there is, so the cycle has its gravest name" (
  seed: u64,
) {
  for history in samples(seed) {
    reference = reference_for(history)
    for ring in reported_rings(history) {
      expect reference.level_of(ring.transactions) == ring.kind.level
      for step in ring.steps {
        expect reference.bonds.get((step.source(), step.target())) == bond_of(step)
      }
    }
  }
}

test "a cycle has no transaction twice, and none that it could do without" (seed: u64) {
  for history in samples(seed) {
    reference = reference_for(history)
    for ring in reported_rings(history) {
      all = ring.transactions
      expect Set.of(all).size == all.size and all.min() == all[0]
      for at in 0..all.size {
        shorter = reference.level_of(all[..at] + all[at + 1..])
        expect shorter is not some(level) or not ring.kind.level.is_at_least(level)
      }
    }
  }
}

test "a level's report is the start of the strongest level's, and both are in order" (seed: u64) {
  for history in samples(seed) {
    all = find_anomalies(history, :strict_serializable)
    expect all
      .map(found => (Int(found.kind.level), found.witness.evidence.transactions()[0]))
      .is_sorted()
    for level in Level.all {
      expect find_anomalies(history, level)
        == all.filter(found => level.is_at_least(found.kind.level))
    }
  }
}

// `check` would panic if a witness didn't hold.
test "every witness holds, and check returns them all" (seed: u64) {
  for history in samples(seed) {
    expect check(history, :strict_serializable) == find_anomalies(history, :strict_serializable)
  }
}

test "a witness has no sighting that its evidence doesn't need" (seed: u64) {
  for history in samples(seed) {
    for found in find_anomalies(history, :strict_serializable) {
      needed = found.witness.evidence.transactions()
      expect found.witness.sightings.all((transaction, _) => needed.has(transaction))
    }
  }
}
