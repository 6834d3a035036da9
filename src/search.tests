// Compares all that the search reports with src/reference.tests, on short histories and long ones.
import random
import ./anomaly { Kind }
import ./faulty_store { long_history }
import ./history { OpId }
import ./model { random_history }
import ./reference { reference_for }

// The short ones are crowded, so they have the odd cases.
fn samples(seed: u64) -> List<History<Text>> {
  var rng = random.new(seed)
  short = List.filled_by(10, round => random_history(edit rng, round % 2 == 0))
  short + [long_history(edit rng, 120)]
}

fn in_order(reads: [OpId]) -> List<OpId> { reads.sorted_by(read => (read.transaction, read.step)) }

test "the long histories have every kind of anomaly, and some have none" {
  var rng = random.new(1), kinds = Set<Kind>(), clean = 0
  for _ in 0..80 {
    anomalies = find_anomalies(long_history(edit rng, 120), :strict_serializable)
    kinds.extend(anomalies.map(found => found.kind))
    if anomalies.is_empty() { clean += 1 }
  }

  expect kinds == Set.of(Kind.all) and clean > 0
}

test "each read that's flawed, or disagrees with the longest, is reported once" (seed: u64) {
  for history in samples(seed) {
    var flawed = List<OpId>(), disagreeing = List<OpId>()
    for found in find_anomalies(history, :read_committed) {
      match found.witness.evidence {
        :bad_read(read, _) => flawed.push(read)
        :disagreement(read, _, _, _) => disagreeing.push(read)
        :cycle(_) => {}
      }
    }

    reference = reference_for(history)
    expect in_order(flawed) == reference.flawed
    expect in_order(disagreeing) == reference.disagreeing
  }
}
