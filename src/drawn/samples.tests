// Mixes all the kinds of history that have faults, for comparing the search with the reference.
import random { Rng }
import ../history { History }
import ./long { long_history }
import ./parts { add_marks, recorded }
import ./short { short_history }
import ./variations { settled_at_random, with_replies_lost }
import ./wiring { tangled_history }

pub fn samples(seed: u64, has_marks: Bool) -> List<History<Text>> {
  var rng = random.new(seed)
  (short_count, long_size) = if has_marks { (15, 80) } else { (10, 120) }
  short = List.filled_by(short_count, round => short_history(edit rng, round % 2 == 0, has_marks))
  tangled = List.filled_by(5, _ => {
    var all = copy tangled_history(edit rng).transactions
    if has_marks { add_marks(edit rng, edit all, clients: 3, disorder: 0.1) }
    recorded(all)
  })

  plain = short + [long_history(edit rng, long_size, has_marks)]
  tangled + also_settled(edit rng, plain) + mostly_timed_out(edit rng, tangled + plain)
}

fn also_settled(edit rng: Rng, histories: List<History<Text>>) -> List<History<Text>> {
  histories + histories.map(history => settled_at_random(edit rng, history))
}

fn mostly_timed_out(edit rng: Rng, histories: [History<Text>]) -> List<History<Text>> {
  histories.map(history => {
    doubtful = with_replies_lost(edit rng, history)
    if rng.chance(0.25) { settled_at_random(edit rng, doubtful) } else { doubtful }
  })
}
