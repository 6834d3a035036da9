// The parts that the drawn histories in this folder are made of.
import random { Rng }
import ../history { History, Mark, Transaction }

pub fn recorded(all: [Transaction<Text>]) -> History<Text> {
  var history = History<Text>.new()
  for transaction in all {
    history.add(transaction) catch e { panic("{e}") }
  }

  history
}

pub fn damage(edit rng: Rng, edit list: List<Int>) {
  at = rng.below(list.size)
  match rng.below(4) {
    0 => _ = list.remove(at)
    1 => list.insert(at, 10 * rng.below(5) + rng.below(4))
    else => list.swap(at, rng.below(list.size))
  }
}

// Marks most of some transactions, which are in the order that they ran. Only some of the last five
// can be final. `disorder` is how often a turn is out of place.
pub fn add_marks(edit rng: Rng, edit all: [Transaction<Text>], clients: Size, disorder: F64) {
  count = all.size
  for number, edit transaction in all {
    if number >= count - 5 and transaction.ops.all(op => op is :read(_, _)) and rng.chance(0.5) {
      transaction.mark = Mark.final
    } else if rng.chance(0.8) {
      place = number + if rng.chance(disorder) { rng.between(-4, 4) } else { 0 }
      transaction.mark = Mark.turn(rng.below(clients), place * count + number)
    }
  }
}
