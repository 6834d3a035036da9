// The parts that the drawn histories in this folder are made of.
import random { Rng }
import ../history { History, Mark, Op, Outcome, Transaction }
import ../model { Lists, applied, list_in }

pub fn recorded(all: [Transaction<Text>]) -> History<Text> {
  var history = History<Text>.new()
  for transaction in all {
    history.add(transaction) catch e { panic("{e}") }
  }

  history
}

// What transactions are like. The last three are the odds of each outcome.
pub data Mix { max_steps: Int, read_chance: F64, aborted: Int, timed_out: Int, committed: Int }

pub fn keys_from(first: Int, count: Size) -> List<Text> {
  List.filled_by(count, at => "k{first + at}")
}

// Its reads are still empty, and the tens of each value that it appends are `number`.
pub fn random_transaction(edit rng: Rng, mix: Mix, keys: [Text], number: Int) -> Transaction<Text> {
  ops = List<Op<Text>>.filled_by(rng.between(1, mix.max_steps), step => {
    key = keys[rng.below(keys.size)]
    if rng.chance(mix.read_chance) { :read(key, []) } else { :append(key, 10 * number + step) }
  })

  outcomes = List.filled(mix.aborted, Outcome.aborted)
    + List.filled(mix.timed_out, Outcome.timed_out)
    + List.filled(mix.committed, Outcome.committed)
  Transaction { ops, outcome: outcomes[rng.below(outcomes.size)] }
}

// Gives each read its list in the state that `choose_state` picks, followed by its transaction's
// own appends. `damage_rate` is how often that list is then spoiled.
pub fn fill_reads(
  edit rng: Rng,
  edit transaction: Transaction<Text>,
  states: [Lists],
  damage_rate: F64,
  choose_state: fn(edit Rng) -> Int,
) {
  for step in 0..transaction.ops.size {
    :read(key, _) = copy transaction.ops[step] else continue
    state = states[choose_state(edit rng)]
    var list = list_in(applied(state, transaction.ops[..step]), key)
    if not list.is_empty() and rng.chance(damage_rate) { damage(edit rng, edit list) }
    transaction.ops[step] = :read(key, list)
  }
}

fn damage(edit rng: Rng, edit list: List<Int>) {
  at = rng.below(list.size)
  match rng.below(4) {
    0 => _ = list.remove(at)
    1 => list.insert(at, 10 * rng.below(5) + rng.below(4))
    else => list.swap(at, rng.below(list.size))
  }
}

// Marks most of some transactions, which are in the order that they ran. Only some of the last five
// can be final. `disorder` is how often a turn is out of place.
pub fn add_marks(edit rng: Rng, edit all: [Transaction<Text>], clients: Size, disorder: F64) {
  count = all.size
  for number, edit transaction in all {
    if number >= count - 5 and transaction.ops.all(op => op is :read(_, _)) and rng.chance(0.5) {
      transaction.mark = Mark.final
    } else if rng.chance(0.8) {
      place = number + if rng.chance(disorder) { rng.between(-4, 4) } else { 0 }
      transaction.mark = Mark.turn(rng.below(clients), place * count + number)
    }
  }
}
