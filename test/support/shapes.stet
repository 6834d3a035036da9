// The pieces that large histories are made of, and the shapes that several scripts use.
import isolation { Mark, Op, Outcome, Transaction }

pub fn key_of(number: Int) -> Int { number }

pub fn up_to(count: Size) -> List<Int> { List.filled_by(count, n => n) }

pub fn ending(
  outcome: Outcome,
  count: Size,
  ops_of: fn(Int) -> List<Op<Int>>,
) -> List<Transaction<Int>> {
  List.filled_by(count, n => Transaction { ops: ops_of(n), outcome })
}

pub fn committed(count: Size, ops_of: fn(Int) -> List<Op<Int>>) -> List<Transaction<Int>> {
  ending(:committed, count, ops_of)
}

pub fn one(take ops: List<Op<Int>>) -> List<Transaction<Int>> {
  [Transaction { ops, outcome: :committed }]
}

pub fn marked(
  take all: List<Transaction<Int>>,
  mark_of: fn(Int) -> Mark,
) -> List<Transaction<Int>> {
  for n, edit transaction in all { transaction.mark = mark_of(n) }
  all
}

pub fn finals(take all: List<Transaction<Int>>) -> List<Transaction<Int>> {
  marked(all, _ => Mark.final)
}

// What a key's list begins with, so that the values that witnesses cite are far along it.
pub fn padding(count: Size) -> List<Int> { List.filled_by(4 * count, n => -1 - n) }

pub fn padder(count: Size) -> List<Transaction<Int>> {
  one(padding(count).map(value => Op<Int>.append(0, value)))
}

// Each transaction misses the append of the one before it, and the first misses the last's.
pub fn ring(outcome: Outcome, count: Size) -> List<Transaction<Int>> {
  ending(outcome, count, n => [:read(n, []), :append((n + 1) % count, 1)])
}

// Each of these timed out and read garbage, and one long list has all of their appends.
pub fn bad_readers_in_one_list(count: Size) -> List<Transaction<Int>> {
  padder(count)
    + ending(:timed_out, count, n => [:append(0, n), :read(1, [7])])
    + one([:read(0, padding(count) + up_to(count))])
}
