// Which transactions follow which, as far as their marks hold the store to it.

import ./commits { Commits }
import ./history { History, Mark }

// `mark` is none unless the transaction is known to have committed.
type Standing { mark: Mark?, is_acknowledged: Bool }

pub type Marks { standings: List<Standing> }

// Returns none if no mark counts, so that an unmarked history costs no more.
pub fn marks_in<K: Key + Copy + Owned>(history: History<K>, commits: Commits) -> Marks? {
  standings = List.filled_by(history.transactions.size, number => Standing {
    mark: if commits.has(number) { history.mark(number) } else { none },
    is_acknowledged: history.outcome(number) == :committed,
  })

  if standings.any(each => each.mark is not none) { Marks { standings } } else { none }
}

pub fn Marks.is_acknowledged(self, transaction: Size) -> Bool {
  @standings[transaction].is_acknowledged
}

// A final transaction doesn't append, so it's only known to have committed if it was acknowledged,
// or settled as committed.
pub fn Marks.is_final(self, transaction: Size) -> Bool {
  @standings[transaction].mark is some(:final)
}

pub fn Marks.has_finals(self) -> Bool { @standings.any(each => each.mark is some(:final)) }

// Nothing follows a transaction that timed out, even if it committed before the final reads.
pub fn Marks.is_followed_by_finals(self, transaction: Size) -> Bool {
  @is_acknowledged(transaction) and not @is_final(transaction)
}

pub data Turn { client: Int, number: Int, transaction: Size }

pub fn Marks.turn_of(self, transaction: Size) -> Turn? {
  some(:turn(client, number)) = @standings[transaction].mark else return none
  Turn { client, number, transaction }
}

// The turns that are known to have committed, sorted by client and then by turn.
pub fn Marks.turns(self) -> List<Turn> {
  var turns = List<Size>.filled_by(@standings.size, at => at).filter_map(at => @turn_of(at))
  turns.sort_by(turn => (turn.client, turn.number))
  turns
}

pub fn Marks.follows(self, later: Size, earlier: Size) -> Bool {
  if @is_final(later) { return @is_followed_by_finals(earlier) }
  @is_acknowledged(earlier)
    and @turn_of(earlier) is some(first)
    and @turn_of(later) is some(second)
    and first.client == second.client
    and first.number < second.number
}
