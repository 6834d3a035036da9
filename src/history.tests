import ./notation { history_of, transaction_of }

fn appending(pairs: [(Text, Int)]) -> Transaction<Text> {
  Transaction { ops: pairs.map(((key, value)) => Op<Text>.append(key, value)), outcome: :committed }
}

test "transactions are numbered in the order that they're added" {
  var history = History<Text>.new()
  expect history.add(appending([("x", 1)])) == 0
  expect history.add(appending([("y", 1), ("x", 2)])) == 1
  expect history.append_of("x", 2) == OpId { transaction: 1, step: 1 }
  expect history.append_of("y", 2) is none
  expect history.op(OpId { transaction: 1, step: 0 }) is some(:append("y", 1))
  expect history.op(OpId { transaction: 0, step: 1 }) is none
  expect history.op(OpId { transaction: 2, step: 0 }) is none
}

test "a reused value is refused, and leaves no trace" {
  var history = History<Text>.new()
  history.add(Transaction { ..appending([("x", 1)]), outcome: each(Outcome.all) })
  expect history.add(appending([("y", 7), ("x", 1)])) fails ReusedValue { value: 1, step: 1 }
  expect history.add(appending([("y", 7), ("y", 7)])) fails ReusedValue { value: 7, step: 1 }
  expect history.transactions.size == 1 and history.append_of("y", 7) is none
}

test "a value is found in a read's list, whether it's scanned or indexed" {
  size = each(3, max_scanned, max_scanned + 1)
  list = List.filled_by(size - 1, n => -n) + [-1]
  var history = History<Text>.new()
  history.add(appending([("x", 1)]))
  history.add(Transaction { ops: [:read("y", [7]), :read("x", list)], outcome: :committed })
  read = OpId { transaction: 1, step: 1 }
  expect history.long_reads.has(read) == (size > max_scanned)
  expect history.find_in(read, -1) == 1 and history.find_in(read, -1, 2) == size - 1
  expect history.find_in(read, 7) is none and history.find_in(read, 0, 1) is none
  expect history.find_in(read, -1, each(size, size + 1)) is none
  expect history.find_in(OpId { transaction: each(0, 2), step: 0 }, 1) is none
}

test "a reused turn and a final append are refused, and leave no trace" {
  var history = history_of("1#3 x+1 aborted")
  expect history.add(transaction_of("1#3 x+2")) fails ReusedTurn { client: 1, turn: 3, holder: 0 }
  expect history.add(transaction_of("final y= x+2")) fails FinalAppend { step: 1 }
  expect history.add(transaction_of("final x+2 aborted")) fails FinalAppend { step: 0 }
  expect history.add(transaction_of("2#3 x+2")) == 1
}

test "a transaction that's refused for its value doesn't use up its turn" {
  var history = history_of("x+1")
  expect history.add(transaction_of("1#1 x+1")) fails ReusedValue { value: 1, step: 0 }
  expect history.add(transaction_of("1#1 x+2")) == 1
  expect history.add(transaction_of("1#1 x+2")) fails ReusedTurn { client: 1, turn: 1, holder: 1 }
}

test "turns may have gaps and come in any order, and any number of transactions may be final" {
  history = history_of("1#9; final x=; 1#-4; final; x+1")
  expect history.mark(0) == Mark.turn(1, 9) and history.mark(2) == Mark.turn(1, -4)
  expect history.mark(3) == Mark.final and history.mark(each(4, 5)) is none
}

test "only a transaction that timed out can be settled, and only once" {
  var history = history_of("; aborted; x+1 timed_out")
  either = each(Settlement.all)
  expect history.settle(0, either) fails NotTimedOut { transaction: 0, outcome: :committed }
  expect history.settle(1, either) fails NotTimedOut { transaction: 1, outcome: :aborted }
  expect history.settle(3, either) fails NoSuchTransaction { transaction: 3 }
  expect history.settle(-1, either) fails NoSuchTransaction { transaction: -1 }
  expect [0, 1, 2, 3].all(number => history.settlement(number) is none)

  history.settle(2, :aborted)
  expect history.settle(2, either) fails AlreadySettled { transaction: 2, settlement: :aborted }
  expect history.settlement(2) == Settlement.aborted
}

test "a settled transaction keeps all that was recorded with it, and its value and turn stay used" {
  text = "1#3 y= x+1 4..5 timed_out"
  var history = history_of(text)
  settlement = each(Settlement.all)
  history.settle(0, settlement)
  expect history.transactions == [transaction_of(text)] and history.outcome(0) == :timed_out
  expect history.add(transaction_of("x+1")) fails ReusedValue { value: 1, step: 0 }
  expect history.add(transaction_of("1#3")) fails ReusedTurn { client: 1, turn: 3, holder: 0 }
  expect history.add(transaction_of("x+2 timed_out")) == 1
  expect history.settlement(0) == settlement and history.settlement(1) is none
}
