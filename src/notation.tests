// A short way to write histories in tests.
import ../isolation { check }
import ./anomaly { Evidence, Level }
import ./history { History, Mark, Op, OpId, Outcome, Settlement, Span, Transaction }

// Transactions are separated by semicolons. In each, "x+1" appends 1 to x, "x=1,2" reads x as
// [1, 2], and "3..5" is a span. A transaction commits unless it says "aborted" or "timed_out".
// "1#5" marks it as client 1's turn 5, and "final" as final. With "settled:committed" or
// "settled:aborted", it times out and is then settled.
pub fn history_of(text: Str) -> History<Text> {
  var history = History<Text>.new()
  for part in text.split(';') {
    {
      added = history.add(transaction_of(part))
      for settlement in part.words().filter_map(settlement_of) { history.settle(added, settlement) }
    } catch e {
      panic("a test's history is wrong: {e}")
    }
  }

  history
}

// The evidence for all that `check` reports, which it has verified.
pub fn report_of(text: Str, level: Level) -> List<Evidence> {
  check(history_of(text), level).map(found => found.witness.evidence)
}

// The names of what `check` reports, in its order.
pub fn names_at(history: History<Text>, level: Level) -> Text {
  check(history, level).map(found => found.kind.name).join(" ")
}

pub fn found_in(text: Str, level: Level = :strict_serializable) -> Text {
  names_at(history_of(text), level)
}

pub fn transaction_of(text: Str) -> Transaction<Text> {
  var transaction = Transaction<Text> { ops: [], outcome: :committed }
  for word in text.words() {
    if Outcome.from_name(word) is some(outcome) {
      transaction.outcome = outcome
    } else if settlement_of(word) is not none {
      transaction.outcome = :timed_out
    } else if word == "final" {
      transaction.mark = Mark.final
    } else if word.cut('#') is (client, some(turn)) {
      transaction.mark = Mark.turn(number(client), number(turn))
    } else if word.cut_text("..") is (started, some(finished)) {
      transaction.span = Span { started: number(started), finished: number(finished) }
    } else if word.cut('+') is (key, some(value)) {
      transaction.ops.push(:append(key, number(value)))
    } else {
      (key, some(values)) = word.cut('=') else panic("a test's history has an unknown word")
      list = if values.is_empty() { List<Int>() } else { values.split(',').map(number) }
      transaction.ops.push(:read(key, list))
    }
  }

  transaction
}

fn settlement_of(word: Str) -> Settlement? {
  Settlement.from_name(try word.strip_prefix("settled:"))
}

fn number(text: Str) -> Int {
  text.to_int() else panic("a test's history has a bad number")
}

pub fn op(transaction: Size, step: Size = 0) -> OpId { OpId { transaction, step } }
