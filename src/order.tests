import ./facts { facts_in }
import ./notation { history_of, op }

// The order of the history's first key.
fn order_of(text: Str) -> Order { facts_in(history_of(text)).orders[0] }

test "the writers that were read come first, in the order of the longest read" {
  order = order_of("x+1; x+2 x+3; x+4; x=4; x=4,2,3; x=")
  expect order.writers == [op(2), op(1), op(0)] and order.known() == 2
  expect order.longest?.read == op(4)
  expect order.views.map(view => view.seen) == [1, 2, 0]
}

test "a writer only counts if it's known to have committed" {
  order = order_of("x+1 aborted; x+2 timed_out; x+3 timed_out; x=3")
  expect order.writers == [op(2)]
}

test "a reader's own appends don't count as seen" {
  order = order_of("x+1; x+2 x=1,2")
  expect order.writers == [op(0), op(1)] and order.known() == 1
}

test "a key that nobody read has writers in no known order" {
  order = order_of("x+1; x+2")
  expect order.writers == [op(0), op(1)] and order.known() == 0
}
