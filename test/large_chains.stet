// Does what large.stet does, for chains of reads through timed-out transactions. It takes the same
// argument.
import isolation { Op, Transaction }
import ./support/expected { Expected }
import ./support/shapes { ending, finals, one, up_to }
import ./support/timing { expect_linear, large_size }

// Each transaction reads the one before it and does `step`. The last reader is acknowledged.
fn chain(count: Size, step: fn(Int) -> Op<Int>) -> List<Transaction<Int>> {
  ending(:timed_out, count, n => [
    :read(n, if n == 0 { [] } else { [1] }),
    :append(n + 1, 1),
    step(n),
  ]) + one([:read(count, [1])])
}

// Many transactions do `step`, and a chain of eight reads leads to each, through one long list.
fn fan(count: Size, step: fn(Int) -> Op<Int>) -> List<Transaction<Int>> {
  ending(:timed_out, count, n => [:append(-2, n), step(n)])
    + chain(7, n => if n == 0 { :read(-2, up_to(count)) } else { :read(-3, []) })
}

fn garbage(_n: Int) -> Op<Int> { :read(-1, [7]) }

fn lost(n: Int) -> Op<Int> { :append(-1, n) }

const final_read = finals(one([:read(-1, [])]))

fn main() {
  expect_linear("one chain through every bad reader", :all_of(8, :garbage_read), count => {
    chain(count, garbage)
  })

  expect_linear(
    "one chain through every loss, recorded backward",
    :all_of(8, :lost_append),
    count => { chain(count, lost).reversed() + final_read },
  )

  all_bad = Expected.all_of(large_size(), :garbage_read)
  expect_linear("every bad reader ends a chain of eight", all_bad, count => fan(count, garbage))

  all_lost = Expected.all_of(large_size(), :lost_append)
  expect_linear(
    "every loss ends a chain of eight",
    all_lost,
    count => fan(count, lost) + final_read,
  )

  expect_linear("one cycle through every chain", :only(:circular_information_flow), count => {
    List.filled_by(count, n => Transaction<Int> {
      ops: [:read(n, [1]), :append((n + 1) % count, 1)],
      outcome: if n % 9 == 0 { :committed } else { :timed_out },
    })
  })
}
