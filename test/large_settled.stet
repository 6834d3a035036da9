// Does what large.stet does, for histories whose timed-out transactions are all settled. So it also
// fails if settling one takes time in proportion to the history. It takes the same argument.
import isolation { Transaction }
import ./support/expected { Expected }
import ./support/shapes { bad_readers_in_one_list, committed, ending, ring }
import ./support/timing { expect_linear, large_size }

fn each_value_read(count: Size) -> List<Transaction<Int>> {
  ending(:timed_out, count, n => [:append(n, 1)]) + committed(count, n => [:read(n, [1])])
}

fn main() {
  aborted_reads = Expected.all_of(large_size(), :aborted_read)
  expect_linear("every append that was read aborted", aborted_reads, each_value_read, :aborted)
  expect_linear("every append that was read committed", :clean, each_value_read, :committed)
  expect_linear(
    "one cycle through every settled commit",
    :only(:write_skew),
    count => ring(:timed_out, count),
    :committed,
  )

  garbage = Expected.all_of(large_size(), :garbage_read)
  expect_linear("every bad reader committed", garbage, bad_readers_in_one_list, :committed)
}
