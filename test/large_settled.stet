// Does what large.stet does, for histories whose timed-out transactions are all settled. So it also
// fails if settling one takes time in proportion to the history. It takes the same argument.
import isolation { Transaction }
import ./support/timing {
  Expected, committed, ending, large_size, one, padder, padding, time_check, up_to,
}

fn each_value_read(count: Size) -> List<Transaction<Int>> {
  ending(:timed_out, count, n => [:append(n, 1)]) + committed(count, n => [:read(n, [1])])
}

fn unread_ring(count: Size) -> List<Transaction<Int>> {
  ending(:timed_out, count, n => [:read(n, []), :append((n + 1) % count, 1)])
}

fn bad_readers_in_one_list(count: Size) -> List<Transaction<Int>> {
  padder(count)
    + ending(:timed_out, count, n => [:append(0, n), :read(1, [7])])
    + one([:read(0, padding(count) + up_to(count))])
}

fn main() {
  aborted_reads = Expected.all_of(large_size(), :aborted_read)
  time_check("every append that was read aborted", aborted_reads, each_value_read, :aborted)
  time_check("every append that was read committed", :clean, each_value_read, :committed)
  time_check("one cycle through every settled commit", :only(:write_skew), unread_ring, :committed)

  garbage = Expected.all_of(large_size(), :garbage_read)
  time_check("every bad reader committed", garbage, bad_readers_in_one_list, :committed)
}
