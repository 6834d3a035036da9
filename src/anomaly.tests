import ./notation { op }

// A cycle's name depends only on the shape of its dependencies, so these needn't join up.
const wr = Dependency.saw(op(1), op(0))
const ww = Dependency.appended_before(op(2), op(0), op(1))
const rw = Dependency.missed(op(0), op(1))
const overwrite = Dependency.overwrote(op(0), op(1), op(0, 1))
const real_time = Dependency.finished_before(0, 1)
const mark = Dependency.followed_by(0, 1)

test kind_of_cycle {
  [ww, ww]                 => :write_cycle
  [ww, wr]                 => :circular_information_flow
  [overwrite, overwrite]   => :lost_update
  [ww, overwrite]          => :lost_update
  [wr, rw]                 => :read_skew
  [overwrite, rw]          => :read_skew
  [wr, rw, wr, rw]         => :long_fork
  [wr, rw, ww, rw, wr, rw] => :long_fork
  [rw, rw]                 => :write_skew
  [rw, wr, rw]             => :write_skew
  [real_time, rw]          => :stale_read
  [real_time, overwrite]   => :stale_read
  [real_time, wr]          => :time_travel
  [mark, ww]               => :causal_cycle
  [mark, wr]               => :causal_cycle
  [mark, overwrite]        => :stale_snapshot
  [mark, rw, mark, rw]     => :stale_snapshot
  [rw, mark, rw]           => :causal_write_skew
  [mark, real_time]        => :causal_real_time_cycle
}

test "every sample leads from transaction 0 to transaction 1" {
  dependency = each(wr, ww, rw, overwrite, real_time, mark)
  expect dependency.source() == 0 and dependency.target() == 1
}
