// What a chain of reads through timed-out transactions shows.
import ./anomaly { Evidence, Level }
import ./notation { op, report_of }

test "a timed-out reader that committed shows that its writer did, which can close a cycle" {
  (pair, level) = ("x+1 y=2 timed_out; y+2 x=1 timed_out", each(Level.all))
  expect report_of("{pair}; x=1", level)
    == [Evidence.cycle([:saw(op(1, 1), op(0)), :saw(op(0, 1), op(1))])]
  expect report_of(pair, level).is_empty()
}

test "the writer is then held to its reads, unless the reader is settled as aborted" {
  level = each(Level.all)
  expect report_of("x+1 z=9 timed_out; x=1 y+2 timed_out; y=2", level)
    == [Evidence.bad_read(op(0, 1), :garbage(9))]
  expect report_of("x+1 z=9 timed_out; x=1 y+2 {each("aborted", "settled:aborted")}; y=2", level)
    == [Evidence.bad_read(op(2), :aborted(op(1, 1)))]
}

test "the writer committed before the final reads if the reader did" {
  (ending, level) = (each("timed_out", "settled:committed"), each(Level.all))
  pair = "x+1 timed_out; x=1 y+2 {ending}"
  expect report_of("{pair}; y=2; x= final; y=2 final", level)
    == [Evidence.lost(op(3), op(0), op(1))]
  expect report_of("{pair}; x= final; y=2 final", level).is_empty()
  expect report_of("{pair}; y=2 settled:committed; x= final; y=2 final", level).is_empty()
}
