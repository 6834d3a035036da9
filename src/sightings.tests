// What a chain of reads through timed-out transactions shows.
import ../isolation { check, verify }
import ./anomaly { Evidence, Level }
import ./history { Settlement }
import ./notation { history_of, op, report_of }

test "a timed-out reader that committed shows that its writer did, which can close a cycle" {
  (pair, level) = ("x+1 y=2 timed_out; y+2 x=1 timed_out", each(Level.all))
  expect report_of("{pair}; x=1", level)
    == [Evidence.cycle([:saw(op(1, 1), op(0)), :saw(op(0, 1), op(1))])]
  expect report_of(pair, level).is_empty()
}

test "a writer that a chain leads to is held to its reads, unless a reader on the chain aborted" {
  level = each(Level.all)
  expect report_of("x+1 z=9 timed_out; x=1 y+2 timed_out; y=2", level)
    == [Evidence.bad_read(op(0, 1), :garbage(9))]
  expect report_of("x+1 z=9 timed_out; x=1 y+2 {each("aborted", "settled:aborted")}; y=2", level)
    == [Evidence.bad_read(op(2), :aborted(op(1, 1)))]
}

test "a timed-out writer committed before the final reads if its timed-out reader did" {
  (ending, level) = (each("timed_out", "settled:committed"), each(Level.all))
  pair = "x+1 timed_out; x=1 y+2 {ending}"
  expect report_of("{pair}; y=2; x= final; y=2 final", level)
    == [Evidence.lost(op(3), op(0), op(1))]
  expect report_of("{pair}; x= final; y=2 final", level).is_empty()
  expect report_of("{pair}; y=2 settled:committed; x= final; y=2 final", level).is_empty()
}

test "a chain that starts at a final read shows that a transaction committed, and not when" {
  expect report_of("x+1 z=9 timed_out; x=1 y+2 timed_out; y=2 final; x= final", each(Level.all))
    == [Evidence.bad_read(op(0, 1), :garbage(9))]
}

// T0 appends to k0, and each later one reads the last one's append. All but the last time out.
fn chain(reads: Size, first_step: Str) -> Text {
  links = List.filled_by(reads, n => {
    step = if n == 0 { Text(first_step) } else { "k{n - 1}=1" }
    "{step} k{n}+1 timed_out"
  })

  "{links.join("; ")}; k{reads - 1}=1"
}

test "a chain of up to eight reads is followed, and the witness has them all" {
  (reads, level) = (each(1..11), each(Level.all))
  expected = if reads <= 8 { 1 } else { 0 }
  garbage = check(history_of(chain(reads, "z=9")), level)
  expect garbage.map(found => found.witness.sightings.size) == List.filled(expected, reads)

  // A loss has its first read in its evidence.
  losses = check(history_of("{chain(reads, "z+9")}; final z="), level)
  expect losses.map(found => found.witness.sightings.size) == List.filled(expected, reads - 1)
}

test "a witness gives the shortest chain, even if a longer one comes first" {
  history = history_of("{chain(8, "z=9")}; k0=1 y+1 timed_out; y=1")
  [found] = check(history, :read_committed) else panic("not one")
  expect found.witness.sightings.keys() == [0, 9]
}

test "a witness with a chain of nine is rejected" {
  [short] = check(history_of(chain(8, "z=9")), :read_committed) else panic("not one")
  var long = copy short
  long.witness.sightings[8] = Sighting { read: op(9), append: op(8, 1) }
  expect not verify(history_of(chain(9, "z=9")), long)
}

test "a witness outlasts settling a reader on its chain as committed, and not as aborted" {
  var history = history_of("x+1 z=9 timed_out; x=1 y+2 timed_out; y=2; final x=")
  anomalies = check(history, :read_committed)
  settlement = each(Settlement.all)
  history.settle(1, settlement)
  expect anomalies.map(found => verify(history, found)) == List.filled(2, settlement is :committed)
}
