// Does what large.stet does, for histories with marks. It takes the same argument.
import isolation { Level, Mark, Op, Transaction }
import ../demo/game { Game }
import ../demo/players { play }
import ./support/expected { Expected }
import ./support/shapes { committed, ending, finals, marked, one, padder, padding, up_to }
import ./support/timing { expect_linear, large_size }

fn one_client(take all: List<Transaction<Int>>) -> List<Transaction<Int>> {
  marked(all, n => Mark.turn(1, n))
}

fn time_final_reads() {
  all_lost = Expected.all_of(large_size(), :lost_append)
  expect_linear("every final read lacks every client's append", all_lost, count => {
    marked(committed(count, n => [:append(0, n)]), n => Mark.turn(n, 1))
      + finals(committed(count, _ => [:read(0, [])]))
  })

  expect_linear("one long list has all the timed-out appends that are lost", all_lost, count => {
    ending(:timed_out, count, n => [:append(0, n)])
      + one([:read(0, up_to(count))])
      + finals(committed(count, _ => [:read(0, [])]))
  })

  expect_linear("one long final read lacks every append", all_lost, count => {
    padder(count) + committed(count, n => [:append(0, n)]) + finals(one([:read(0, padding(count))]))
  })

  expect_linear("one long list has the other half of every commit that's lost", all_lost, count => {
    ending(:timed_out, count, n => [:append(1, n), :append(0, n)])
      + one([:read(0, up_to(count))])
      + finals(committed(count, _ => [:read(1, [])]))
  })

  expect_linear(
    "one long transaction is lost, but for its last append",
    :only(:lost_append),
    count => {
      ending(:timed_out, 1, _ => List.filled_by(count + 1, n => Op<Int>.append(n, 1)))
        + committed(count, _ => [:read(count, [1])])
        + finals(committed(count, n => [:read(n, [])]))
    },
  )

  expect_linear("every final read is on a cycle", :only(:stale_snapshot), count => {
    ending(:timed_out, 1, _ => [:append(0, -1), :append(1, 1)])
      + one([:append(0, 0)])
      + committed(count, _ => [:read(2, [])])
      + finals(one([:read(0, [-1, 0])]) + committed(count, _ => [:read(1, [])]))
  })

  expect_linear("every writer of one long list is on a cycle", :only(:stale_snapshot), count => {
    ending(:timed_out, 1, _ => [:append(0, -1), :append(1, 1)])
      + committed(count, n => [:append(0, n)])
      + finals(one([:read(0, [-1] + up_to(count))]) + committed(count, _ => [:read(1, [])]))
  })
}

fn time_clients() {
  expect_linear(
    "one client keeps missing its commits",
    :all_of(large_size(), :missed_own_commit),
    count => {
      one_client(committed(count, n => [:append(0, n)]) + committed(count, _ => [:read(0, [])]))
    },
  )

  expect_linear(
    "one client keeps going back on a long list",
    :all_of(large_size(), :non_monotonic_read),
    count => {
      committed(count, n => [:append(0, n)])
        + one_client(one([:read(0, up_to(count))]) + committed(count, _ => [:read(0, [0])]))
    },
  )

  expect_linear("one cycle through all of a client's turns", :only(:causal_cycle), count => {
    one_client(one([:read(0, [count - 1])]) + committed(count, n => [:append(count - 1 - n, n)]))
  })

  expect_linear("one cycle through every client", :only(:stale_snapshot), count => {
    turns =
      committed(count, n => if n % 2 == 0 { [:append(n, 1)] } else { [:read((n + 1) % count, [])] })
    marked(turns, n => Mark.turn(n / 2, n))
  })

  expect_linear(
    "each client is a tangle of its own",
    :all_of(large_size() / 2, :causal_cycle),
    count => {
      turns = committed(count, n => if n % 2 == 0 { [:read(n, [1])] } else { [:append(n - 1, 1)] })
      marked(turns, n => Mark.turn(n / 2, n))
    },
  )

  for (level, expected) in [
    (Level.serializable, Expected.including(:missed_own_commit)),
    (:strict_serializable, :clean),
  ] {
    expect_linear("the demo's store at {level}, with clients", expected, count => {
      with_clients(play(Game.new(level), count, seed: 1).transactions)
    })
  }
}

// Gives each transaction to the first client that was idle when it began. They're in the order that
// they finished.
fn with_clients<K>(take all: List<Transaction<K>>) -> List<Transaction<K>> {
  var idle_since = List<Int>()
  for edit transaction in all {
    span = transaction.span else panic("the demo records spans")
    client = idle_since.find_where(time => time < span.started) else idle_since.size
    idle_since.grow_to(client + 1, 0)
    idle_since[client] = span.finished
    transaction.mark = Mark.turn(client, span.started)
  }

  all
}

fn main() {
  time_final_reads()
  time_clients()
}
