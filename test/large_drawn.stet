// Does what large.stet does, for drawn shapes in which many transactions conflict on a few keys. It
// takes the same argument.
import isolation { Mark, Op, Outcome, Span, Transaction }
import random { Rng }
import ./support/timing { expect_linear }

// The store froze when each list had `kept` values, so every read returns those. With no `clients`,
// there are no marks.
data Shape { keys: Int, kept: Int, patterns: List<Pattern>, has_spans: Bool, clients: Int }

// Transactions take these in turn. Each reads some keys, and then appends to some.
data Pattern { reads: List<Int>, appends: List<Int>, outcome: Outcome }

fn draw_shape(edit rng: Rng) -> Shape {
  keys = rng.between(1, 4)
  patterns = List.filled_by(rng.between(2, 5), _ => Pattern {
    reads: List.filled_by(rng.below(3), _ => rng.below(keys)),
    appends: List.filled_by(rng.below(3), _ => rng.below(keys)),
    outcome: if rng.chance(0.1) { :timed_out } else { :committed },
  })

  Shape {
    keys,
    kept: rng.below(3),
    patterns,
    has_spans: rng.chance(0.5),
    clients: [0, 0, 5, 1000][rng.below(4)],
  }
}

fn Shape.transactions(self, count: Size) -> List<Transaction<Int>> {
  list = List.filled_by(@kept, at => -1 - at)
  before_freezing = list.map(value => Transaction<Int> {
    ops: List.filled_by(@keys, key => Op<Int>.append(key, value)),
    outcome: :committed,
  })

  before_freezing + List.filled_by(count, n => {
    pattern = @patterns[n % @patterns.size]
    reads = pattern.reads.map(key => Op<Int>.read(key, list))
    appends =
      List.filled_by(pattern.appends.size, at => Op<Int>.append(pattern.appends[at], 2 * n + at))
    Transaction<Int> {
      ops: reads + appends,
      outcome: pattern.outcome,
      span: if @has_spans { Span { started: 2 * n, finished: 2 * n + 1 } } else { none },
      mark: if @clients > 0 { Mark.turn(n % @clients, n) } else { none },
    }
  })
}

fn main() {
  for seed in 0..40 {
    var rng = random.new(u64(seed))
    shape = draw_shape(edit rng)
    expect_linear("the shape of seed {seed}", :anything, count => shape.transactions(count))
  }
}
