import random
import ./drawn/long { long_history }
import ./drawn/short { short_history }
import ./facts { facts_in }
import ./history { History }
import ./notation { history_of }
import ./reference { reference_for }

fn precedence_in(history: History<Text>, level: Level) -> Precedence {
  facts = facts_in(history)
  Precedence.new(facts.times, facts.orders, level, facts.marks)
}

fn first_with_a_cycle(text: Str) -> Level? {
  Level.all.first_where(
    level => precedence_in(history_of(text), level).graph.cycles().any(cycle => cycle is not none)
  )
}

test first_with_a_cycle {
  "x+1; x=1 x+2; x+3; x=1"        => none
  "x+1 y+1; x+2 y+2; x=1,2 y=2,1" => :read_committed
  "x+1 y=1; y+1 x=1"              => :read_committed
  "x= x+1; x= x+2"                => :snapshot_isolation
  "x+1 y+1; x=1 y="               => :snapshot_isolation
  "x= y+1; y= x+1"                => :serializable
  "x+1 1..2; x= 3..4"             => :strict_serializable
}

test "the graph has a path wherever one with an edge for every dependency does, and nowhere else" (
  seed: u64,
  is_long: Bool,
) {
  var rng = random.new(seed)
  has_marks = each(false, true)
  for _ in 0..if is_long { 2 } else { 20 } {
    history = if is_long {
      long_history(edit rng, if has_marks { 50 } else { 100 }, has_marks)
    } else {
      short_history(edit rng, false, has_marks)
    }

    // The reference leaves out a read that lacks what its mark promises, and this graph doesn't.
    reference = reference_for(history, has_marks)
    if reference.lost.size + reference.missing_commits.size + reference.going_back.size > 0 {
      continue
    }

    for level in Level.all {
      (built, full) = (precedence_in(history, level).graph, reference.graph_at(level))
      for node in 0..full.node_count {
        expect built.reached([node])[..full.node_count] == full.reached([node])
      }
    }
  }
}

test "many readers that miss many writers don't need an edge for each pair" {
  reader = each("x=", "x= x+N")
  parts = List.filled_by(300, n => "x+{n}; " + reader.replace("N", "{n + 300}"))
  built = precedence_in(history_of(parts.join(";")), each(Level.all))
  expect built.graph.targets.size <= 4 * 600
}

test "many transactions that finish before many others begin don't need an edge for each pair" {
  history = history_of(List.filled(300, "1..2; 3..4").join(";"))
  expect precedence_in(history, :strict_serializable).graph.targets.size <= 3 * 600
}

test "many turns of one client, and many final transactions, don't need an edge for each pair" {
  history = history_of(List.filled_by(300, n => "1#{n}; final").join(";"))
  expect precedence_in(history, each(Level.all)).graph.targets.size <= 3 * 600
}
