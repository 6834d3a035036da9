import ./anomaly { Evidence }
import ./by_key
import ./commits { Commits }
import ./history { History }
import ./notation { history_of }
import ./order { recover }
import ./timeline { times_in }

fn precedence_in(history: History<Text>, level: Level) -> Precedence {
  keys = by_key.group(history)
  commits = Commits.new(history, keys)
  var found = List<Evidence>()
  orders = keys.map(ops => recover(ops, commits, edit found))
  Precedence.new(times_in(history, commits), orders, level)
}

fn first_with_a_cycle(text: Str) -> Level? {
  Level.all.first_where(
    level => precedence_in(history_of(text), level).graph.cycles().any(cycle => cycle is not none)
  )
}

test first_with_a_cycle {
  "x+1; x=1 x+2; x+3; x=1"        => none
  "x+1 y+1; x+2 y+2; x=1,2 y=2,1" => :read_committed
  "x+1 y=1; y+1 x=1"              => :read_committed
  "x= x+1; x= x+2"                => :snapshot_isolation
  "x+1 y+1; x=1 y="               => :snapshot_isolation
  "x= y+1; y= x+1"                => :serializable
  "x+1 1..2; x= 3..4"             => :strict_serializable
}

test "many readers that miss many writers don't need an edge for each pair" {
  reader = each("x=", "x= x+N")
  parts = List.filled_by(300, n => "x+{n}; " + reader.replace("N", "{n + 300}"))
  built = precedence_in(history_of(parts.join(";")), each(Level.all))
  expect built.graph.targets.size <= 4 * 600
}

test "nor do many transactions that finish before many others begin" {
  history = history_of(List.filled(300, "1..2; 3..4").join(";"))
  expect precedence_in(history, :strict_serializable).graph.targets.size <= 3 * 600
}
