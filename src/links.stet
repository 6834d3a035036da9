// Finds the evidence that one given transaction has to precede another.

import ./anomaly { Dependency, Level, kind_of_cycle }
import ./marks { Marks }
import ./order { Order, View }
import ./precedence { Precedence }
import ./timeline { Times }

// What one transaction did with one key: its position among the writers, and the reads that saw the
// least and the most.
type Access { key: Size, rank: Size? = none, least: View? = none, most: View? = none }

// Each transaction's accesses are sorted by key.
pub type Links {
  times: [Times],
  orders: [Order],
  accesses: List<List<Access>>,
  marking: Marking? = none,
}

// Links that count the marks keep the ones that don't, to tell which cycles need the marks.
type Marking { marks: read Marks, unmarked: read Links }

pub fn Links.new(times: [Times], orders: [Order]) -> Links {
  var accesses = List.filled(times.size, List<Access>())
  for key, order in orders {
    for rank, append in order.writers {
      access_to(edit accesses[append.transaction], key).rank = rank
    }

    for view in order.views {
      edit access = access_to(edit accesses[view.read.transaction], key)
      if access.least is not some(least) or view.seen < least.seen { access.least = view }
      if access.most is not some(most) or view.seen > most.seen { access.most = view }
    }
  }

  Links { times, orders, accesses }
}

// The links among the same transactions, by their marks and by the reads in `trusted`.
pub fn Links.with_marks(self, marks: Marks, trusted: [Order]) -> Links {
  Links { ..Links.new(@times, trusted), marking: Marking { marks, unmarked: self } }
}

pub fn Links.has_marks(self) -> Bool { @marking is not none }

fn access_to(edit accesses: List<Access>, key: Size) -> edit Access {
  if accesses.last()?.key != key { accesses.push(Access { key }) }
  accesses[accesses.size - 1]
}

// The graph of these links at a level.
pub fn Links.precedence(self, level: Level) -> Precedence {
  Precedence.new(@times, @orders, level, @marking?.marks)
}

// Returns the strongest dependency from source to target, so that a cycle gets its gravest name.
pub fn Links.between(self, source: Size, target: Size) -> Dependency? {
  if source == target { return none }
  fewer = if @accesses[source].size <= @accesses[target].size { source } else { target }
  var found = @accesses[fewer].filter_map(access => {
    on_key(@orders[access.key], try @access(source, access.key), try @access(target, access.key))
  })

  if @marking is some(marking) and marking.marks.follows(target, source) {
    found.push(:followed_by(source, target))
  }

  if found.min_by(weakness) is some(dependency) { return dependency }
  if @times[source].precedes(@times[target]) { :finished_before(source, target) } else { none }
}

// Whether these links count the marks, though a level forbids a cycle's ring of transactions
// without them.
pub fn Links.is_forbidden_unmarked(self, cycle: [Dependency], level: Level) -> Bool {
  claim if result { @has_marks() }

  marking = @marking else return false
  steps = cycle.filter_map(step => marking.unmarked.between(step.source(), step.target()))
  steps.size == cycle.size and level.is_at_least(kind_of_cycle(steps).level)
}

fn Links.access(self, transaction: Size, key: Size) -> read Access? {
  accesses = @accesses[transaction]
  access = try accesses.get(accesses.partition_point(each => each.key < key))
  if access.key == key { access } else { none }
}

fn on_key(order: Order, source: Access, target: Access) -> Dependency? {
  if source.rank is some(rank) {
    append = order.writers[rank]
    if order.longest is some(longest)
        and target.rank is some(later)
        and rank < min(later, longest.seen) {
      return :appended_before(longest.read, append, order.writers[later])
    }

    if target.most is some(view) and rank < view.seen { return :saw(view.read, append) }
  }

  view = try source.least
  missed = try target.rank
  if missed < view.seen { return none }
  match source.rank {
    some(own) => :overwrote(view.read, order.writers[missed], order.writers[own])
    none => :missed(view.read, order.writers[missed])
  }
}

table weakness(dependency: Dependency) -> Int {
  :appended_before(_, _, _) => 0
  :saw(_, _)                => 1
  :followed_by(_, _)        => 2
  :overwrote(_, _, _)       => 3
  :missed(_, _)             => 4
  :finished_before(_, _)    => 5
}
