// Makes up transactions for the user to run, and turns what came back into a history's entries.

import splitmix
import ./history { Mark, Op, Outcome, Span, Transaction }

// One operation for the store to run.
pub type Request<K> = append(K, Int) | read(K)

// A transaction that's yet to be run.
pub data Plan<K: Owned> { requests: List<Request<K>> }

pub type Positive = Int where it >= 1
pub type Percent = Int where 0 <= it <= 100

pub data Options {
  // How many keys are in use at a time. With fewer, transactions collide more often.
  live_keys: Positive = 8,
  // Each transaction has from one to this many operations.
  max_steps: Positive = 4,
  read_percent: Percent = 50,
  // A key is replaced by a fresh one after this many appends. With none, the keys never change, so
  // the lists keep growing, and a history's size is quadratic in the number of transactions.
  appends_per_key: Positive? = 32,
}

type LiveKey { number: Int, appends: Int = 0 }

// Turns the user's numbers into even choices, whichever of their bits are random. It keeps a hash
// of all the numbers so far, since one with 16 random bits can't choose evenly among many keys,
// however it's scrambled.
type Chooser { hash: u64 = 0 }

fn Chooser.below(edit self, number: u64, limit: Positive) -> Int {
  claim 0 <= result < limit

  // Without the increment, a source of zeros would leave the hash at 0.
  @hash = splitmix.mix(@hash +% number +% splitmix.increment)
  Int(@hash % u64(limit))
}

pub type Workload<K: Owned> {
  key_of: fn(Int) -> K,
  options: Options,
  live: List<LiveKey>,
  key_count: Size,
  last_value: Int = 0,
  chooser: Chooser = Chooser {},
}
  // Nothing takes the count back, so that a value could be handed out again.
  claim every method { @last_value >= old @last_value }

  // The limit on a plan's size stays the one that the user gave.
  claim every method { @options == old @options }

// `key_of` makes the user's keys from the numbers 0, 1, 2 and so on. Values are unique across all
// keys, so it may give the same key for several numbers.
pub fn Workload.new(take key_of: fn(Int) -> K, options: Options = Options {}) -> Workload<K>
    uses nothing {
  claim result.options == options

  live = List.filled_by(options.live_keys, number => LiveKey { number })
  Workload { key_of, options, live, key_count: live.size }
}

// Returns the next transaction to run. `draw` supplies the random numbers, and is the only
// source of chance. Any 16 neighboring bits of them that are random will do.
pub fn Workload.next(edit self, draw: fn() -> u64) -> Plan<K> uses nothing {
  claim 1 <= result.requests.size <= @options.max_steps

  // Values only rise, within a plan and from one plan to the next, so none is used twice.
  claim values_rise(result.requests, old @last_value, @last_value)

  var requests = List<Request<K>>()
  for done in 0..=@chooser.below(draw(), @options.max_steps) {
    invariant requests.size == done and values_rise(requests, old @last_value, @last_value)

    slot = @chooser.below(draw(), @live.size)
    key = @key_of(@live[slot].number)
    if @chooser.below(draw(), 100) < @options.read_percent {
      requests.push(:read(key))
    } else {
      @last_value += 1
      requests.push(:append(key, @last_value))
      @count_append(slot)
    }
  }

  Plan { requests }
}

// Whether the appended values are in rising order, all above `low` and none above `high`.
spec fn values_rise<K>(requests: [Request<K>], low: Int, high: Int) -> Bool {
  low <= high and every at, request in requests {
    if request is :append(_, value) {
      low < value <= high and every earlier in 0..at {
        if requests[earlier] is :append(_, other) { other < value }
      }
    }
  }
}

fn Workload.count_append(edit self, slot: Size) {
  @live[slot].appends += 1
  if @options.appends_per_key is some(limit) and @live[slot].appends >= limit {
    @live[slot] = LiveKey { number: @key_count }
    @key_count += 1
  }
}

// Returns a transaction for each key so far, which only reads it. Run these last, once any faults
// have healed, since they reveal the order of the appends that nothing else has read. To have lost
// appends reported, record them with the mark `:final`.
pub fn Workload.final_reads(self) -> List<Plan<K>> uses nothing {
  List.filled_by(@key_count, number => Plan<K> { requests: [:read(@key_of(number))] })
}

// The lists that were reported can't be the answers to a transaction's reads.
pub data WrongListCount { reads: Size, lists: Size }

WrongListCount is Shown {
  fn text(self) -> Text {
    "a transaction with {@reads.with_noun("read", "reads")} can't have returned "
      + @lists.with_noun("list", "lists")
  }
}

// Pairs the requests with the lists that its reads returned, in order. If it didn't
// commit, its last reads may have gone unanswered, and they're left out. Every append is kept,
// since one that got no answer may still have reached the store.
pub fn Plan.observed<K: Copy + Owned>(
  self,
  lists: [List<Int>],
  outcome: Outcome,
  span: Span? = none,
  mark: Mark? = none,
) -> Transaction<K> fails WrongListCount {
  spec unanswered = reads_in(@requests) - lists.size
  claim fails == (unanswered < 0 or (unanswered > 0 and outcome is :committed))
  claim if succeeds {
    result.outcome == outcome and result.span == span and result.mark == mark
  }

  claim if succeeds {
    result.ops.size == @requests.size - unanswered
      and every at in 0..@requests.size { is_recorded(@requests, at, lists, result.ops) }
  }

  reads = @requests.count(request => request is :read(_))
  if lists.size > reads or (outcome is :committed and lists.size < reads) {
    fail WrongListCount { reads, lists: lists.size }
  }

  var ops = List<Op<K>>(), answered = 0
  for done, request in @requests {
    invariant answered == min(reads_in(@requests[..done]), lists.size)
    invariant ops.size == done - reads_in(@requests[..done]) + answered

    // A push never moves a request that's already in its place.
    invariant every at in 0..done { is_recorded(@requests, at, lists, ops) }

    match request {
      :append(key, value) => ops.push(:append(key, value))
      :read(key) => if lists.get(answered) is some(list) {
        ops.push(:read(key, list))
        answered += 1
      }
    }
  }

  Transaction { ops, outcome, span, mark }
}

spec fn reads_in<K>(requests: [Request<K>]) -> Int {
  requests.count(request => request is :read(_))
}

// Whether a request is in its place in `ops`, which is its own position less the unanswered reads
// before it. The nth read has the nth list, and has no place if there are fewer lists than that.
spec fn is_recorded<K>(requests: [Request<K>], at: Size, lists: [List<Int>], ops: [Op<K>]) -> Bool {
  request = requests.get(at) else return false
  earlier_reads = reads_in(requests[..at])
  op = ops.get(at - max(earlier_reads - lists.size, 0))
  match request {
    :append(key, value) =>
      op is some(:append(its_key, its_value)) and identical(its_key, key) and its_value == value
    :read(key) => earlier_reads >= lists.size
      or (op is some(:read(its_key, list))
        and identical(its_key, key)
        and list == lists[earlier_reads])
  }
}
