import random
import ./sources { Adequate, Bits, Common, Source }

fn name_of(number: Int) -> Text { "key {number}" }

fn generate(seed: u64, options: Options, count: Size) -> List<Plan<Text>> {
  var workload = Workload<Text>.new(name_of, options), rng = random.new(seed)
  List.filled_by(count, _ => workload.next(() => rng.next()))
}

test "the random numbers alone decide the transactions" (seed: u64) {
  expect generate(seed, Options {}, 50) == generate(seed, Options {}, 50)
  expect generate(seed, Options {}, 50) != generate(seed +% 1, Options {}, 50)
}

test "the caller may draw its numbers from a port, though the generator uses none" {
  var workload = Workload<Text>.new(name_of)
  expect not workload.next(() => u64(Random.below(1000))).requests.is_empty()
}

type Small = Int where 1 <= it <= 6

test "any numbers give unique values, within the options' limits" (
  numbers: List<u64>,
  live_keys: Small,
  max_steps: Small,
  limit: Small,
  read_percent: Percent,
) {
  options = Options { live_keys, max_steps, read_percent, appends_per_key: limit }
  var workload = Workload<Text>.new(name_of, options), left = Deque.of(numbers)
  var values = Set<Int>(), appends = Map<Text, Int>()
  for _ in 0..40 {
    requests = workload.next(() => left.pop_front() else u64.max_value()).requests
    expect 1 <= requests.size <= max_steps
    for request in requests {
      :append(key, value) = request else continue
      expect not values.has(value)
      values.add(value)
      appends.increment(key)
    }
  }

  expect appends.all((_, count) => count <= limit)
  expect appends.all((key, _) => workload.final_reads().has(Plan { requests: [:read(key)] }))
}

test "the share of reads follows the option" {
  (read_percent, least, most) = each((0, 0, 0), (30, 250, 350), (100, 1000, 1000))
  transactions = generate(1, Options { max_steps: 1, read_percent }, 1000)
  expect least <= transactions.count(plan => plan.requests[0] is :read(_)) <= most
}

test "every length up to the limit is generated" {
  sizes = generate(1, Options { max_steps: 5 }, 200).map(plan => plan.requests.size)
  expect Set.of(sizes) == Set.of([1, 2, 3, 4, 5])
}

test "a key stays in use until it has had all of its appends" {
  options = Options { live_keys: 3, max_steps: 1, read_percent: 0, appends_per_key: 4 }
  var appends = Map<Text, Int>(), most_in_use = 0
  for plan in generate(1, options, 200) {
    if plan.requests is [:append(key, _)] { appends.increment(key) }
    most_in_use = max(most_in_use, appends.count((_, count) => count < 4))
  }

  expect most_in_use == 3
}

test "without a limit on appends, the keys never change" {
  var keys = Set<Text>()
  for plan in generate(1, Options { live_keys: 2, appends_per_key: none }, 500) {
    for request in plan.requests {
      match request {
        :append(key, _) | :read(key) => keys.add(key)
      }
    }
  }

  expect keys.keys().sorted() == ["key 0", "key 1"]
}

fn key_number(number: Int) -> Int { number }

fn plans_from(take source: Source, options: Options, count: Size) -> List<Plan<Int>> {
  var workload = Workload<Int>.new(key_number, options)
  List.filled_by(count, _ => workload.next(() => source.next()))
}

fn key_and_kind(request: Request<Int>) -> (Int, Bool) {
  match request {
    :append(key, _) => (key, false)
    :read(key) => (key, true)
  }
}

// Expects this many different outcomes, each with a share from `least` to `most` percent.
fn expect_shares<T: Key + Copy + Owned>(outcomes: [T], count: Size, least: F64, most: F64) {
  var tally = Map<T, Int>()
  for outcome in outcomes { tally.increment(outcome) }
  expect tally.size == count
  for _, times in tally {
    expect least <= 100.0 * F64(times) / F64(outcomes.size) <= most
  }
}

const lasting_keys = Options { appends_per_key: none }

test "a common source gives each length equally often" {
  plans = plans_from(each(Common.all).source(), lasting_keys, 10_000)
  expect_shares(plans.map(plan => plan.requests.size), 4, 22.0, 28.0)
}

test "a common source reads and appends to each key equally often" {
  plans = plans_from(each(Common.all).source(), lasting_keys, 10_000)
  expect_shares(plans.flat_map(plan => plan.requests.map(key_and_kind)), 16, 5.0, 7.5)
}

test "with a common source, a plan's length says nothing of the next one's" {
  plans = plans_from(each(Common.all).source(), lasting_keys, 10_000)
  sizes = plans.map(plan => plan.requests.size)
  expect_shares(List.filled_by(sizes.size - 1, at => (sizes[at], sizes[at + 1])), 16, 4.5, 8.0)
}

test "scaled floats give no reads at 0%, and no appends at 100%" {
  read_percent = each(0, 100)
  for plan in plans_from(Common.scaled_float.source(), Options { read_percent }, 1000) {
    expect plan.requests.all(request => (request is :read(_)) == (read_percent == 100))
  }
}

test "a constant gives valid plans, and the same ones to a second workload" {
  number = each(u64(0), u64.max_value())
  var first = Workload<Text>.new(name_of), second = Workload<Text>.new(name_of)
  var values = Set<Int>()
  for _ in 0..1000 {
    plan = first.next(() => number)
    expect 1 <= plan.requests.size <= 4 and plan == second.next(() => number)
    for request in plan.requests {
      :append(_, value) = request else continue
      expect not values.has(value)
      values.add(value)
    }
  }
}

type Topic = length | key | kind

// `outcome` is the length less one, or the key's number, or 1 for a read and 0 for an append.
data Choice { topic: Topic, outcome: Int }

fn choices_in(plan: Plan<Int>) -> List<Choice> {
  var choices: List<Choice> = [Choice { topic: :length, outcome: plan.requests.size - 1 }]
  for (key, is_read) in plan.requests.map(key_and_kind) {
    choices.push(Choice { topic: :key, outcome: key })
    choices.push(Choice { topic: :kind, outcome: if is_read { 1 } else { 0 } })
  }

  choices
}

// The probability of each outcome, according to the options.
fn chances(topic: Topic, options: Options) -> List<F64> {
  reads = F64(options.read_percent) / 100.0
  match topic {
    :length => List.filled(options.max_steps, 1.0 / F64(options.max_steps))
    :key => List.filled(options.live_keys, 1.0 / F64(options.live_keys))
    :kind => [1.0 - reads, reads]
  }
}

// By Bernstein's inequality, true chance puts a count this far out less than once in 10^10 tries.
fn is_plausible(count: Int, trials: Int, chance: F64) -> Bool {
  mean = F64(trials) * chance
  (F64(count) - mean).abs() <= 7.0 * (mean * (1.0 - chance)).sqrt() + 17.0
}

// Expects each topic's outcomes to follow the options, both overall and whatever the latest length,
// key or kind was.
fn expect_fair(plans: [Plan<Int>], options: Options) {
  choices = plans.flat_map(choices_in)
  for topic in Topic.all {
    odds = chances(topic, options)
    for given in Topic.all {
      var rows = chances(given, options).map(_ => List.filled(odds.size, 0)), latest = 0
      for choice in choices {
        if choice.topic == topic { rows[latest][choice.outcome] += 1 }
        if choice.topic == given { latest = choice.outcome }
      }

      overall = List.filled_by(odds.size, outcome => rows.sum(row => row[outcome]))
      for row in rows + [overall] {
        for outcome, count in row { expect is_plausible(count, row.sum(), odds[outcome]) }
      }
    }
  }
}

type Dozen = Int where 1 <= it <= 12

test "with any adequate source, each choice follows the options, whatever came before it" (
  adequate: Adequate,
  seed: u64,
  live_keys: Dozen,
  max_steps: Small,
  read_percent: Percent,
) {
  options = Options { live_keys, max_steps, read_percent, appends_per_key: none }
  expect_fair(plans_from(adequate.source(seed), options, 4000), options)
}

test "the first plans of many workloads follow the options" (adequate: Adequate, seed: u64) {
  var source = adequate.source(seed)
  plans = List.filled_by(2000, _ => {
    var workload = Workload<Int>.new(key_number, lasting_keys)
    workload.next(() => source.next())
  })

  expect_fair(plans, lasting_keys)
}

test "any adequate source reaches as many keys as a good one, though 16 bits can't number them" (
  adequate: Adequate,
  seed: u64,
) {
  (live_keys, steps) = (100_000, 20_000)
  plans = plans_from(adequate.source(seed), Options { live_keys, max_steps: 1 }, steps)
  reached = Set.of(plans.map(plan => key_and_kind(plan.requests[0]).0))
  expect is_plausible(reached.size, live_keys, 1.0 - (1.0 - 1.0 / F64(live_keys)).powi(steps))
}

// Choices would be spread just as evenly by a generator that ignored some bits, or all of them.
test "each bit of the numbers affects the plans" (rest: u64) {
  for bit in 0..64 {
    mask = u64(1) << bit
    runs = [1, 2].map(seed => {
      plans_from(:bits(Bits { rng: random.new(seed), mask, rest }), Options {}, 30)
    })

    expect runs[0] != runs[1]
  }
}

const sample = Plan<Int> { requests: [:read(7), :append(7, 2), :read(8), :append(8, 3)] }

test "each read is paired with its list" {
  transaction = sample.observed([[1], []], :committed)
  expect transaction.ops == [:read(7, [1]), :append(7, 2), :read(8, []), :append(8, 3)]
}

test "a transaction that was cut short keeps all of its appends" {
  transaction = sample.observed([[1]], each(Outcome.aborted, Outcome.timed_out))
  expect transaction.ops == [:read(7, [1]), :append(7, 2), :append(8, 3)]
}

test "the outcome and the span are kept, however the transaction ended" {
  (outcome, span) = (each(Outcome.all), Span { started: 3, finished: 4 })
  transaction = sample.observed([[1], []], outcome, span)
  expect transaction.outcome == outcome and transaction.span == span
}

test "lists that don't match the reads are refused" {
  expect sample.observed([[1]], :committed) fails WrongListCount { reads: 2, lists: 1 }
  expect sample.observed([[], [], []], :aborted) fails WrongListCount { reads: 2, lists: 3 }
}

test "a plan is recorded with the mark that it's given, and otherwise with none" {
  mark = each(Mark.turn(1, 5), Mark.final)
  expect sample.observed([[1], []], :committed, mark: mark).mark == mark
  expect sample.observed([[1], []], :committed).mark is none
}
