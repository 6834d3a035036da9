// Runs a workload against the game, as several players whose steps are interleaved at random.
import isolation { History, Mark, Options, Outcome, Plan, Span, Workload }
import random { Rng }
import ./game { Chest, Game, Session }

const player_count = 6

// A transaction in progress.
type Turn {
  plan: Plan<Chest>,
  session: Session,
  started: Int,
  mark: Mark?,
  step: Size = 0,
  lists: List<List<Int>> = [],
}

type Run { game: Game, rng: Rng, now: Int = 0, history: History<Chest> = History.new() }

fn chest_of(number: Int) -> Chest { Chest { number } }

pub fn play(
  take game: Game,
  transactions: Size,
  seed: u64,
  options: Options = Options {},
) -> History<Chest> {
  var numbers = random.stream(seed, 1)
  play_from(game, transactions, seed, options, () => numbers.next())
}

// `draw` supplies the workload's numbers, and `seed` decides the interleaving and the timeouts.
fn play_from(
  take game: Game,
  transactions: Size,
  seed: u64,
  options: Options,
  draw: fn() -> u64,
) -> History<Chest> {
  var run = Run { game, rng: random.new(seed) }
  var workload = Workload<Chest>.new(chest_of, options)
  var turns = List<Turn>()
  for _ in 0..transactions {
    plan = workload.next(draw)
    turns.push(run.begin(plan))
    if turns.size == player_count { run.finish_one(edit turns) }
  }

  while not turns.is_empty() { run.finish_one(edit turns) }

  // The mark is what holds the game to every deposit that it acknowledged.
  run.game.catch_up()
  for plan in workload.final_reads() {
    turns.push(run.begin(plan, Mark.final))
    run.finish_one(edit turns)
  }

  run.history
}

fn Run.begin(edit self, take plan: Plan<Chest>, mark: Mark? = none) -> Turn {
  @now += 1
  Turn { plan, session: @game.begin(), started: @now, mark }
}

// Lets random players take a step each, until one of them has none left.
fn Run.finish_one(edit self, edit turns: List<Turn>) {
  loop {
    @now += 1
    player = @rng.below(turns.size)
    edit turn = turns[player]
    request = turn.plan.requests.get(turn.step) else return @finish(turns.swap_remove(player))
    match request {
      :append(chest, item) => turn.session.deposit(chest, item)
      :read(chest) => turn.lists.push(@game.open(edit turn.session, chest))
    }

    turn.step += 1
  }
}

// Now and then a commit or its reply is lost, and the player can't tell which.
fn Run.finish(edit self, turn: Turn) {
  outcome: Outcome = match @rng.below(50) {
    0 => :timed_out
    1 => {
      _ = @game.commit(turn.session)
      :timed_out
    }
    else => if @game.commit(turn.session) { :committed } else { :aborted }
  }

  span = Span { started: turn.started, finished: @now }
  @history.add(turn.plan.observed(turn.lists, outcome, span, turn.mark))
}
