// The store under test, which you'd replace with your own. It keeps a game's chests in memory, and
// each chest has a list of items.
import isolation { Level }

pub data Chest { number: Int }

pub Chest is Shown {
  fn text(self) -> Text { "chest {@number}" }
}

// How many commits a replica may be behind.
const replica_lag = 5

// An item's version is the number of commits there had been before its own.
type Item { id: Int, version: Int }

// `level` is the isolation that it really gives.
pub type Game { level: Level, chests: Map<Chest, List<Item>> = Map(), version: Int = 0 }

pub type Session { snapshot: Int, opened: List<Chest> = [], deposits: List<(Chest, Int)> = [] }

pub fn Game.new(level: Level) -> Game { Game { level } }

pub fn Game.begin(self) -> Session {
  // A snapshot from a replica that lags is still serializable, but not strictly.
  lag = if @level is :serializable { replica_lag } else { 0 }
  Session { snapshot: @version - lag }
}

// Commits nothing, often enough that even a replica that lags has every deposit.
pub fn Game.catch_up(edit self) { @version += replica_lag }

pub fn Game.open(self, edit session: Session, chest: Chest) -> List<Int> {
  session.opened.push(chest)
  snapshot = if @level is :read_committed { @version } else { session.snapshot }
  committed = @items(chest).filter(item => item.version < snapshot).map(item => item.id)
  committed + session.deposits.filter(deposit => deposit.0 == chest).map(deposit => deposit.1)
}

pub fn Session.deposit(edit self, chest: Chest, id: Int) { @deposits.push((chest, id)) }

// Returns false if the session conflicts with another, and so is aborted.
pub fn Game.commit(edit self, session: Session) -> Bool {
  written = session.deposits.map(deposit => deposit.0)
  guarded: List<Chest> = match @level {
    :read_committed => []
    :snapshot_isolation => written
    :serializable | :strict_serializable => if written.is_empty() {
      []
    } else {
      written + session.opened
    }
  }

  if guarded.any(chest => @items(chest).any(item => item.version >= session.snapshot)) {
    return false
  }

  for (chest, id) in session.deposits {
    @chests.get_or_insert(chest, []).push(Item { id, version: @version })
  }

  @version += 1
  true
}

fn Game.items(self, chest: Chest) -> [Item] {
  from self

  if @chests.get(chest) is some(items) { items[..] } else { [] }
}
