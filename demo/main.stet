// Tests four versions of a game's store, each of which claims to be strictly serializable. Only the
// last one is.
import isolation { Kind, Level, check, describe }
import ./game { Game }
import ./players { play }

fn main() {
  for level in Level.all {
    history = play(Game.new(level), 2000, seed: 1)
    anomalies = check(history, :strict_serializable)
    Console.print("A store that gives {level}: {anomalies.size.with_noun("anomaly", "anomalies")}")

    var shown = Set<Kind>()
    for found in anomalies {
      if not shown.has(found.kind) { Console.print(describe(history, found)) }
      shown.add(found.kind)
    }

    Console.print("")
  }
}
