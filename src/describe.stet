// Puts a witness into words, quoting the history.

import ./anomaly { Anomaly, Dependency, Evidence, Flaw, Sighting, Witness }
import ./history { History, OpId, Settlement, Span }
import ./verify { append_seen, verify }

// A longer list is quoted as its two ends and the values that matter.
const max_full_list = 8

pub fn describe<K: Key + Copy + Owned + Shown>(history: History<K>, anomaly: Anomaly) -> Text {
  if not verify(history, anomaly) { return "a witness that this history doesn't bear out" }
  var lines: List<Text> = [
    "{spaced(anomaly.kind.name)}, which {spaced(anomaly.kind.level.name)} forbids:",
  ]

  // A loss's chain says why the append was owed, so it comes first.
  witness = anomaly.witness
  if witness.evidence is :lost(_, _, _) {
    add_chains(edit lines, history, witness)
    add_evidence(edit lines, history, witness)
  } else {
    add_evidence(edit lines, history, witness)
    add_chains(edit lines, history, witness)
  }

  add_settlements(edit lines, history, witness)
  lines.join("\n  ")
}

fn spaced(name: Str) -> Text { name.replace("_", " ") }

// The parts of a description are inline, since their calls would add a few percent to a short one.
inline fn add_evidence<K: Key + Copy + Owned + Shown>(
  edit lines: List<Text>,
  history: History<K>,
  witness: Witness,
) {
  match witness.evidence {
    :bad_read(read, flaw) => lines.push("{flaw_text(history, read, flaw)}.")
    :disagreement(read, append, other_read, other_append) => {
      lines.push("{order_text(history, read, append, other_append)}.")
      lines.push("{order_text(history, other_read, other_append, append)}.")
    }
    :cycle(cycle) => for step in cycle {
      lines.push("T{step.source()} precedes T{step.target()}: {reason_text(history, step)}.")
    }
    :lost(read, append, seen_by) => {
      start = witness.chain_start((seen_by else append).transaction)
        else panic("a verified chain has a start")
      lines.push("{follows_text(history, start, read.transaction)}.")
      lines.push("{miss_text(history, read, append)}.")
    }
    :missed_commit(read, append) => {
      lines.push("{follows_text(history, append.transaction, read.transaction)}.")
      lines.push("{miss_text(history, read, append)}.")
    }
    :went_back(read, append, earlier) => {
      lines.push("{reason_text(history, :saw(earlier, append))}.")
      lines.push("{follows_text(history, earlier.transaction, read.transaction)}.")
      lines.push("{miss_text(history, read, append)}.")
    }
  }
}

inline fn add_chains<K: Key + Copy + Owned + Shown>(
  edit lines: List<Text>,
  history: History<K>,
  witness: Witness,
) {
  if first_sighting(history, witness.evidence) is some(first) {
    lines.push(sighting_text(history, first))
  }

  for _, sighting in witness.sightings { lines.push(sighting_text(history, sighting)) }
}

// A loss has the first read of its chain in its evidence, which doesn't say what that read saw. A
// caller may have made the witness, so only the history can tell.
inline fn first_sighting<K: Key + Copy + Owned>(
  history: History<K>,
  evidence: Evidence,
) -> Sighting? {
  :lost(_, lost, some(read)) = evidence else return none
  Sighting { read, append: append_seen(history, read, lost) else panic("a verified loss was seen") }
}

fn sighting_text<K: Key + Copy + Owned + Shown>(history: History<K>, sighting: Sighting) -> Text {
  Sighting { read, append } = sighting
  "T{append.transaction} timed out, but it committed: {reason_text(history, :saw(read, append))}."
}

inline fn add_settlements<K: Key + Copy + Owned>(
  edit lines: List<Text>,
  history: History<K>,
  witness: Witness,
) {
  var settled = Map<Size, Settlement>()
  for transaction in witness.cited() {
    if history.settlement(transaction) is some(settlement) { settled[transaction] = settlement }
  }

  for transaction in settled.keys().sorted() {
    lines.push("T{transaction} timed out, and was settled as {settled[transaction].name}.")
  }
}

fn follows_text<K: Key + Copy + Owned>(history: History<K>, earlier: Size, later: Size) -> Text {
  match (history.mark(earlier), history.mark(later)) {
    (_, some(:final)) => "T{earlier} was acknowledged, and T{later} is final"
    (some(:turn(client, lower)), some(:turn(_, turn))) => "T{earlier} was acknowledged as client {client}'s turn {lower}, and T{later} is its turn {turn}"
    else => panic("a verified witness cites marks here")
  }
}

fn flaw_text<K: Key + Copy + Owned + Shown>(history: History<K>, read: OpId, flaw: Flaw) -> Text {
  values: List<Int> = match flaw {
    :garbage(value) | :duplicate(value) => [value]
    else => flaw.appends().map(append => value_at(history, append))
  }

  complaint = match flaw {
    :garbage(value) => "has {value}, though nobody appended it"
    :duplicate(value) => "has {value} more than once"
    :aborted(append) => "has {append_text(history, append)}, though T{append.transaction} aborted"
    :partial(seen, missed) =>
      "has {append_text(history, seen)} but lacks {append_text(history, missed)}"
    :future(append) => "has {append_text(history, append)} before it was appended"
    :own_missing(append) => "lacks {append_text(history, append)}, which was already appended"
    :reordered(first, second) =>
      "has {append_text(history, first)} before {append_text(history, second)}, and not after"
    :interleaved(first, between, last) => {
      ends = "{append_text(history, first)} and {append_text(history, last)}"
      "has {append_text(history, between)} between {ends}"
    }
  }

  "{read_text(history, read, values)}, which {complaint}"
}

fn reason_text<K: Key + Copy + Owned + Shown>(history: History<K>, dependency: Dependency) -> Text {
  match dependency {
    :saw(read, append) => {
      quote = read_text(history, read, [value_at(history, append)])
      "{quote}, which has {append_text(history, append)}"
    }
    :appended_before(read, first, second) => order_text(history, read, first, second)
    :missed(read, append) => miss_text(history, read, append)
    :overwrote(read, append, own) =>
      "{miss_text(history, read, append)}, and appended {value_at(history, own)} to it"
    :finished_before(source, target) => {
      finished = span_of(history, source).finished
      "T{source} finished at {finished}, and T{target} began at {span_of(history, target).started}"
    }
    :followed_by(source, target) => follows_text(history, source, target)
  }
}

fn miss_text<K: Key + Copy + Owned + Shown>(history: History<K>, read: OpId, append: OpId) -> Text {
  "{read_text(history, read, [])}, which lacks {append_text(history, append)}"
}

fn order_text<K: Key + Copy + Owned + Shown>(
  history: History<K>,
  read: OpId,
  first: OpId,
  second: OpId,
) -> Text {
  quote = read_text(history, read, [value_at(history, first), value_at(history, second)])
  "{quote}, so {append_text(history, first)} came before {append_text(history, second)}"
}

fn read_text<K: Key + Copy + Owned + Shown>(history: History<K>, read: OpId, cited: [Int]) -> Text {
  some(:read(key, list)) = history.op(read) else panic("a verified witness cites a read here")
  shown = if list.size <= max_full_list {
    List<Size>.filled_by(list.size, at => at)
  } else {
    cited.flat_map(value => positions_of(history, read, value)) + [0, list.size - 1]
  }

  "T{read.transaction} read {key} as {excerpt(list, shown)}"
}

// A value's first two positions, which are enough to show that it's repeated.
fn positions_of<K: Key + Copy + Owned>(history: History<K>, read: OpId, value: Int) -> List<Size> {
  first = history.find_in(read, value) else return []
  second = history.find_in(read, value, first + 1) else return [first]
  [first, second]
}

// The values at some positions, which may be in any order and may repeat, with dots for each gap.
fn excerpt(list: [Int], shown: [Size]) -> Text {
  var parts = List<Text>(), next = 0
  for at in shown.sorted() {
    if at > next { parts.push("...") }
    if at >= next { parts.push("{list[at]}") }
    next = at + 1
  }

  "[{parts.join(", ")}]"
}

fn append_text<K: Key + Copy + Owned>(history: History<K>, append: OpId) -> Text {
  "T{append.transaction}'s {value_at(history, append)}"
}

fn value_at<K: Key + Copy + Owned>(history: History<K>, append: OpId) -> Int {
  some(:append(_, value)) = history.op(append) else panic("a verified witness cites an append here")
  value
}

fn span_of<K: Key + Copy + Owned>(history: History<K>, transaction: Size) -> Span {
  history.transactions[transaction].span else panic("a verified witness cites a span here")
}
