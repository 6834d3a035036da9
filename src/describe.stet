// Puts a witness into words, with all that it quotes from the history.

import ./anomaly { Anomaly, Dependency, Flaw }
import ./history { History, OpId, Span }
import ./verify { verify }

pub fn describe<K: Key + Copy + Owned + Shown>(history: History<K>, anomaly: Anomaly) -> Text {
  if not verify(history, anomaly) { return "a witness that this history doesn't bear out" }
  var lines: List<Text> = [
    "{spaced(anomaly.kind.name)}, which {spaced(anomaly.kind.level.name)} forbids:",
  ]
  match anomaly.witness.evidence {
    :bad_read(read, flaw) =>
      lines.push("{read_text(history, read)}, which {flaw_text(history, flaw)}.")
    :disagreement(read, append, other_read, other_append) => {
      lines.push("{order_text(history, read, append, other_append)}.")
      lines.push("{order_text(history, other_read, other_append, append)}.")
    }
    :cycle(cycle) => for step in cycle {
      lines.push("T{step.source()} precedes T{step.target()}: {reason_text(history, step)}.")
    }
  }

  for transaction, sighting in anomaly.witness.sightings {
    reason = reason_text(history, :saw(sighting.read, sighting.append))
    lines.push("T{transaction} timed out, but it committed: {reason}.")
  }

  lines.join("\n  ")
}

fn spaced(name: Str) -> Text { name.replace("_", " ") }

fn flaw_text<K: Key + Copy + Owned>(history: History<K>, flaw: Flaw) -> Text {
  match flaw {
    :garbage(value) => "has {value}, though nobody appended it"
    :duplicate(value) => "has {value} more than once"
    :aborted(append) => "has {append_text(history, append)}, though T{append.transaction} aborted"
    :partial(seen, missed) =>
      "has {append_text(history, seen)} but lacks {append_text(history, missed)}"
    :future(append) => "has {append_text(history, append)} before it was appended"
    :own_missing(append) => "lacks {append_text(history, append)}, which was already appended"
    :reordered(first, second) =>
      "has {append_text(history, first)} before {append_text(history, second)}, and not after"
    :interleaved(first, between, last) => {
      ends = "{append_text(history, first)} and {append_text(history, last)}"
      "has {append_text(history, between)} between {ends}"
    }
  }
}

fn reason_text<K: Key + Copy + Owned + Shown>(history: History<K>, dependency: Dependency) -> Text {
  match dependency {
    :saw(read, append) => "{read_text(history, read)}, which has {append_text(history, append)}"
    :appended_before(read, first, second) => order_text(history, read, first, second)
    :missed(read, append) =>
      "{read_text(history, read)}, which lacks {append_text(history, append)}"
    :overwrote(read, append, own) => {
      lack = "{read_text(history, read)}, which lacks {append_text(history, append)}"
      "{lack}, and appended {value_at(history, own)} to it"
    }
    :finished_before(source, target) => {
      finished = span_of(history, source).finished
      "T{source} finished at {finished}, and T{target} began at {span_of(history, target).started}"
    }
  }
}

fn order_text<K: Key + Copy + Owned + Shown>(
  history: History<K>,
  read: OpId,
  first: OpId,
  second: OpId,
) -> Text {
  order = "{append_text(history, first)} came before {append_text(history, second)}"
  "{read_text(history, read)}, so {order}"
}

fn read_text<K: Key + Copy + Owned + Shown>(history: History<K>, read: OpId) -> Text {
  some(:read(key, list)) = history.op(read) else panic("a verified witness cites a read here")
  "T{read.transaction} read {key} as {list}"
}

fn append_text<K: Key + Copy + Owned>(history: History<K>, append: OpId) -> Text {
  "T{append.transaction}'s {value_at(history, append)}"
}

fn value_at<K: Key + Copy + Owned>(history: History<K>, append: OpId) -> Int {
  some(:append(_, value)) = history.op(append) else panic("a verified witness cites an append here")
  value
}

fn span_of<K: Key + Copy + Owned>(history: History<K>, transaction: Size) -> Span {
  history.transactions[transaction].span else panic("a verified witness cites a span here")
}
