// What a large history's report has to be.
import isolation { Anomaly, Kind }

pub type Expected =
  | clean
  // Just one anomaly.
  | only(Kind)
  // So many anomalies, all of one kind.
  | all_of(Size, Kind)
  // So many of the first kind, then so many of the next, and nothing else.
  | exactly(List<(Size, Kind)>)
  // Any anomalies, so long as one is of this kind.
  | including(Kind)
  // Only the time is judged.
  | anything

pub data Unexpected { name: Text, kinds: Text, count: Size }

pub fn Expected.judge(self, name: Str, anomalies: [Anomaly]) fails Unexpected {
  kinds = anomalies.map(found => found.kind)
  if not @is_met(kinds) {
    names = Set.of(kinds).keys().map(kind => kind.name)
    fail Unexpected { name, kinds: names.join(" "), count: kinds.size }
  }
}

fn Expected.is_met(self, kinds: [Kind]) -> Bool {
  match self {
    :clean => kinds.is_empty()
    :only(kind) => kinds == [kind]
    :all_of(count, kind) => kinds == List.filled(count, kind)
    :exactly(runs) => kinds == runs.flat_map(((count, kind)) => List.filled(count, kind))
    :including(kind) => kinds.has(kind)
    :anything => true
  }
}
