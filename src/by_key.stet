// Regroups a history by key, since everything that a read reveals is about its own key.

import ./history { History, OpId }

pub data Append { id: OpId, value: Int }

// `own` is the appends to this key that the reader had made by then, as a range of `appends`.
pub data Read { id: OpId, list: [Int], own_start: Size, own_end: Size }

// The operations on one key, in the history's order. So each transaction's appends are together, in
// the order that it made them.
pub type KeyOps {
  pub readonly appends: List<Append> = [],
  pub readonly reads: List<Read> = [],
  index_by_value: Map<Int, Size> = Map(),
  // Where the latest transaction's appends begin.
  run_start: Size = 0,
}

pub fn group<K: Key + Copy + Owned>(history: History<K>) -> List<KeyOps> {
  var numbers = Map<K, Size>(), keys = List<KeyOps>()
  for number, transaction in history.transactions {
    for step, op in transaction.ops {
      id = OpId { transaction: number, step }
      at = match op {
        :append(key, _) | :read(key, _) => numbers.get_or_insert(key, keys.size)
      }

      if at == keys.size { keys.push(KeyOps {}) }
      edit ops = keys[at]
      if ops.appends.last()?.id.transaction != number { ops.run_start = ops.appends.size }
      match op {
        :append(_, value) => {
          ops.index_by_value[value] = ops.appends.size
          ops.appends.push(Append { id, value })
        }
        :read(_, list) =>
          ops.reads.push(Read { id, list, own_start: ops.run_start, own_end: ops.appends.size })
      }
    }
  }

  keys
}

// Where the append of a value is in `appends`.
pub fn KeyOps.index_of(self, value: Int) -> Size? { @index_by_value.get(value) }

// The append of a value that a flawless read has.
pub fn KeyOps.id_of(self, value: Int) -> OpId { @appends[@index_by_value[value]].id }

// What a flawless read saw of other transactions: its list, less its own appends at the end.
pub fn Read.view(self) -> [Int] { @list[..@list.size - (@own_end - @own_start)] }
