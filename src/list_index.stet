// Finds a value in a list by binary search, however the list is ordered and whatever it repeats.

// The list's positions, sorted by their values. Those with equal values are in rising order.
pub type ListIndex { positions: List<Size> }

pub spec fn ListIndex.fits(self, list: [Int]) -> Bool {
  (every at in @positions { at < list.size })
    and (every at in 0..list.size { @positions.has(at) })
    and every j in 0..@positions.size {
      every i in 0..j {
        (list[@positions[i]], @positions[i]) <= (list[@positions[j]], @positions[j])
      }
    }
}

pub fn ListIndex.new(list: [Int]) -> ListIndex {
  claim result.fits(list)

  var positions = List<Size>.filled_by(list.size, at => at)
  positions.sort_by_int(at => list[at])
  ListIndex { positions }
}

// Returns the first position of a value that's at `start` or after it.
pub fn ListIndex.find(self, list: [Int], value: Int, start: Size) -> Size? {
  proved require @fits(list)
  claim is_first(list, value, start, result)

  at = try @positions.get(@positions.partition_point(each => (list[each], each) < (value, start)))
  if list[at] == value { at } else { none }
}

// Whether `found` is a value's first position from `start` on, or is none because it has none.
pub spec fn is_first(list: [Int], value: Int, start: Size, found: Size?) -> Bool {
  (if found is some(at) { start <= at < list.size and list[at] == value })
    and every earlier in start..(found else list.size) { list[earlier] != value }
}
