// The ways to cut a stack into groups of neighboring layers, as claims speak of them.

// Whether `ends` cuts the lowest `count` layers into groups. Each item is where one group ends and
// the next starts, so [2, 3] puts the two lowest layers together and leaves the third alone.
pub spec fn is_grouping(ends: [Size], count: Int) -> Bool {
  (ends.last() else 0) == count
    and every at in 0..ends.size { start_of(ends, at) < ends[at] <= count }
}

// Where the group that ends at `ends[at]` starts.
pub spec fn start_of(ends: [Size], at: Int) -> Int { ends.get(at - 1) else 0 }

// The grouping that combines nothing.
pub spec fn each_alone(count: Size) -> [Size] {
  claim result.size == count and every at, end in result { end == at + 1 }
  decreases count

  if count == 0 { [] } else { each_alone(count - 1) + [count] }
}
