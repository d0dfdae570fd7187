// Chooses which neighboring layers to combine, given the price of each run of them.
import ./groupings { is_grouping, start_of }
import ./stack { ByteCount }

// What some layers cost. `expected` is their bytes times the chance that a download needs them.
pub data Cost { expected: i128 = 0, bytes: ByteCount = 0 }

pub fn Cost.plus(self, other: Cost) -> Cost {
  Cost { expected: @expected + other.expected, bytes: @bytes + other.bytes }
}

// To the nearest byte, with halves up. `one` is what a chance of one was counted as.
pub fn Cost.expected_bytes(self, one: i128) -> ByteCount { Int((@expected + one / 2) / one) }

// A way to group the lowest layers, as in `groupings.is_grouping`.
pub data Plan { ends: List<Size> = [], cost: Cost = Cost {} }

spec fn group_download(costs: [List<Cost>], start: Int, end: Int) -> Int {
  costs.get(end - 1)?.get(start)?.expected else 0
}

pub spec fn group_size(costs: [List<Cost>], start: Int, end: Int) -> Int {
  costs.get(end - 1)?.get(start)?.bytes else 0
}

// The expected download of the groups in `ends`.
pub spec fn expected_download(costs: [List<Cost>], ends: [Size]) -> Int {
  end = ends.last() else return 0
  expected_download(costs, ends[..ends.size - 1])
    + group_download(costs, start_of(ends, ends.size - 1), end)
}

// The size of the package that has the groups in `ends`.
pub spec fn full_size(costs: [List<Cost>], ends: [Size]) -> Int {
  end = ends.last() else return 0
  full_size(costs, ends[..ends.size - 1]) + group_size(costs, start_of(ends, ends.size - 1), end)
}

// What plans are compared by.
spec data Score { download: Int, size: Int, layers: Int }

spec fn score(costs: [List<Cost>], ends: [Size]) -> Score {
  Score {
    download: expected_download(costs, ends),
    size: full_size(costs, ends),
    layers: ends.size,
  }
}

// A tie goes to the smaller package, and then to the plan that combines less.
spec fn Score.is_as_good_as(self, other: Score) -> Bool {
  if @download != other.download { return @download < other.download }
  if @size != other.size { return @size < other.size }
  @layers >= other.layers
}

pub spec fn is_best(costs: [List<Cost>], ends: [Size]) -> Bool {
  is_grouping(ends, costs.size) and every other: [Size] {
    if is_grouping(other, costs.size) { score(costs, ends).is_as_good_as(score(costs, other)) }
  }
}

// Returns the plan with the least expected download.
pub fn cheapest(costs: [List<Cost>]) -> Plan {
  claim is_plan(costs, result, costs.size)
  claim is_best(costs, result.ends)

  // No other way of combining neighbors has a smaller expected download.
  claim every other: [Size] {
    if is_grouping(other, costs.size) { result.cost.expected <= expected_download(costs, other) }
  }

  var best: List<Plan> = [Plan {}]  // for the lowest 0, 1, 2 … layers
  for end in 1..costs.size + 1 {
    invariant best.size == end and are_plans(costs, best) and are_unbeaten(costs, best)

    best.push(extend_best(costs, best))
  }

  prove every other: [Size] {
    if is_grouping(other, costs.size) {
      best[costs.size].score().is_as_good_as(score(costs, other))
    }
  } by {
    no_grouping_is_better(costs, best, other, costs.size)
  }

  best[costs.size]
}

// Given the best plan for each smaller count of layers, returns the best for `best.size` layers.
fn extend_best(costs: [List<Cost>], best: [Plan]) -> Plan {
  proved require best.size > 0 and are_plans(costs, best)
  claim is_plan(costs, result, best.size)
  claim every start, plan in best {
    result.score().is_as_good_as(plan.score_with(costs, start, best.size))
  }

  last_group = costs[best.size - 1]
  var chosen = 0
  for start in 1..best.size {
    invariant every other in 0..start {
      best[chosen].score_with(costs, chosen, best.size)
        .is_as_good_as(best[other].score_with(costs, other, best.size))
    }

    if rank(best[start], last_group[start]) < rank(best[chosen], last_group[chosen]) {
      chosen = start
    }
  }

  var ends = best[chosen].ends
  ends.push(best.size)
  Plan { ends, cost: best[chosen].cost.plus(last_group[chosen]) }
}

fn rank(lower: Plan, last_group: Cost) -> (i128, Int, Int) {
  cost = lower.cost.plus(last_group)
  (cost.expected, cost.bytes, -lower.ends.size)
}

spec fn Plan.score(self) -> Score {
  Score { download: @cost.expected, size: @cost.bytes, layers: @ends.size }
}

// This plan's score with one more group on top, of the layers in `start..end`.
spec fn Plan.score_with(self, costs: [List<Cost>], start: Int, end: Int) -> Score {
  Score {
    download: @cost.expected + group_download(costs, start, end),
    size: @cost.bytes + group_size(costs, start, end),
    layers: @ends.size + 1,
  }
}

// Whether `plan` groups the lowest `count` layers, and has the right cost.
pub spec fn is_plan(costs: [List<Cost>], plan: Plan, count: Int) -> Bool {
  is_grouping(plan.ends, count)
    and plan.cost.expected == expected_download(costs, plan.ends)
    and plan.cost.bytes == full_size(costs, plan.ends)
}

spec fn are_plans(costs: [List<Cost>], plans: [Plan]) -> Bool {
  every count, plan in plans { is_plan(costs, plan, count) }
}

// Whether no plan is beaten by a shorter one with one more group on top.
spec fn are_unbeaten(costs: [List<Cost>], plans: [Plan]) -> Bool {
  every end in 0..plans.size {
    every start in 0..end {
      plans[end].score().is_as_good_as(plans[start].score_with(costs, start, end))
    }
  }
}

proof fn no_grouping_is_better(costs: [List<Cost>], best: [Plan], ends: [Size], count: Size) {
  require count < best.size and are_plans(costs, best) and are_unbeaten(costs, best)
  claim if is_grouping(ends, count) { best[count].score().is_as_good_as(score(costs, ends)) }
  decreases ends.size

  if ends.size > 0 and is_grouping(ends, count) {
    no_grouping_is_better(costs, best, ends[..ends.size - 1], start_of(ends, ends.size - 1))
  }
}
