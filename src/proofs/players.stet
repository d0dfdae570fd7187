// Why adding up the prices of a plan's groups gives what its players would have downloaded.
part of history

// Whether `costs` prices every run of layers by this history.
pub spec fn History.are_prices(self, costs: [List<Cost>], installs: Percent) -> Bool {
  every top, row in costs {
    row.size == top + 1
      and every low, cost in row { @is_price(cost, cost.bytes, low, top + 1, installs) }
  }
}

pub proof fn best_is_least(past: History, costs: [List<Cost>], installs: Percent, ends: [Size]) {
  require past.are_prices(costs, installs) and plan.is_best(costs, ends)
  claim past.is_least(costs, ends, installs)

  prove every other: [Size] {
    if is_grouping(other, costs.size) {
      plan.expected_download(costs, other) == past.downloaded(costs, other, installs)
    }
  } by {
    prices_add_up(past, costs, installs, other, costs.size)
  }
}

pub proof fn rounds_to_average(
  past: History,
  costs: [List<Cost>],
  installs: Percent,
  ends: [Size],
) {
  require past.are_prices(costs, installs) and is_grouping(ends, costs.size)
  claim past.is_average(
    (plan.expected_download(costs, ends) + past.certain() / 2) / past.certain(),
    costs,
    ends,
    installs,
  )

  prices_add_up(past, costs, installs, ends, costs.size)
}

proof fn prices_add_up(
  past: History,
  costs: [List<Cost>],
  installs: Percent,
  ends: [Size],
  count: Size,
) {
  require past.are_prices(costs, installs) and count <= costs.size
  claim if is_grouping(ends, count) {
    plan.expected_download(costs, ends) == past.downloaded(costs, ends, installs)
  }

  decreases ends.size

  if ends.size == 0 {
    no_groups(past, costs, ends, past.releases.size)
  } else if is_grouping(ends, count) {
    prices_add_up(past, costs, installs, ends[..ends.size - 1], start_of(ends, ends.size - 1))
    one_more_group(past, costs, ends, past.releases.size)
  }
}

proof fn no_groups(past: History, costs: [List<Cost>], ends: [Size], count: Int) {
  require ends.size == 0
  claim past.updates_among(costs, ends, count) == 0
}

// The top group adds its size for each update that changes it.
proof fn one_more_group(past: History, costs: [List<Cost>], ends: [Size], count: Int) {
  require ends.size > 0

  spec start = start_of(ends, ends.size - 1)
  spec end = ends[ends.size - 1]
  claim past.updates_among(costs, ends, count)
    == past.updates_among(costs, ends[..ends.size - 1], count)
      + past.weight_among(count, start, end) * plan.group_size(costs, start, end)

  decreases count

  if count > 1 {
    one_more_group(past, costs, ends, count - 1)
    one_more_group_to(past, costs, ends, count - 1, past.behind.size)
  }
}

// The same for the first `count` kinds of update to one release.
proof fn one_more_group_to(past: History, costs: [List<Cost>], ends: [Size], to: Int, count: Int) {
  require ends.size > 0

  spec start = start_of(ends, ends.size - 1)
  spec end = ends[ends.size - 1]
  claim past.updates_to(costs, ends, to, count)
    == past.updates_to(costs, ends[..ends.size - 1], to, count)
      + past.weight_to(to, count, start, end) * plan.group_size(costs, start, end)

  decreases count

  if count > 0 { one_more_group_to(past, costs, ends, to, count - 1) }
}
