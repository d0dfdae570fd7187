// Prices layers by the updates that players would have made between past releases.
part proofs/players

import ./groupings { each_alone, is_grouping, start_of }
import ./percent { Percent, percent_units }
import ./plan { Cost }
import ./releases { Release, Releases }
import ./stack { ByteCount }

// The shares of updates that come from one release back, two back, and so on.
pub type Behind = List<Percent> where is_whole(it)

pub fn is_whole(shares: [Percent]) -> Bool { shares.sum(share => share.units) == percent_units }

pub data History { releases: Releases, behind: Behind }

// What it takes to get a release from the one just before it, without a plan and with it.
pub data ReleaseBytes { release: Text, before: ByteCount, after: ByteCount }

// An update weighs its share in `behind`, so the updates to each release weigh 100% in all.
fn History.total_weight(self) -> Int { (@releases.size - 1) * percent_units }

// What a chance of one is counted as. That makes every chance a whole number, with no rounding.
pub fn History.certain(self) -> i128 { i128(@total_weight()) * percent_units }

// The release that a player updates from, who gets release `to` and has skipped some before it.
spec fn source(to: Int, skipped: Int) -> Int { max(to - 1 - skipped, 0) }

// Whether any layer in `start..end` differs between two releases, whatever came between them.
spec fn History.differs(self, from: Int, to: Int, start: Int, end: Int) -> Bool {
  any layer in start..end {
    @releases.get(from)?.words.get(layer) != @releases.get(to)?.words.get(layer)
  }
}

spec fn History.share(self, skipped: Int) -> Int { @behind.get(skipped)?.units else 0 }

// The bytes that one player downloads to update, if the layers are shipped as the groups in `ends`.
spec fn History.update_size(self, costs: [List<Cost>], ends: [Size], from: Int, to: Int) -> Int {
  end = ends.last() else return 0
  start = start_of(ends, ends.size - 1)
  @update_size(costs, ends[..ends.size - 1], from, to)
    + if @differs(from, to, start, end) { plan.group_size(costs, start, end) } else { 0 }
}

// What the first `count` kinds of player download to get one release, if 10,000 update to it.
spec fn History.updates_to(self, costs: [List<Cost>], ends: [Size], to: Int, count: Int) -> Int {
  range_list(0, count)
    .sum(skipped => @share(skipped) * @update_size(costs, ends, source(to, skipped), to))
}

// The same for all the updates among the first `count` releases.
spec fn History.updates_among(self, costs: [List<Cost>], ends: [Size], count: Int) -> Int {
  range_list(1, count).sum(to => @updates_to(costs, ends, to, @behind.size))
}

// What's downloaded in all if each release but the first has 10^8 players, of whom `installs` take
// everything, and the rest update.
spec fn History.downloaded(self, costs: [List<Cost>], ends: [Size], installs: Percent) -> Int {
  (@releases.size - 1) * 10_000 * installs.units * plan.full_size(costs, ends)
    + (10_000 - installs.units) * @updates_among(costs, ends, @releases.size)
}

// Whether `figure` is the average of those players' downloads, to the nearest byte with halves up.
pub spec fn History.is_average(
  self,
  figure: Int,
  costs: [List<Cost>],
  ends: [Size],
  installs: Percent,
) -> Bool {
  players = (@releases.size - 1) * 100_000_000
  figure == (2 * @downloaded(costs, ends, installs) + players) / (2 * players)
}

// Whether no other way of combining neighbors would have had them download less.
pub spec fn History.is_least(self, costs: [List<Cost>], ends: [Size], installs: Percent) -> Bool {
  every other: [Size] {
    if is_grouping(other, costs.size) {
      @downloaded(costs, ends, installs) <= @downloaded(costs, other, installs)
    }
  }
}

// Of the first `count` kinds of update to one release, the weight of those that download a layer in
// place of those in `start..end`.
spec fn History.weight_to(self, to: Int, count: Int, start: Int, end: Int) -> Int {
  range_list(0, count)
    .sum(skipped => if @differs(source(to, skipped), to, start, end) { @share(skipped) } else { 0 })
}

// The same for all the updates among the first `count` releases.
spec fn History.weight_among(self, count: Int, start: Int, end: Int) -> Int {
  range_list(1, count).sum(to => @weight_to(to, @behind.size, start, end))
}

// The chance that a download takes a layer in place of those in `start..end`, out of `certain`.
spec fn History.chance(self, start: Int, end: Int, installs: Percent) -> Int {
  (@releases.size - 1) * 10_000 * installs.units
    + @weight_among(@releases.size, start, end) * (10_000 - installs.units)
}

pub spec fn History.is_price(
  self,
  cost: Cost,
  bytes: Int,
  start: Int,
  end: Int,
  installs: Percent,
) -> Bool {
  cost.bytes == bytes and cost.expected == @chance(start, end, installs) * bytes
}

// Prices each run of layers, whose size is at `sizes[top][low]`.
pub fn History.price(self, sizes: [List<ByteCount>], installs: Percent) -> List<List<Cost>> {
  claim result.size == sizes.size
  claim every top, costs in result { @are_prices_up_to(top, sizes[top], installs, costs) }

  weights = @weigh_updates(sizes.size)
  List.filled_by(sizes.size, top => @prices_up_to(top, sizes[top], weights[top], installs))
}

pub spec fn History.are_prices_up_to(
  self,
  top: Int,
  sizes: [ByteCount],
  installs: Percent,
  costs: [Cost],
) -> Bool {
  costs.size == sizes.size == top + 1
    and every low, cost in costs { @is_price(cost, sizes[low], low, top + 1, installs) }
}

// Prices the runs that end with the layer `top`.
fn History.prices_up_to(
  self,
  top: Size,
  sizes: [ByteCount],
  weights: [Int],
  installs: Percent,
) -> List<Cost> {
  require sizes.size == weights.size == top + 1
  proved require every low in 0..=top {
    weights[low..].sum() == @weight_among(@releases.size, low, top + 1)
  }

  claim @are_prices_up_to(top, sizes, installs, result)

  var costs = List.filled(sizes.size, Cost {}), changed: i128 = 0
  for low, bytes in reverse sizes {
    invariant costs.size == sizes.size and changed == weights[low..].sum()
    invariant every done in low..sizes.size {
      @is_price(costs[done], sizes[done], done, top + 1, installs)
    }

    changed += weights[low]
    chance = i128(@total_weight()) * installs.units + changed * (percent_units - installs.units)
    costs[low] = Cost { expected: chance * bytes, bytes }
  }

  costs
}

spec fn is_triangle(weights: [List<Int>], layer_count: Int) -> Bool {
  weights.size == layer_count and every top, row in weights { row.size == top + 1 }
}

// Returns, at [top][low], the weight of the updates for which `low` is the highest layer up to
// `top` that differs. So those that download the run from `low` to `top` add up to the row from
// `low` on, and an update takes a step for each layer, and not for each run.
fn History.weigh_updates(self, layer_count: Size) -> List<List<Int>> {
  claim is_triangle(result, layer_count)
  claim every top, row in result {
    every low in 0..=top {
      row[low..].sum() == @weight_among(@releases.size, low, top + 1)
    }
  }

  var weights = List.filled_by(layer_count, top => List.filled(top + 1, 0))
  for to in 1..@releases.size {
    invariant is_triangle(weights, layer_count) and every top, row in weights {
      every low in 0..=top { row[low..].sum() == @weight_among(to, low, top + 1) }
    }

    for skipped, share in @behind {
      invariant is_triangle(weights, layer_count) and every top, row in weights {
        every low in 0..=top {
          row[low..].sum()
            == @weight_among(to, low, top + 1) + @weight_to(to, skipped, low, top + 1)
        }
      }

      @add_update(edit weights, max(to - 1 - skipped, 0), to, share.units)
    }
  }

  weights
}

fn History.add_update(self, edit weights: List<List<Int>>, from: Size, to: Size, weight: Int) {
  proved require is_triangle(weights, weights.size)
  claim is_triangle(weights, (old weights).size)
  claim every top, row in weights {
    every low in 0..=top {
      row[low..].sum()
        == (old weights)[top][low..].sum()
          + if @differs(from, to, low, top + 1) { weight } else { 0 }
    }
  }

  var highest: Size? = none
  for top in 0..weights.size {
    invariant is_triangle(weights, (old weights).size)
    invariant (highest else -1) < top
      and every low in 0..=top { @differs(from, to, low, top) == (low <= (highest else -1)) }
    invariant every later in top..weights.size { weights[later] == (old weights)[later] }
    invariant every done in 0..top {
      every low in 0..=done {
        weights[done][low..].sum()
          == (old weights)[done][low..].sum()
            + if @differs(from, to, low, done + 1) { weight } else { 0 }
      }
    }

    if @releases[from].words[top] != @releases[to].words[top] { highest = top }
    if highest is some(low) { weights[top][low] += weight }
  }
}

pub spec fn History.is_comparison(
  self,
  rows: [ReleaseBytes],
  costs: [List<Cost>],
  ends: [Size],
) -> Bool {
  rows.size == @releases.size - 1 and every from, row in rows {
    row.release == @releases[from + 1].name
      and row.before == @update_size(costs, each_alone(costs.size), from, from + 1)
      and row.after == @update_size(costs, ends, from, from + 1)
  }
}

// Compares the layers as they are with the groups in `ends`, for each release but the first.
pub fn History.compare(self, costs: [List<Cost>], ends: [Size]) -> List<ReleaseBytes> {
  claim @is_comparison(result, costs, ends)

  apart = List<Size>.filled_by(costs.size, layer => layer + 1)
  List.filled_by(@releases.size - 1, from => ReleaseBytes {
    release: @releases[from + 1].name,
    before: @bytes_to_update(costs, apart, from, from + 1),
    after: @bytes_to_update(costs, ends, from, from + 1),
  })
}

fn History.bytes_to_update(
  self,
  costs: [List<Cost>],
  ends: [Size],
  from: Size,
  to: Size,
) -> ByteCount {
  claim result == @update_size(costs, ends, from, to)

  var total: ByteCount = 0, start = 0
  for at, end in ends {
    invariant start == start_of(ends, at) and total == @update_size(costs, ends[..at], from, to)

    if @releases[from].words[start..end] != @releases[to].words[start..end] {
      total += costs[end - 1][start].bytes
    }

    start = end
  }

  total
}
