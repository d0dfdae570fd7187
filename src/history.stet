// Prices layers by the updates that players would have made between past releases.
import ./plan { Cost, Percent, percent_units }
import ./releases { Release, Releases }
import ./stack { ByteCount }

// The shares of updates that come from one release back, two back, and so on.
pub type Behind = List<Percent> where is_whole(it)

pub fn is_whole(shares: [Percent]) -> Bool { shares.sum(share => share.units) == percent_units }

pub data History { releases: Releases, behind: Behind }

// What it takes to get a release from the one just before it, without a plan and with it.
pub data ReleaseBytes { release: Text, before: ByteCount, after: ByteCount }

// An update weighs its share in `behind`, so the updates to each release weigh 100% in all.
fn History.total_weight(self) -> Int { (@releases.size - 1) * percent_units }

// What a chance of one is counted as. That makes every chance a whole number, with no rounding.
pub fn History.certain(self) -> i128 { i128(@total_weight()) * percent_units }

// The release that a player updates from, who gets release `to` and has skipped some before it.
spec fn source(to: Int, skipped: Int) -> Int { max(to - 1 - skipped, 0) }

// Whether any layer in `start..end` differs between two releases, whatever came between them.
spec fn History.differs(self, from: Int, to: Int, start: Int, end: Int) -> Bool {
  any layer in start..end {
    @releases.get(from)?.words.get(layer) != @releases.get(to)?.words.get(layer)
  }
}

// The weight of the updates that download one layer in place of those in `start..end`.
spec fn History.weight_changed(self, start: Int, end: Int) -> Int {
  range_list(1, @releases.size).sum(to => range_list(0, @behind.size).sum(skipped => {
    if @differs(source(to, skipped), to, start, end) { @behind[skipped].units } else { 0 }
  }))
}

pub spec fn History.is_price(
  self,
  cost: Cost,
  bytes: Int,
  start: Int,
  end: Int,
  installs: Percent,
) -> Bool {
  chance =
    @total_weight() * installs.units + @weight_changed(start, end) * (10_000 - installs.units)
  cost.bytes == bytes and cost.expected == chance * bytes
}

// Prices each run of layers, whose size is at `sizes[top][low]`.
pub fn History.price(self, sizes: [List<ByteCount>], installs: Percent) -> List<List<Cost>> {
  weights = @weigh_updates(sizes.size)
  List.filled_by(sizes.size, top => @prices_up_to(sizes[top], weights[top], installs))
}

// Prices the runs that end with one layer.
fn History.prices_up_to(self, sizes: [ByteCount], weights: [Int], installs: Percent) -> List<Cost> {
  var costs = List.filled(sizes.size, Cost {}), changed: i128 = 0
  for low, bytes in reverse sizes {
    changed += weights[low]
    chance = i128(@total_weight()) * installs.units + changed * (percent_units - installs.units)
    costs[low] = Cost { expected: chance * bytes, bytes }
  }

  costs
}

// Returns, at [top][low], the weight of the updates for which `low` is the highest layer up to
// `top` that differs. So those that download the run from `low` to `top` add up to the row from
// `low` on, and an update takes a step for each layer, and not for each run.
fn History.weigh_updates(self, layer_count: Size) -> List<List<Int>> {
  var weights = List.filled_by(layer_count, top => List.filled(top + 1, 0))
  for to in 1..@releases.size {
    for skipped, share in @behind {
      add_update(edit weights, @releases[max(to - 1 - skipped, 0)], @releases[to], share.units)
    }
  }

  weights
}

fn add_update(edit weights: List<List<Int>>, from: Release, to: Release, weight: Int) {
  var highest: Size? = none
  for top in 0..weights.size {
    if from.words[top] != to.words[top] { highest = top }
    if highest is some(low) { weights[top][low] += weight }
  }
}

// Compares the layers as they are with the groups in `ends`, for each release but the first.
pub fn History.compare(self, costs: [List<Cost>], ends: [Size]) -> List<ReleaseBytes> {
  apart = List<Size>.filled_by(costs.size, layer => layer + 1)
  List.filled_by(@releases.size - 1, from => ReleaseBytes {
    release: @releases[from + 1].name,
    before: @bytes_to_update(costs, apart, from, from + 1),
    after: @bytes_to_update(costs, ends, from, from + 1),
  })
}

fn History.bytes_to_update(
  self,
  costs: [List<Cost>],
  ends: [Size],
  from: Size,
  to: Size,
) -> ByteCount {
  var total: ByteCount = 0, start = 0
  for end in ends {
    if @releases[from].words[start..end] != @releases[to].words[start..end] {
      total += costs[end - 1][start].bytes
    }

    start = end
  }

  total
}
