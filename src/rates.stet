// Prices layers by how often each one is rebuilt, independently of the others.
import ./percent { Percent, percent_units }
import ./plan { Cost }
import ./stack { ByteCount }

// What a chance of one is counted as, for rates. Counting in 10^18ths is exact for four layers and
// rounded for more. Floats would turn ties into savings.
pub const certain = 1_000_000_000_000_000_000

// The chance that a download is an update that rebuilds none of these layers, rounded down.
pub spec fn chance_unchanged(rebuilt: [Percent], installs: Percent) -> Int {
  claim 0 <= result <= certain

  lowest = rebuilt.first() else return certain / percent_units * (percent_units - installs.units)
  chance_unchanged(rebuilt[1..], installs) * (percent_units - lowest.units) / percent_units
}

// The same chance with no rounding is `ways_unchanged` out of `ways`.
spec fn ways_unchanged(rebuilt: [Percent], installs: Percent) -> Int {
  lowest = rebuilt.first() else return 10_000 - installs.units
  ways_unchanged(rebuilt[1..], installs) * (10_000 - lowest.units)
}

spec fn ways(rebuilt: [Percent]) -> Int {
  claim result > 0

  if rebuilt.is_empty() { 10_000 } else { ways(rebuilt[1..]) * 10_000 }
}

// Rounding moves a chance by at most one 10^18th for each layer.
pub proof fn rounding_is_slight(rebuilt: [Percent], installs: Percent) {
  claim chance_unchanged(rebuilt, installs) * ways(rebuilt)
    <= ways_unchanged(rebuilt, installs) * 1_000_000_000_000_000_000
    <= (chance_unchanged(rebuilt, installs) + rebuilt.size) * ways(rebuilt)
  decreases rebuilt.size

  if rebuilt.size > 0 { rounding_is_slight(rebuilt[1..], installs) }
}

// A combined layer has to be downloaded whenever any of its parts is rebuilt, and by every install.
pub spec fn is_price(cost: Cost, bytes: Int, rebuilt: [Percent], installs: Percent) -> Bool {
  cost.bytes == bytes and cost.expected == (certain - chance_unchanged(rebuilt, installs)) * bytes
}

// Prices each run of layers, whose size is at `sizes[top][low]`.
pub fn price(sizes: [List<ByteCount>], rebuilt: [Percent], installs: Percent) -> List<List<Cost>> {
  require sizes.size == rebuilt.size
  claim result.size == sizes.size
  claim every top, costs in result {
    are_prices_up_to(sizes[top], rebuilt[..top + 1], installs, costs)
  }

  List.filled_by(sizes.size, top => prices_up_to(sizes[top], rebuilt[..top + 1], installs))
}

pub spec fn are_prices_up_to(
  sizes: [ByteCount],
  rebuilt: [Percent],
  installs: Percent,
  costs: [Cost],
) -> Bool {
  costs.size == rebuilt.size == sizes.size
    and every low, cost in costs { is_price(cost, sizes[low], rebuilt[low..], installs) }
}

// Prices the runs that end with the last of these layers.
fn prices_up_to(sizes: [ByteCount], rebuilt: [Percent], installs: Percent) -> List<Cost> {
  require sizes.size == rebuilt.size
  claim are_prices_up_to(sizes, rebuilt, installs, result)

  var costs = List.filled(sizes.size, Cost {})
  var unchanged: i128 = certain / percent_units * (percent_units - installs.units)
  for low, bytes in reverse sizes {
    invariant costs.size == sizes.size and unchanged == chance_unchanged(rebuilt[low..], installs)

    unchanged = unchanged * (percent_units - rebuilt[low].units) / percent_units
    costs[low] = Cost { expected: (certain - unchanged) * bytes, bytes }
  }

  costs
}
