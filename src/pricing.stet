// The two ways to say what players download, behind one set of calls.
import ./history { History }
import ./percent { Percent }
import ./plan { Cost }
import ./rates
import ./stack { ByteCount }

pub type Updates =
  | rates(List<Percent>)  // how often each layer is rebuilt, independently of the others
  | history(History)

// `installs` is the share of downloads that take every layer. The rest are updates.
pub data Pricing { updates: Updates, installs: Percent }

// What a chance of one is counted as, in these prices.
pub fn Pricing.certain(self) -> i128 {
  match @updates {
    :rates(_) => rates.certain
    :history(past) => past.certain()
  }
}

// Prices each run of layers, whose size is at `sizes[top][low]`.
pub fn Pricing.price(self, sizes: [List<ByteCount>]) -> List<List<Cost>> {
  match @updates {
    :rates(rebuilt) => rates.price(sizes, rebuilt, @installs)
    :history(past) => past.price(sizes, @installs)
  }
}

// Whether `cost` is right for one layer of `bytes` in place of those in `start..end`.
pub spec fn Pricing.is_price(self, cost: Cost, bytes: Int, start: Int, end: Int) -> Bool {
  match @updates {
    :rates(rebuilt) => 0 <= start <= end <= rebuilt.size
      and rates.is_price(cost, bytes, rebuilt[start..end], @installs)
    :history(past) => past.is_price(cost, bytes, start, end, @installs)
  }
}
