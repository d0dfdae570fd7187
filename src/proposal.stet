// Turns the cheapest plan into a description of the layers to make.
import ./combine
import ./fates { Fate }
import ./groupings { each_alone, start_of }
import ./history { History, ReleaseBytes }
import ./layers { Change, Layer, are_trees, seen }
import ./path_table { PathId, PathTable }
import ./percent { Percent }
import ./plan { Cost }
import ./pricing { Pricing }
import ./run_sizes
import ./stack { ByteCount, Stack }

pub data Download { bytes: ByteCount, expected_bytes: ByteCount }

// A file, folder or link of a combined layer, and the old layer to take it from.
pub data Source { path: Text, layer: Int }

// One new layer, in place of those from `first` to `last`, which are numbered from 1.
pub data Combination {
  first: Int,
  last: Int,
  before: Download,
  after: Download,
  removals: List<Text> = [],  // the paths that need a removal marker
  opaque_folders: List<Text> = [],  // the folders that need an opaque marker
  entries: List<Source> = [],  // all that it holds besides, with each folder before its contents
}

pub data Proposal {
  before: Download,
  after: Download,
  combinations: List<Combination>,
  releases: List<ReleaseBytes>?,  // only with a history
}

// Whether this describes the best plan at the stack's true prices, by new layers that can be built
// and that give the same final tree.
pub spec fn Proposal.is_right_for(self, stack: Stack, pricing: Pricing) -> Bool {
  any costs: [List<Cost>], ends: [Size], restacked: [Layer] {
    are_true_prices(stack, pricing, costs)
      and plan.is_best(costs, ends)
      and can_replace(stack, ends, restacked)
      and are_combinations_for(@combinations, stack.paths, ends, restacked)
      and match pricing.updates {
        :rates(_) => @releases is none
        :history(past) => @is_true_to(past, pricing.installs, costs, ends)
      }
  }
}

// Whether the figures are what the players would have downloaded, and no grouping would serve them
// better. This takes only the sizes from `costs`, and so doesn't rest on how a run is priced.
spec fn Proposal.is_true_to(
  self,
  past: History,
  installs: Percent,
  costs: [List<Cost>],
  ends: [Size],
) -> Bool {
  past.is_average(@before.expected_bytes, costs, each_alone(costs.size), installs)
    and past.is_average(@after.expected_bytes, costs, ends, installs)
    and past.is_least(costs, ends, installs)
    and @releases is some(rows)
    and past.is_comparison(rows, costs, ends)
}

spec fn are_true_prices(stack: Stack, pricing: Pricing, costs: [List<Cost>]) -> Bool {
  costs.size == stack.layers.size and every top, row in costs {
    row.size == top + 1 and every low, cost in row {
      pricing.is_price(cost, stack.bytes_combined(low, top + 1), low, top + 1)
    }
  }
}

spec fn can_replace(stack: Stack, ends: [Size], restacked: [Layer]) -> Bool {
  restacked.size == ends.size
    and are_trees(stack.paths, restacked)
    and combine.are_made_from(stack.paths, restacked, stack.layers, ends)
    and every path: PathId {
      seen(stack.paths, restacked, path, none) == seen(stack.paths, stack.layers, path, none)
    }
}

// Whether there's just one combination for each group of several layers, in order, and it lists the
// group's new layer.
spec fn are_combinations_for(
  combinations: [Combination],
  paths: PathTable,
  ends: [Size],
  restacked: [Layer],
) -> Bool {
  decreases ends.size

  end = ends.last() else return combinations.is_empty()
  at = ends.size - 1
  start = start_of(ends, at)
  if end <= start + 1 {
    return are_combinations_for(combinations, paths, ends[..at], restacked)
  }

  top = combinations.last() else return false
  layer = restacked.get(at) else return false
  top.first == start + 1
    and top.last == end
    and top.lists(paths, layer)
    and are_combinations_for(combinations[..combinations.size - 1], paths, ends[..at], restacked)
}

pub fn propose(stack: Stack, followed: [Fate], pricing: Pricing) -> Proposal {
  proved require fates.are_fates(stack, followed)
  claim result.is_right_for(stack, pricing)

  costs = pricing.price(run_sizes.combined_sizes(stack, followed))
  best = plan.cheapest(costs)
  restacked = combine.restack(stack, followed, best.ends)
  combinations = list_combinations(stack, pricing, costs, best.ends, restacked)
  prove are_true_prices(stack, pricing, costs)
  proposed = Proposal {
    before: apart(pricing, costs, 0, costs.size),
    after: round_to_bytes(pricing, best.cost),
    combinations,
    releases: if pricing.updates is :history(past) { past.compare(costs, best.ends) } else { none },
  }

  prove if pricing.updates is :history(past) {
    proposed.is_true_to(past, pricing.installs, costs, best.ends)
  } by {
    if pricing.updates is :history(past) {
      history.best_is_least(past, costs, pricing.installs, best.ends)
      history.rounds_to_average(past, costs, pricing.installs, best.ends)

      // `before` is the average for the grouping that combines nothing.
      history.rounds_to_average(past, costs, pricing.installs, each_alone(costs.size))
    }
  }

  proposed
}

fn list_combinations(
  stack: Stack,
  pricing: Pricing,
  costs: [List<Cost>],
  ends: [Size],
  restacked: [Layer],
) -> List<Combination> {
  claim are_combinations_for(result, stack.paths, ends, restacked)

  var combinations = List<Combination>(), start = 0
  for at, end in ends {
    invariant start == start_of(ends, at)
      and are_combinations_for(combinations, stack.paths, ends[..at], restacked)

    cost = costs[end - 1][start]
    if size_of_layer(stack, restacked[at]) != cost.bytes {
      panic("a layer was priced at the wrong size")
    }

    if end > start + 1 {
      var combination = Combination {
        first: start + 1,
        last: end,
        before: apart(pricing, costs, start, end),
        after: round_to_bytes(pricing, cost),
      }

      combination.list_contents(stack.paths, restacked[at])
      combinations.push(combination)
    }

    start = end
  }

  combinations
}

// Names are one file only if they have the same inode and are taken from the same layer.
fn size_of_layer(stack: Stack, layer: Layer) -> ByteCount {
  files = Set.of(layer.changes.filter_map((_, change) => change.entry()))
  files.keys().sum(entry => stack.size_of(entry.node))
}

fn round_to_bytes(pricing: Pricing, cost: Cost) -> Download {
  Download { bytes: cost.bytes, expected_bytes: cost.expected_bytes(pricing.certain()) }
}

// What the layers in `start..end` take if none of them is combined.
fn apart(pricing: Pricing, costs: [List<Cost>], start: Int, end: Int) -> Download {
  claim if start == 0 and Size.of(end) is some(count) {
    result.expected_bytes
      == (plan.expected_download(costs, each_alone(count)) + pricing.certain() / 2)
        / pricing.certain()
  }

  var total = Cost {}
  for layer in start..end {
    invariant if start == 0 {
      total.expected == plan.expected_download(costs, each_alone(layer))
    }

    total = total.plus(costs[layer][layer])
  }

  round_to_bytes(pricing, total)
}

// Whether this lists all of `layer`'s markers and entries, and nothing else.
spec fn Combination.lists(self, paths: PathTable, layer: Layer) -> Bool {
  (every path, change in layer.changes { @has_change(paths.spelling(path), change) })
    and @is_part_of(paths, layer)
}

spec fn Combination.has_change(self, name: [u8], change: Change) -> Bool {
  (change is not :removal or any removal in @removals { removal.bytes == name })
    and (change is not :opaque_folder(_) or any folder in @opaque_folders { folder.bytes == name })
    and (change.entry() is not some(entry) or any source in @entries {
      source.path.bytes == name and source.layer == entry.layer + 1
    })
}

spec fn Combination.is_part_of(self, paths: PathTable, layer: Layer) -> Bool {
  (every name in @removals {
    any path, change in layer.changes { paths.spelling(path) == name.bytes and change is :removal }
  })
    and (every name in @opaque_folders {
      any path, change in layer.changes {
        paths.spelling(path) == name.bytes and change is :opaque_folder(_)
      }
    })
    and every source in @entries {
      any path, change in layer.changes {
        paths.spelling(path) == source.path.bytes
          and change.entry() is some(entry)
          and source.layer == entry.layer + 1
      }
    }
}

fn Combination.list_contents(edit self, paths: PathTable, layer: Layer) {
  proved require @removals.is_empty() and @opaque_folders.is_empty() and @entries.is_empty()
  claim @lists(paths, layer)

  for path, change in layer.changes {
    invariant @is_part_of(paths, layer)

    // Nothing so far has been left out.
    invariant every done, listed in layer.changes {
      _rest.has(done) or @has_change(paths.spelling(done), listed)
    }

    name = paths.spell(path)
    if change is :removal { @removals.push(name) }
    if change is :opaque_folder(_) { @opaque_folders.push(name) }
    if change.entry() is some(entry) {
      @entries.push(Source { path: name, layer: entry.layer + 1 })
    }
  }

  @entries.sort_by(entry => entry.path[..])
  @removals.sort()
  @opaque_folders.sort()
}
