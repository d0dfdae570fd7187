// Why counting the names that survive gives the size of a run of layers.
part of fates

// Whether the layers from `low` up to `top` ship this name, and none of them hides it.
spec fn Fate.survives(self, low: Int, top: Int) -> Bool {
  low <= @entry.layer <= top and not is_at_most(@hidden_by, top)
}

spec fn is_named(fates: [Fate], low: Int, top: Int, node: Int) -> Bool {
  any fate in fates { fate.entry.node == node and fate.survives(low, top) }
}

spec fn bytes_named(stack: Stack, fates: [Fate], low: Int, top: Int) -> Int {
  range_list(0, stack.nodes.size)
    .sum(node => if is_named(fates, low, top, node) { stack.nodes[node].size } else { 0 })
}

spec fn bytes_added(stack: Stack, earlier: [Fate], fate: Fate, low: Int, top: Int) -> Int {
  is_new = fate.survives(low, top) and not is_named(earlier, 0, top, fate.entry.node)
  if is_new { stack.bytes_in(fate.entry.node) } else { 0 }
}

proof fn one_more_name(stack: Stack, fates: [Fate], at: Int, low: Int, top: Int) {
  require is_top_down(fates) and 0 <= at < fates.size
  claim bytes_named(stack, fates[..at + 1], low, top)
    == bytes_named(stack, fates[..at], low, top)
      + bytes_added(stack, fates[..at], fates[at], low, top)

  if fates[at].entry.node < stack.nodes.size {
    sum_differs_at(
      range_list(0, stack.nodes.size),
      fates[at].entry.node,
      node => if is_named(fates[..at + 1], low, top, node) { stack.nodes[node].size } else { 0 },
      node => if is_named(fates[..at], low, top, node) { stack.nodes[node].size } else { 0 },
    )
  }
}

proof fn named_bytes_are_shown(stack: Stack, fates: [Fate], low: Int, top: Int) {
  require are_fates(stack, fates) and 0 <= low <= top < stack.layers.size
  claim bytes_named(stack, fates, low, top) == stack.bytes_combined(low, top + 1)

  prove every fate in fates {
    if fate.survives(low, top) { stack.shows(low, top + 1, fate.entry.layer, fate.entry.node) }
  } by {
    seen_unless_hidden(stack, low, top + 1, fate.path, fate.entry)
  }

  prove every path: PathId, entry: Entry {
    if seen(stack.paths, stack.layers[low..top + 1], path, none) == entry {
      stack.bytes_in(entry.node) == 0 or is_named(fates, low, top, entry.node)
    }
  } by {
    seen_unless_hidden(stack, low, top + 1, path, entry)
  }

  prove every layer in low..=top, node in 0..stack.nodes.size {
    if stack.shows(low, top + 1, layer, node) and stack.nodes[node].size > 0 {
      is_named(fates, low, top, node)
    }
  }
}

// A run of layers shows an entry if one of them has it, and none of those above that one hides it.
proof fn seen_unless_hidden(stack: Stack, start: Int, end: Int, path: PathId, entry: Entry) {
  require 0 <= start <= end <= stack.layers.size
  claim (seen(stack.paths, stack.layers[start..end], path, none) == entry)
    == (start <= entry.layer < end
      and stack.layers[entry.layer].entry(path) == entry
      and every at in entry.layer + 1..end { not hides(stack.paths, stack.layers[at], path) })
  decreases end

  if start < end { seen_unless_hidden(stack, start, end - 1, path, entry) }
}
