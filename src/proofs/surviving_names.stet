// Why counting the names that survive gives the size of a run of layers.
part of run_sizes

// Whether one of the layers up to `top` ships this name, and none of them hides it.
spec fn survives(fate: Fate, top: Int) -> Bool {
  fate.entry.layer <= top and not is_at_most(fate.hidden_by, top)
}

spec fn is_named(fates: [Fate], layer: Int, top: Int, node: Int) -> Bool {
  any fate in fates {
    fate.entry.layer == layer and fate.entry.node == node and survives(fate, top)
  }
}

spec fn bytes_named(stack: Stack, fates: [Fate], layer: Int, top: Int) -> Int {
  range_list(0, stack.nodes.size)
    .sum(node => if is_named(fates, layer, top, node) { stack.nodes[node].size } else { 0 })
}

spec fn bytes_added(stack: Stack, earlier: [Fate], fate: Fate, layer: Int, top: Int) -> Int {
  is_new = fate.entry.layer == layer
    and survives(fate, top)
    and not is_named(earlier, layer, top, fate.entry.node)
  if is_new { stack.bytes_in(fate.entry.node) } else { 0 }
}

proof fn one_more_name(stack: Stack, fates: [Fate], at: Int, layer: Int, top: Int) {
  require 0 <= at < fates.size
  claim bytes_named(stack, fates[..at + 1], layer, top)
    == bytes_named(stack, fates[..at], layer, top)
      + bytes_added(stack, fates[..at], fates[at], layer, top)

  if fates[at].entry.node < stack.nodes.size {
    sum_differs_at(
      range_list(0, stack.nodes.size),
      fates[at].entry.node,
      node => if is_named(fates[..at + 1], layer, top, node) { stack.nodes[node].size } else { 0 },
      node => if is_named(fates[..at], layer, top, node) { stack.nodes[node].size } else { 0 },
    )
  }
}

// `by_layer` has the bytes that each of the lowest layers still names once all of those are
// applied.
proof fn layers_add_up(stack: Stack, fates: [Fate], by_layer: [ByteCount], low: Int, end: Int) {
  require are_fates(stack, fates) and 0 <= low <= end <= by_layer.size <= stack.layers.size
  require every layer, bytes in by_layer {
    bytes == bytes_named(stack, fates, layer, by_layer.size - 1)
  }

  claim by_layer[low..end].sum()
    == range_list(low, end).sum(layer => stack.bytes_taken(low, by_layer.size, layer))
  decreases end

  if low < end {
    layers_add_up(stack, fates, by_layer, low, end - 1)
    named_bytes_are_shown(stack, fates, low, end - 1, by_layer.size - 1)
  }
}

proof fn named_bytes_are_shown(stack: Stack, fates: [Fate], low: Int, layer: Int, top: Int) {
  require are_fates(stack, fates) and 0 <= low <= layer <= top < stack.layers.size
  claim bytes_named(stack, fates, layer, top) == stack.bytes_taken(low, top + 1, layer)

  prove every fate in fates {
    if fate.entry.layer == layer and survives(fate, top) {
      stack.shows(low, top + 1, layer, fate.entry.node)
    }
  } by {
    seen_unless_hidden(stack, low, top + 1, fate.path, fate.entry)
  }

  prove every path: PathId, entry: Entry {
    if seen(stack.paths, stack.layers[low..top + 1], path, none) == entry {
      stack.bytes_in(entry.node) == 0 or is_named(fates, entry.layer, top, entry.node)
    }
  } by {
    seen_unless_hidden(stack, low, top + 1, path, entry)
  }
}
