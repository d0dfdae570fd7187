// Sizes each run of neighboring layers as it would be if it were combined.
part proofs/surviving_names

import ./fates { Fate, are_fates, is_at_most }
import ./layers { Entry, seen }
import ./path_table { PathId }
import ./stack { ByteCount, Stack, seen_unless_hidden }

// Returns the size that each run of neighboring layers would have if it were combined, without
// combining any. That of the layers from `low` up to `top` is at [top][low].
pub fn combined_sizes(stack: Stack, fates: [Fate]) -> List<List<ByteCount>> {
  proved require are_fates(stack, fates)
  claim result.size == stack.layers.size

  // Every run is sized exactly, whether or not it's then chosen.
  claim every top, sizes in result { are_sizes_up_to(stack, top, sizes) }

  List.filled_by(stack.layers.size, top => sizes_up_to(stack, fates, top))
}

pub spec fn are_sizes_up_to(stack: Stack, top: Int, sizes: [ByteCount]) -> Bool {
  sizes.size == top + 1 and every low, size in sizes { size == stack.bytes_combined(low, top + 1) }
}

// Sizes the runs that end with the layer `top`.
fn sizes_up_to(stack: Stack, fates: [Fate], top: Size) -> List<ByteCount> {
  proved require are_fates(stack, fates) and top < stack.layers.size
  claim are_sizes_up_to(stack, top, result)

  by_layer = surviving_bytes(stack, fates, top)
  prove every low in 0..=top { by_layer[low..].sum() == stack.bytes_combined(low, top + 1) } by {
    layers_add_up(stack, fates, by_layer, low, top + 1)
  }

  var by_run = List<ByteCount>.filled(top + 1, 0), total: ByteCount = 0
  for low, bytes in reverse by_layer {
    invariant by_run.size == by_layer.size and total == by_layer[low..].sum()
    invariant every done in low..by_run.size { by_run[done] == by_layer[done..].sum() }

    total += bytes
    by_run[low] = total
  }

  by_run
}

// Returns, for each layer up to `top`, the bytes that it still names once all of those are applied.
fn surviving_bytes(stack: Stack, fates: [Fate], top: Size) -> List<ByteCount> {
  proved require are_fates(stack, fates) and top < stack.layers.size
  claim result.size == top + 1
  claim every layer, bytes in result { bytes == bytes_named(stack, fates, layer, top) }

  var by_layer = List<ByteCount>.filled(top + 1, 0)

  // A file counts once in each layer that still names it. The fates run from the top down, so it's
  // enough to remember the last layer that it was counted in.
  var counted_in = List<Size>.filled(stack.nodes.size, top + 1)
  for at, fate in fates {
    invariant every id, lowest in counted_in {
      (lowest > top or is_named(fates[..at], lowest, top, id)) and every done in fates[..at] {
        if done.entry.node == id and survives(done, top) { lowest <= done.entry.layer }
      }
    }

    invariant every position, bytes in by_layer {
      bytes == bytes_named(stack, fates[..at], position, top)
    }

    prove every position in 0..=top {
      bytes_named(stack, fates[..at + 1], position, top)
        == bytes_named(stack, fates[..at], position, top)
          + bytes_added(stack, fates[..at], fate, position, top)
    } by {
      one_more_name(stack, fates, at, position, top)
    }

    Entry { layer, node } = fate.entry
    is_hidden = fate.hidden_by is some(hider) and hider <= top
    if layer > top or is_hidden or counted_in[node] == layer { continue }
    counted_in[node] = layer
    by_layer[layer] += stack.size_of(node)
  }

  by_layer
}
