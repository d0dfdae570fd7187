// Follows each entry up through the stack, to the layer that hides it.
part proofs/run_sizes

import ./layers { Entry, Layer, NodeId, hides, is_erased, seen }
import ./path_table { PathId, PathTable }
import ./stack { ByteCount, Stack }

// What becomes of one entry. A file's data may live on under another name.
pub data Fate {
  path: PathId,
  entry: Entry,
  hidden_by: Size?,  // the first layer that replaces or removes this name
}

// Whether `fates` has each entry of each layer, from the top layer down.
pub spec fn are_fates(stack: Stack, fates: [Fate]) -> Bool {
  (every fate in fates { is_fate(stack, fate) })
    and is_top_down(fates)
    and every layer in stack.layers {
      every path: PathId { is_followed(fates, layer, path) }
    }
}

spec fn is_fate(stack: Stack, fate: Fate) -> Bool {
  stack.layers.get(fate.entry.layer)?.entry(fate.path) == fate.entry
    and is_first_to_hide(stack, fate.entry.layer + 1, fate.path, fate.hidden_by)
}

// Whether `hider` is the first of the layers from `start` up that hides `path`, if any does.
spec fn is_first_to_hide(stack: Stack, start: Int, path: PathId, hider: Size?) -> Bool {
  if hider is some(at) {
    if not (start <= at < stack.layers.size and hides(stack.paths, stack.layers[at], path)) {
      return false
    }
  }

  every at, layer in stack.layers {
    if at >= start and hides(stack.paths, layer, path) { is_at_most(hider, at) }
  }
}

spec fn is_at_most(position: Size?, limit: Int) -> Bool { position is some(at) and at <= limit }

spec fn is_top_down(fates: [Fate]) -> Bool {
  every later in 0..fates.size {
    every earlier in 0..later { fates[earlier].entry.layer >= fates[later].entry.layer }
  }
}

spec fn is_followed(fates: [Fate], layer: Layer, path: PathId) -> Bool {
  entry = layer.entry(path) else return true
  any fate in fates { fate.path == path and fate.entry == entry }
}

// For each path, the nearest of the layers above the one that's being followed.
type Above { changed_by: List<Size?>, erased_by: List<Size?> }

// Whether this describes the layers from `start` up.
spec fn Above.describes(self, layers: [Layer], start: Int) -> Bool {
  @changed_by.size == @erased_by.size and every path in 0..@changed_by.size {
    (@changed_by[path] is not some(at)
        or start <= at < layers.size and layers[at].changes.has(path))
      and (@erased_by[path] is not some(by)
        or start <= by < layers.size and layers[by].erases_at(path))
      and every position, layer in layers {
        position < start
          or (not layer.changes.has(path) or is_at_most(@changed_by[path], position))
            and (not layer.erases_at(path) or is_at_most(@erased_by[path], position))
      }
  }
}

pub fn follow(stack: Stack) -> List<Fate> {
  claim are_fates(stack, result)

  untouched = List<Size?>.filled(stack.paths.size(), none)
  var above = Above { changed_by: untouched, erased_by: untouched }, fates = List<Fate>()
  for position, layer in reverse stack.layers {
    invariant above.describes(stack.layers, position) and is_top_down(fates)
    invariant every fate in fates { is_fate(stack, fate) and fate.entry.layer >= position }
    invariant every done in position..stack.layers.size {
      every path: PathId { is_followed(fates, stack.layers[done], path) }
    }

    for path, change in layer.changes {
      invariant is_top_down(fates)
      invariant every fate in fates { is_fate(stack, fate) and fate.entry.layer >= position }
      invariant every done in position + 1..stack.layers.size {
        every at: PathId { is_followed(fates, stack.layers[done], at) }
      }

      invariant every at: PathId { _rest.has(at) or is_followed(fates, layer, at) }

      if change.entry() is some(entry) { fates.push(above.fate(stack, path, entry)) }
    }

    above.add(stack.layers, position)
  }

  fates
}

fn Above.add(edit self, layers: [Layer], position: Size) {
  proved require position < layers.size and @describes(layers, position + 1)
  claim @describes(layers, position)

  layer = layers[position]
  for path, change in layer.changes {
    invariant every at in 0..@changed_by.size {
      @changed_by[at]
        == if layer.changes.has(at) and not _rest.has(at) {
          some(position)
        } else {
          (old @changed_by)[at]
        }
    }

    invariant every at in 0..@erased_by.size {
      @erased_by[at]
        == if layer.erases_at(at) and not _rest.has(at) {
          some(position)
        } else {
          (old @erased_by)[at]
        }
    }

    @changed_by[path] = position
    if change.erases() { @erased_by[path] = position }
  }
}

fn Above.fate(self, stack: Stack, path: PathId, entry: Entry) -> Fate {
  proved require @describes(stack.layers, entry.layer + 1)
  claim result.path == path and result.entry == entry
  claim is_first_to_hide(stack, entry.layer + 1, path, result.hidden_by)

  var fate = Fate { path, entry, hidden_by: @changed_by[path] }, at = path
  while stack.paths.parent(at) is some(folder) {
    invariant if fate.hidden_by is some(hider) {
      entry.layer < hider < stack.layers.size and hides(stack.paths, stack.layers[hider], path)
    }

    invariant every layer in stack.layers {
      if is_erased(stack.paths, layer, at) { is_erased(stack.paths, layer, path) }
    }

    invariant every position, layer in stack.layers {
      if position > entry.layer and hides(stack.paths, layer, path) {
        is_at_most(fate.hidden_by, position)
          or (stack.paths.parent(at) is some(outer) and is_erased(stack.paths, layer, outer))
      }
    }

    if @erased_by[folder] is some(layer) { fate.hidden_by = min(layer, fate.hidden_by else layer) }
    at = folder
  }

  fate
}

// Returns the paths where the layers in `start..end` hide something that those below them show.
pub fn covered_paths(stack: Stack, fates: [Fate], start: Size, end: Size) -> Set<PathId> {
  proved require are_fates(stack, fates) and start <= end <= stack.layers.size
  claim every path: PathId {
    result.has(path)
      == (seen(stack.paths, stack.layers[..start], path, none) is some(entry)
        and seen(stack.paths, stack.layers[..end], path, none) != entry)
  }

  var covered = Set<PathId>()
  for at, fate in fates {
    invariant every path: PathId {
      covered.has(path)
        == any done in fates[..at] { done.path == path and done.is_covered(start, end) }
    }

    if fate.is_covered(start, end) { covered.add(fate.path) }
  }

  prove every path: PathId, entry: Entry {
    (seen(stack.paths, stack.layers[..start], path, none) == entry
        and seen(stack.paths, stack.layers[..end], path, none) != entry)
      == any fate in fates {
        fate.path == path and fate.entry == entry and fate.is_covered(start, end)
      }
  } by {
    seen_unless_hidden(stack, 0, start, path, entry)
    seen_unless_hidden(stack, 0, end, path, entry)
  }

  covered
}

fn Fate.is_covered(self, start: Size, end: Size) -> Bool {
  @entry.layer < start and @hidden_by is some(hider) and start <= hider < end
}

// Returns the size that each run of neighboring layers would have if it were combined, without
// combining any. That of the layers from `low` up to `top` is at [top][low].
pub fn combined_sizes(stack: Stack, fates: [Fate]) -> List<List<ByteCount>> {
  proved require are_fates(stack, fates)
  claim result.size == stack.layers.size

  // Every run is sized exactly, whether or not it's then chosen.
  claim every top, sizes in result { are_sizes_up_to(stack, top, sizes) }

  List.filled_by(stack.layers.size, top => sizes_up_to(stack, fates, top))
}

pub spec fn are_sizes_up_to(stack: Stack, top: Int, sizes: [ByteCount]) -> Bool {
  sizes.size == top + 1 and every low, size in sizes { size == stack.bytes_combined(low, top + 1) }
}

fn sizes_up_to(stack: Stack, fates: [Fate], top: Size) -> List<ByteCount> {
  proved require are_fates(stack, fates) and top < stack.layers.size
  claim are_sizes_up_to(stack, top, result)

  var sizes = List<ByteCount>.filled(top + 1, 0)

  // A file counts once in each layer that still names it. The fates run from the top down, so it's
  // enough to remember the last layer that it was counted in.
  var counted_in = List<Size>.filled(stack.nodes.size, top + 1)
  for at, fate in fates {
    invariant every id, lowest in counted_in {
      (lowest > top or is_named(fates[..at], lowest, top, id)) and every done in fates[..at] {
        if done.entry.node == id and done.survives(top) { lowest <= done.entry.layer }
      }
    }

    invariant every position, size in sizes {
      size == bytes_named(stack, fates[..at], position, top)
    }

    prove every position in 0..=top {
      bytes_named(stack, fates[..at + 1], position, top)
        == bytes_named(stack, fates[..at], position, top)
          + bytes_added(stack, fates[..at], fate, position, top)
    } by {
      one_more_name(stack, fates, at, position, top)
    }

    Entry { layer, node } = fate.entry
    is_hidden = fate.hidden_by is some(hider) and hider <= top
    if layer > top or is_hidden or counted_in[node] == layer { continue }
    counted_in[node] = layer
    sizes[layer] += stack.size_of(node)
  }

  prove every low in 0..=top { sizes[low..].sum() == stack.bytes_combined(low, top + 1) } by {
    layers_add_up(stack, fates, sizes, low, top + 1)
  }

  spec by_layer = sizes
  for low in reverse 0..top {
    invariant every at, size in sizes {
      size == if at < low { by_layer[at] } else { by_layer[at..].sum() }
    }

    sizes[low] += sizes[low + 1]
  }

  sizes
}
