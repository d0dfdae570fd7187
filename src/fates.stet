// Follows each entry up through the stack, to the layer that hides it.
import ./layers { Entry, Layer, hides, is_erased }
import ./path_table { PathId }
import ./stack { Stack }

// What becomes of one entry. A file's data may live on under another name.
pub data Fate {
  path: PathId,
  entry: Entry,
  hidden_by: Size?,  // the first layer that replaces or removes this name
}

// Whether `fates` has each entry of each layer, from the top layer down.
pub spec fn are_fates(stack: Stack, fates: [Fate]) -> Bool {
  (every fate in fates { is_fate(stack, fate) })
    and is_top_down(fates)
    and every layer in stack.layers {
      every path: PathId { is_followed(fates, layer, path) }
    }
}

spec fn is_fate(stack: Stack, fate: Fate) -> Bool {
  stack.layers.get(fate.entry.layer)?.entry(fate.path) == fate.entry
    and is_first_to_hide(stack, fate.entry.layer + 1, fate.path, fate.hidden_by)
}

// Whether `hider` is the first of the layers from `start` up that hides `path`, if any does.
spec fn is_first_to_hide(stack: Stack, start: Int, path: PathId, hider: Size?) -> Bool {
  if hider is some(at) {
    if not (start <= at < stack.layers.size and hides(stack.paths, stack.layers[at], path)) {
      return false
    }
  }

  every at, layer in stack.layers {
    if at >= start and hides(stack.paths, layer, path) { is_at_most(hider, at) }
  }
}

pub spec fn is_at_most(position: Size?, limit: Int) -> Bool { position is some(at) and at <= limit }

spec fn is_top_down(fates: [Fate]) -> Bool {
  every later in 0..fates.size {
    every earlier in 0..later { fates[earlier].entry.layer >= fates[later].entry.layer }
  }
}

spec fn is_followed(fates: [Fate], layer: Layer, path: PathId) -> Bool {
  entry = layer.entry(path) else return true
  any fate in fates { fate.path == path and fate.entry == entry }
}

// For each path, the nearest of the layers above the one that's being followed.
type Above { changed_by: List<Size?>, erased_by: List<Size?> }

// Whether this describes the layers from `start` up.
spec fn Above.describes(self, layers: [Layer], start: Int) -> Bool {
  @changed_by.size == @erased_by.size and every path in 0..@changed_by.size {
    (@changed_by[path] is not some(at)
        or start <= at < layers.size and layers[at].changes.has(path))
      and (@erased_by[path] is not some(by)
        or start <= by < layers.size and layers[by].erases_at(path))
      and every position, layer in layers {
        position < start
          or (not layer.changes.has(path) or is_at_most(@changed_by[path], position))
            and (not layer.erases_at(path) or is_at_most(@erased_by[path], position))
      }
  }
}

pub fn follow(stack: Stack) -> List<Fate> {
  claim are_fates(stack, result)

  untouched = List<Size?>.filled(stack.paths.size(), none)
  var above = Above { changed_by: untouched, erased_by: untouched }, fates = List<Fate>()
  for position, layer in reverse stack.layers {
    invariant above.describes(stack.layers, position) and is_top_down(fates)
    invariant every fate in fates { is_fate(stack, fate) and fate.entry.layer >= position }
    invariant every done in position..stack.layers.size {
      every path: PathId { is_followed(fates, stack.layers[done], path) }
    }

    for path, change in layer.changes {
      invariant is_top_down(fates)
      invariant every fate in fates { is_fate(stack, fate) and fate.entry.layer >= position }
      invariant every done in position + 1..stack.layers.size {
        every at: PathId { is_followed(fates, stack.layers[done], at) }
      }

      invariant every at: PathId { _rest.has(at) or is_followed(fates, layer, at) }

      if change.entry() is some(entry) { fates.push(above.fate(stack, path, entry)) }
    }

    above.add(stack.layers, position)
  }

  fates
}

fn Above.add(edit self, layers: [Layer], position: Size) {
  proved require position < layers.size and @describes(layers, position + 1)
  claim @describes(layers, position)

  layer = layers[position]
  for path, change in layer.changes {
    invariant every at in 0..@changed_by.size {
      @changed_by[at]
        == if layer.changes.has(at) and not _rest.has(at) {
          some(position)
        } else {
          (old @changed_by)[at]
        }
    }

    invariant every at in 0..@erased_by.size {
      @erased_by[at]
        == if layer.erases_at(at) and not _rest.has(at) {
          some(position)
        } else {
          (old @erased_by)[at]
        }
    }

    @changed_by[path] = position
    if change.erases() { @erased_by[path] = position }
  }
}

fn Above.fate(self, stack: Stack, path: PathId, entry: Entry) -> Fate {
  proved require @describes(stack.layers, entry.layer + 1)
  claim result.path == path and result.entry == entry
  claim is_first_to_hide(stack, entry.layer + 1, path, result.hidden_by)

  var fate = Fate { path, entry, hidden_by: @changed_by[path] }, at = path
  while stack.paths.parent(at) is some(folder) {
    invariant if fate.hidden_by is some(hider) {
      entry.layer < hider < stack.layers.size and hides(stack.paths, stack.layers[hider], path)
    }

    invariant every layer in stack.layers {
      if is_erased(stack.paths, layer, at) { is_erased(stack.paths, layer, path) }
    }

    invariant every position, layer in stack.layers {
      if position > entry.layer and hides(stack.paths, layer, path) {
        is_at_most(fate.hidden_by, position)
          or (stack.paths.parent(at) is some(outer) and is_erased(stack.paths, layer, outer))
      }
    }

    if @erased_by[folder] is some(layer) { fate.hidden_by = min(layer, fate.hidden_by else layer) }
    at = folder
  }

  fate
}
