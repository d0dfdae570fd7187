// Works out what neighboring layers would hold if they were combined.
import ./fates { Fate, are_fates }
import ./groupings { is_grouping, start_of }
import ./layers { Change, Entry, Layer, are_trees, flatten, is_erased, seen, seen_through }
import ./path_table { PathId, PathTable }
import ./stack { Stack, seen_unless_hidden }

// Whether each new layer's entries are just what its group shows when nothing is below, and a layer
// that's alone is as it was.
pub spec fn are_made_from(
  paths: PathTable,
  restacked: [Layer],
  layers: [Layer],
  ends: [Size],
) -> Bool {
  restacked.size == ends.size and every at, end in ends {
    start = start_of(ends, at)
    start < end <= layers.size
      and holds_run(paths, restacked[at], layers[start..end])
      and (end > start + 1 or identical(restacked[at], layers[start]))
  }
}

spec fn holds_run(paths: PathTable, layer: Layer, run: [Layer]) -> Bool {
  every path: PathId { layer.entry(path) == seen(paths, run, path, none) }
}

// Returns the stack that has one layer for each group. A layer that's alone stays as it is.
pub fn restack(stack: Stack, followed: [Fate], ends: [Size]) -> List<Layer> {
  proved require are_fates(stack, followed) and is_grouping(ends, stack.layers.size)
  claim result.size == ends.size

  // The final tree is identical: each path has the same inode from the same layer, or nothing.
  claim every path: PathId {
    seen(stack.paths, result, path, none) == seen(stack.paths, stack.layers, path, none)
  }

  // Each new layer can be built: all its entries and markers are inside its own folders.
  claim are_trees(stack.paths, result)

  claim are_made_from(stack.paths, result, stack.layers, ends)

  Stack { paths, layers, .. } = stack
  var restacked = List<Layer>(), start: Size = 0
  for at, end in ends {
    invariant restacked.size == at and start == start_of(ends, at)
    invariant are_made_from(paths, restacked, layers, ends[..at])
    invariant every path: PathId {
      seen(paths, restacked, path, none) == seen(paths, layers[..start], path, none)
    }

    layer = if end == start + 1 {
      layers[start]
    } else {
      combine(paths, layers[..end], start, covered_paths(stack, followed, start, end))
    }

    restacked.push(layer)
    start = end
  }

  restacked
}

// Returns the paths where the layers in `start..end` hide something that those below them show.
fn covered_paths(stack: Stack, fates: [Fate], start: Size, end: Size) -> Set<PathId> {
  proved require are_fates(stack, fates) and start <= end <= stack.layers.size
  claim every path: PathId {
    result.has(path)
      == (seen(stack.paths, stack.layers[..start], path, none) is some(entry)
        and seen(stack.paths, stack.layers[..end], path, none) != entry)
  }

  var covered = Set<PathId>()
  for at, fate in fates {
    invariant every path: PathId {
      covered.has(path)
        == any done in fates[..at] { done.path == path and is_covered(done, start, end) }
    }

    if is_covered(fate, start, end) { covered.add(fate.path) }
  }

  prove every path: PathId, entry: Entry {
    (seen(stack.paths, stack.layers[..start], path, none) == entry
        and seen(stack.paths, stack.layers[..end], path, none) != entry)
      == any fate in fates {
        fate.path == path and fate.entry == entry and is_covered(fate, start, end)
      }
  } by {
    seen_unless_hidden(stack, 0, start, path, entry)
    seen_unless_hidden(stack, 0, end, path, entry)
  }

  covered
}

fn is_covered(fate: Fate, start: Size, end: Size) -> Bool {
  fate.entry.layer < start and fate.hidden_by is some(hider) and start <= hider < end
}

// Combines the layers from `start` up into one, to go on top of the rest. `covered` has the paths
// where they hide something that the rest show.
fn combine(paths: PathTable, layers: [Layer], start: Size, covered: Set<PathId>) -> Layer {
  require start <= layers.size
  proved require every path: PathId {
    covered.has(path)
      == (seen(paths, layers[..start], path, none) is some(entry)
        and seen(paths, layers, path, none) != entry)
  }

  claim every path: PathId {
    seen_through(paths, result, path, seen(paths, layers[..start], path, none))
      == seen(paths, layers, path, none)
  }

  claim holds_run(paths, result, layers[start..])
  claim if start < layers.size and are_trees(paths, layers) { result.is_tree(paths) }

  prove every path: PathId {
    seen(paths, layers, path, none)
      == seen(paths, layers[start..], path, seen(paths, layers[..start], path, none))
  } by {
    seen_in_two_parts(paths, layers, start, path)
  }

  drop_idle_markers(paths, flatten(paths, layers[start..]), covered)
}

// Returns `layer` without the markers that hide none of the `covered` paths.
fn drop_idle_markers(paths: PathTable, layer: Layer, covered: Set<PathId>) -> Layer {
  claim every path: PathId {
    if is_erased(paths, result, path) { is_erased(paths, layer, path) }
  }

  claim every path: PathId {
    if is_exposed(layer, covered, path) and is_erased(paths, layer, path) {
      is_erased(paths, result, path)
    }
  }

  claim every path: PathId { result.entry(path) == layer.entry(path) }
  claim if layer.is_tree(paths) { result.is_tree(paths) }

  needed = needed_erasers(paths, layer, covered)
  var kept = Layer {}
  for path, change in layer.changes {
    invariant every at: PathId {
      kept.changes.get(at) == if _rest.has(at) { none } else { kept_at(layer, needed, at) }
    }

    if keep(change, needed.has(path)) is some(left) { kept.changes[path] = left }
  }

  prove every path: PathId {
    if is_erased(paths, kept, path) { is_erased(paths, layer, path) }
  } by {
    fewer_erasers(paths, kept, layer, path)
  }

  prove every path: PathId {
    if is_exposed(layer, covered, path) and is_erased(paths, layer, path) {
      is_erased(paths, kept, path)
    }
  } by {
    if eraser(paths, layer, path) is some(at) { erases_within(paths, kept, at, path) }
  }

  kept
}

spec fn kept_at(layer: Layer, needed: Set<PathId>, path: PathId) -> Change? {
  keep(try layer.changes.get(path), needed.has(path))
}

fn keep(change: Change, is_marker_needed: Bool) -> Change? {
  if is_marker_needed { return change }
  match change {
    :removal => none
    :opaque_folder(entry) => :folder(entry)
    :leaf(_) | :folder(_) => change
  }
}

// Whether lower layers have something to hide at `path`, and no entry of `layer` replaces it.
fn is_exposed(layer: Layer, covered: Set<PathId>, path: PathId) -> Bool {
  covered.has(path) and layer.entry(path) is none
}

// Returns the paths of the changes that keep a `covered` path from showing through.
fn needed_erasers(paths: PathTable, layer: Layer, covered: Set<PathId>) -> Set<PathId> {
  claim every path: PathId {
    if is_exposed(layer, covered, path) and eraser(paths, layer, path) is some(at) {
      result.has(at)
    }
  }

  var needed = Set<PathId>()
  for path in covered {
    invariant every done: PathId {
      if not _rest.has(done)
          and is_exposed(layer, covered, done)
          and eraser(paths, layer, done) is some(at) {
        needed.has(at)
      }
    }

    if is_exposed(layer, covered, path) and eraser(paths, layer, path) is some(at) {
      needed.add(at)
    }
  }

  needed
}

// Of the changes that erase `path`, returns where the best one to keep is. That's a file, which
// needs no marker, or else the outermost marker, which does the work of those inside it.
fn eraser(paths: PathTable, layer: Layer, path: PathId) -> PathId? {
  claim (result is not none) == is_erased(paths, layer, path)
  claim if result is some(at) { layer.erases_at(at) and is_within(paths, path, at) }

  var found: PathId? = none, at = path
  loop {
    invariant is_erased(paths, layer, path) == (found is not none or is_erased(paths, layer, at))
    invariant every outer: PathId {
      if is_within(paths, at, outer) { is_within(paths, path, outer) }
    }

    if layer.changes.get(at) is some(:leaf(_)) { return at }
    if layer.erases_at(at) { found = at }
    at = paths.parent(at) else return found
  }
}

spec fn is_within(paths: PathTable, path: PathId, outer: PathId) -> Bool {
  decreases path

  path == outer or (paths.parent(path) is some(folder) and is_within(paths, folder, outer))
}

proof fn erases_within(paths: PathTable, layer: Layer, outer: PathId, path: PathId) {
  claim if layer.erases_at(outer) and is_within(paths, path, outer) {
    is_erased(paths, layer, path)
  }

  decreases path

  if paths.parent(path) is some(folder) { erases_within(paths, layer, outer, folder) }
}

proof fn fewer_erasers(paths: PathTable, fewer: Layer, more: Layer, path: PathId) {
  require every at: PathId {
    if fewer.erases_at(at) { more.erases_at(at) }
  }

  claim if is_erased(paths, fewer, path) { is_erased(paths, more, path) }
  decreases path

  if paths.parent(path) is some(folder) { fewer_erasers(paths, fewer, more, folder) }
}

proof fn seen_in_two_parts(paths: PathTable, layers: [Layer], start: Size, path: PathId) {
  require start <= layers.size
  claim seen(paths, layers, path, none)
    == seen(paths, layers[start..], path, seen(paths, layers[..start], path, none))
  decreases layers.size

  if start < layers.size {
    seen_in_two_parts(paths, layers[..layers.size - 1], start, path)
  }
}
