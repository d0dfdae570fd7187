// Follows each file up through the stack, to the layer that hides it.
import ./layers { Entry }
import ./path_table { PathId, PathTable }
import ./stack { ByteCount, Stack }

// What becomes of one name of a file. Its data may live on under another.
pub data Fate {
  path: PathId,
  entry: Entry,
  hidden_by: Size?,               // the first layer that replaces or removes this name
  erased_folder: PathId? = none,  // the outermost folder around it that a higher layer erases
}

// For each path, the nearest of the layers above the one that's being followed.
type Above { changed_by: List<Size?>, erased_by: List<Size?> }

// Returns the fate of each name of a file that has any bytes, from the top layer down.
pub fn follow(stack: Stack) -> List<Fate> {
  untouched = List<Size?>.filled(stack.paths.size(), none)
  var above = Above { changed_by: untouched, erased_by: untouched }, fates = List<Fate>()
  for position, layer in reverse stack.layers {
    for path, change in layer.changes {
      if change is :leaf(entry) and stack.size_of(entry.node) > 0 {
        fates.push(above.fate(stack.paths, path, entry))
      }
    }

    for path, change in layer.changes {
      above.changed_by[path] = position
      if change.erases() { above.erased_by[path] = position }
    }
  }

  fates
}

fn Above.fate(self, paths: PathTable, path: PathId, entry: Entry) -> Fate {
  var fate = Fate { path, entry, hidden_by: @changed_by[path] }, at = path
  while paths.parent(at) is some(folder) {
    if @erased_by[folder] is some(layer) {
      fate.hidden_by = min(layer, fate.hidden_by else layer)
      fate.erased_folder = folder
    }

    at = folder
  }

  fate
}

// Returns the size that each run of neighboring layers would have if it were combined, without
// combining any. That of the layers from `low` up to `top` is at [top][low].
pub fn combined_sizes(stack: Stack, fates: [Fate]) -> List<List<ByteCount>> {
  List.filled_by(stack.layers.size, top => sizes_up_to(stack, fates, top))
}

fn sizes_up_to(stack: Stack, fates: [Fate], top: Size) -> List<ByteCount> {
  var sizes = List<ByteCount>.filled(top + 1, 0), is_counted = List.filled(stack.nodes.size, false)

  // The fates run from the top down, so a file is counted in the highest layer that still names it.
  for fate in fates {
    Entry { layer, node } = fate.entry
    is_hidden = fate.hidden_by is some(hider) and hider <= top
    if layer > top or is_hidden or is_counted[node] { continue }
    is_counted[node] = true
    sizes[layer] += stack.size_of(node)
  }

  for low in reverse 0..top { sizes[low] += sizes[low + 1] }

  sizes
}
