// The rule for which folder, if any, a buried file was hidden with.
//
// A layer's folder is hidden if a higher layer erases it, or if it's emptied piece by piece. Only
// the outermost hidden folder counts, and the folder of --under stands in for one that's around it.
import ./final_tree { FinalTree }
import ./path_table { PathId, PathTable }
import ./stack { Stack }

// A path in one layer.
pub type Place = (Size, PathId)

pub type HiddenFolders { highest_erasers: List<Size>, emptied: Set<Place> }

pub fn HiddenFolders.new(stack: Stack, tree: FinalTree) -> HiddenFolders {
  HiddenFolders { highest_erasers: highest_erasers(stack), emptied: emptied_folders(stack, tree) }
}

// Returns the hidden folder that `layer`'s file at `path` counts toward, in a report on `under`.
pub fn HiddenFolders.around(
  self,
  paths: PathTable,
  layer: Size,
  path: PathId,
  under: PathId,
) -> PathId? {
  var outermost: PathId? = none, at = path
  while paths.parent(at) is some(folder) {
    if @is_hidden(layer, folder) { outermost = folder }
    at = folder
  }

  hidden = try outermost
  if paths.is_under(hidden, under) { hidden } else { under }
}

fn HiddenFolders.is_hidden(self, layer: Size, folder: PathId) -> Bool {
  @highest_erasers[folder] > layer or @emptied.has((layer, folder))
}

// For each path, the highest layer that removes it, replaces it or makes it opaque. If none does,
// it's 0, since the bottom layer hides nothing.
fn highest_erasers(stack: Stack) -> List<Size> {
  var erasers = List<Size>.filled(stack.paths.size(), 0)
  for position, layer in stack.layers {
    for path, change in layer.changes {
      if change.erases() { erasers[path] = position }
    }
  }

  erasers
}

// The folders that lost two or more of their layer's names and have no bytes left at any depth, as
// after `rm -r cache/*.deb`. The names needn't all have had bytes.
fn emptied_folders(stack: Stack, tree: FinalTree) -> Set<Place> {
  var lost_one = Set<Place>(), emptied = Set<Place>()
  for position, layer in stack.layers {
    for path, change in layer.changes {
      folder = stack.paths.parent(path) else continue
      if change is :removal or tree.has(path) or tree.has_bytes_in(folder) { continue }
      place = (position, folder)
      if lost_one.has(place) { emptied.add(place) } else { lost_one.add(place) }
    }
  }

  emptied
}
