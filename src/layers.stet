// What a layer does to the layers below it, and how several layers become one.
import ./path_table { PathId, PathTable, root }

// Stands for one inode. All the hard-linked names of a file have the same id.
pub type NodeId = Size

// What's at a path, and the position in the stack of the layer that put it there.
pub data Entry { layer: Size, node: NodeId }

pub type Change =
  | removal               // a marker that hides the path, and everything inside it
  | leaf(Entry)           // anything but a folder, which hides as much as a removal does
  | folder(Entry)         // a folder that adds its contents to those of the folder below
  | opaque_folder(Entry)  // a folder with a marker that hides the contents of the one below

pub data Layer { changes: Map<PathId, Change> = Map() }

pub fn Change.entry(self) -> Entry? {
  match self {
    :removal => none
    :leaf(entry) | :folder(entry) | :opaque_folder(entry) => entry
  }
}

// Whether nothing that lower layers have at this change's path, or inside it, shows through.
pub fn Change.erases(self) -> Bool { self is not :folder(_) }

pub fn Layer.entry(self, path: PathId) -> Entry? { (try @changes.get(path)).entry() }

pub fn Layer.has_folder(self, path: PathId) -> Bool {
  @changes.get(path) is some(:folder(_) | :opaque_folder(_))
}

// Whether this layer can be built on a disk: it has a top folder, and each of its other entries and
// markers is in one of its own folders.
pub fn Layer.is_tree(self, paths: PathTable) -> Bool {
  @has_folder(root) and every path, _ in @changes {
    path == root or (paths.parent(path) is some(folder) and @has_folder(folder))
  }
}

pub spec fn are_trees(paths: PathTable, layers: [Layer]) -> Bool {
  every layer in layers { layer.is_tree(paths) }
}

// The inodes that this layer ships under any name in `folder`. For the root, that's all of them.
pub fn Layer.nodes_under(self, paths: PathTable, folder: PathId) -> Set<NodeId> {
  claim every node: NodeId {
    result.has(node) == any path: PathId {
      paths.lies_under(path, folder) and @entry(path) is some(entry) and entry.node == node
    }
  }

  var nodes = Set<NodeId>()
  for path, change in @changes {
    invariant every node: NodeId {
      nodes.has(node) == any done: PathId {
        not _rest.has(done)
          and paths.lies_under(done, folder)
          and @entry(done) is some(entry)
          and entry.node == node
      }
    }

    if change.entry() is some(entry) and paths.is_under(path, folder) { nodes.add(entry.node) }
  }

  nodes
}

pub fn Layer.erases_at(self, path: PathId) -> Bool {
  @changes.get(path) is some(change) and change.erases()
}

// Whether `layer` erases `path`, or any folder that it's in.
pub spec fn is_erased(paths: PathTable, layer: Layer, path: PathId) -> Bool {
  decreases path

  layer.erases_at(path) or (paths.parent(path) is some(folder) and is_erased(paths, layer, folder))
}

// Whether `layer` replaces or removes whatever lower layers have at `path`.
pub spec fn hides(paths: PathTable, layer: Layer, path: PathId) -> Bool {
  layer.changes.has(path) or is_erased(paths, layer, path)
}

// What's seen at `path` once `layer` is laid over a tree that has `below` there.
pub spec fn seen_through(paths: PathTable, layer: Layer, path: PathId, below: Entry?) -> Entry? {
  if layer.entry(path) is some(entry) { return entry }
  if is_erased(paths, layer, path) { none } else { below }
}

// What's seen at `path` once all of `layers` are laid, in order, over a tree that has `below`
// there.
pub spec fn seen(paths: PathTable, layers: [Layer], path: PathId, below: Entry?) -> Entry? {
  top = layers.last() else return below
  seen_through(paths, top, path, seen(paths, layers[..layers.size - 1], path, below))
}

fn Layer.erases(self, paths: PathTable, path: PathId) -> Bool {
  claim result == is_erased(paths, self, path)

  var at = path
  loop {
    if @erases_at(at) { return true }
    at = paths.parent(at) else return false
  }
}

// The one change that does the work of two at the same path.
fn stacked(lower: Change, upper: Change?) -> Change {
  match upper {
    none => lower
    // The folder alone would bring back the contents that the lower change hid.
    some(:folder(entry)) if lower.erases() => :opaque_folder(entry)
    some(change) => change
  }
}

// The change at `path` of a layer that does the work of both `upper` and `lower`.
spec fn absorbed(paths: PathTable, upper: Layer, lower: Layer, path: PathId) -> Change? {
  if lower.changes.get(path) is some(change) and not is_erased(paths, upper, path) {
    stacked(change, upper.changes.get(path))
  } else {
    upper.changes.get(path)
  }
}

proof fn erasures_add_up(paths: PathTable, upper: Layer, lower: Layer, both: Layer, path: PathId) {
  require every at: PathId { both.changes.get(at) == absorbed(paths, upper, lower, at) }
  claim is_erased(paths, both, path)
    == (is_erased(paths, upper, path) or is_erased(paths, lower, path))
  decreases path

  if paths.parent(path) is some(folder) { erasures_add_up(paths, upper, lower, both, folder) }
}

// Makes this layer do the work of `lower` as well as its own.
fn Layer.absorb(edit self, paths: PathTable, lower: Layer) {
  claim every path: PathId, below: Entry? {
    seen_through(paths, self, path, below)
      == seen_through(paths, old self, path, seen_through(paths, lower, path, below))
  }

  claim if lower.is_tree(paths) and ((old self).is_tree(paths) or (old @changes).is_empty()) {
    @is_tree(paths)
  }

  prove if @changes.is_empty() { not is_erased(paths, self, root) } by {
    empty_erases_nothing(paths, self, root)
  }

  survivors = lower.changes.filter((path, _) => not @erases(paths, path))
  for path, change in survivors { @changes[path] = stacked(change, @changes.get(path)) }

  prove every path: PathId { @changes.get(path) == absorbed(paths, old self, lower, path) }
  prove every path: PathId {
    is_erased(paths, self, path)
      == (is_erased(paths, old self, path) or is_erased(paths, lower, path))
  } by {
    erasures_add_up(paths, old self, lower, self, path)
  }
}

// Returns one layer that does what all of `layers` do, whatever is below them. For a whole stack,
// its entries are the final tree.
pub fn flatten(paths: PathTable, layers: [Layer]) -> Layer {
  claim every path: PathId, below: Entry? {
    seen_through(paths, result, path, below) == seen(paths, layers, path, below)
  }

  claim if layers.size > 0 and are_trees(paths, layers) { result.is_tree(paths) }

  var flat = Layer {}
  prove every path: PathId { not is_erased(paths, flat, path) } by {
    empty_erases_nothing(paths, flat, path)
  }

  for at, layer in reverse layers {
    invariant every path: PathId, below: Entry? {
      seen_through(paths, flat, path, seen(paths, layers[..at], path, below))
        == seen(paths, layers, path, below)
    }

    invariant if are_trees(paths, layers) {
      if at == layers.size { flat.changes.is_empty() } else { flat.is_tree(paths) }
    }

    flat.absorb(paths, layer)
  }

  flat
}

proof fn empty_erases_nothing(paths: PathTable, layer: Layer, path: PathId) {
  require layer.changes.is_empty()
  claim not is_erased(paths, layer, path)
  decreases path

  if paths.parent(path) is some(folder) { empty_erases_nothing(paths, layer, folder) }
}
