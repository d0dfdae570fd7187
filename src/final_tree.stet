// What's left once all the layers are unpacked. A survey works this out once.
import ./layers { NodeId, flatten, seen }
import ./path_table { PathId, root }
import ./stack { Stack }

// Whether the final tree has `node` under any name at all.
pub spec fn is_visible(stack: Stack, node: NodeId) -> Bool {
  any path: PathId {
    seen(stack.paths, stack.layers, path, none) is some(entry) and entry.node == node
  }
}

pub type FinalTree {
  visible: Set<NodeId>,
  is_left: List<Bool>,      // for each path
  holds_bytes: List<Bool>,  // for each path, whether anything inside it has bytes
}

// Whether this shows just the inodes that are visible in `stack`.
pub spec fn FinalTree.is_of(self, stack: Stack) -> Bool {
  every node: NodeId { @shows(node) == is_visible(stack, node) }
}

pub fn FinalTree.new(stack: Stack) -> FinalTree {
  claim result.is_of(stack)

  flat = flatten(stack.paths, stack.layers)
  var is_left = List.filled(stack.paths.size(), false)
  var holds_bytes = List.filled(stack.paths.size(), false)
  for path, change in flat.changes {
    entry = change.entry() else continue
    is_left[path] = true
    if stack.size_of(entry.node) == 0 { continue }

    var at = path
    while stack.paths.parent(at) is some(folder) and not holds_bytes[folder] {
      holds_bytes[folder] = true
      at = folder
    }
  }

  FinalTree { visible: flat.nodes_under(stack.paths, root), is_left, holds_bytes }
}

pub fn FinalTree.shows(self, node: NodeId) -> Bool { @visible.has(node) }

pub fn FinalTree.has(self, path: PathId) -> Bool { @is_left[path] }

// Whether any file in `folder`, at any depth, has a byte.
pub fn FinalTree.has_bytes_in(self, folder: PathId) -> Bool { @holds_bytes[folder] }
