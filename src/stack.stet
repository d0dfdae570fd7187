// A stack of layers, as it was found on the disk.
import ./layers { Change, Entry, Layer, NodeId, hides, seen }
import ./path_table { PathId, PathTable }

pub type ByteCount = Int where it >= 0

// One inode. Only a regular file has a size.
pub data Node { size: ByteCount, mode: Int, user: Int, group: Int }

// The rules below are tested once, when the disk has been read, and the proofs rely on them.
pub data Stack {
  paths: PathTable,
  nodes: List<Node>,
  layers: List<Layer>,  // from the bottom up
}
  where every layer in layers { layer.is_tree(paths) },
    every position, layer in layers {
      every _, change in layer.changes { is_in_place(change, position, nodes) }
    }

// Whether a change names its own layer and a known inode, which has no bytes if it's a folder.
fn is_in_place(change: Change, position: Int, nodes: [Node]) -> Bool {
  entry = change.entry() else return true
  node = nodes.get(entry.node) else return false
  entry.layer == position and (change is :leaf(_) or node.size == 0)
}

// Returns the path that's written this way, if any layer has a folder there.
pub fn Stack.find_folder(self, written: Str) -> PathId? {
  path = try @paths.find(written)
  if @layers.any(layer => layer.has_folder(path)) { path } else { none }
}

pub fn Stack.size_of(self, node: NodeId) -> ByteCount {
  claim result == @bytes_in(node)

  @nodes[node].size
}

pub spec fn Stack.bytes_in(self, node: NodeId) -> Int { @nodes.get(node)?.size else 0 }

// The bytes that `layer` ships in the folder `under`. A file counts once, however many names it has
// there.
pub spec fn Stack.bytes_shipped(self, layer: Layer, under: PathId) -> Int {
  layer.nodes_under(@paths, under).keys().sum(node => @bytes_in(node))
}

// The size of one layer in place of those in `start..end`. It has each file that they'd show under
// any name if they were unpacked alone. Each layer is downloaded by itself, so an inode that two of
// them show is two files to a player, and has to stay two.
pub spec fn Stack.bytes_combined(self, start: Int, end: Int) -> Int {
  range_list(start, end).sum(layer => @bytes_taken(start, end, layer))
}

// The part of that size which comes from `layer`.
pub spec fn Stack.bytes_taken(self, start: Int, end: Int, layer: Int) -> Int {
  range_list(0, @nodes.size)
    .sum(node => if @shows(start, end, layer, node) { @nodes[node].size } else { 0 })
}

pub spec fn Stack.shows(self, start: Int, end: Int, layer: Int, node: Int) -> Bool {
  0 <= start <= end <= @layers.size and any path: PathId {
    seen(@paths, @layers[start..end], path, none) is some(entry)
      and entry.layer == layer
      and entry.node == node
  }
}

// A run of layers shows an entry if one of them has it, and none of those above that one hides it.
pub proof fn seen_unless_hidden(stack: Stack, start: Int, end: Int, path: PathId, entry: Entry) {
  require 0 <= start <= end <= stack.layers.size
  claim (seen(stack.paths, stack.layers[start..end], path, none) == entry)
    == (start <= entry.layer < end
      and stack.layers[entry.layer].entry(path) == entry
      and every at in entry.layer + 1..end { not hides(stack.paths, stack.layers[at], path) })
  decreases end

  if start < end { seen_unless_hidden(stack, start, end - 1, path, entry) }
}
