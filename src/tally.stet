// Divides each layer's bytes into visible and buried.
import ./layers { Layer, NodeId, flatten, seen }
import ./path_table { PathId, root }
import ./stack { ByteCount, Stack }

pub data Tally { visible: ByteCount, buried: ByteCount }

pub fn Tally.bytes(self) -> ByteCount { @visible + @buried }

// Whether the final tree has `node` under any name at all.
pub spec fn is_visible(stack: Stack, node: NodeId) -> Bool {
  any path: PathId {
    seen(stack.paths, stack.layers, path, none) is some(entry) and entry.node == node
  }
}

pub fn visible_nodes(stack: Stack) -> Set<NodeId> {
  claim every node: NodeId { result.has(node) == is_visible(stack, node) }

  flatten(stack.paths, stack.layers).nodes_under(stack.paths, root)
}

pub spec fn buried_bytes(stack: Stack, nodes: [NodeId]) -> Int {
  nodes.sum(node => if is_visible(stack, node) { 0 } else { stack.bytes_in(node) })
}

// Returns a Tally of the folder `under` for each layer, from the bottom up. A hard link keeps a
// file visible even from outside that folder.
pub fn tally_layers(stack: Stack, under: PathId) -> List<Tally> {
  claim result.size == stack.layers.size

  // Each layer's bytes divide exactly into visible and buried.
  claim every at, layer in stack.layers {
    result[at].visible + result[at].buried == stack.bytes_shipped(layer, under)
  }

  // The buried bytes are those of the files that the final tree has under no name, and no others.
  claim every at, layer in stack.layers {
    result[at].buried == buried_bytes(stack, layer.nodes_under(stack.paths, under).keys())
  }

  visible = visible_nodes(stack)
  stack.layers.map(layer => tally_layer(stack, layer, under, visible))
}

fn tally_layer(stack: Stack, layer: Layer, under: PathId, visible: Set<NodeId>) -> Tally {
  proved require every node: NodeId { visible.has(node) == is_visible(stack, node) }
  claim result.visible + result.buried == stack.bytes_shipped(layer, under)
  claim result.buried == buried_bytes(stack, layer.nodes_under(stack.paths, under).keys())

  nodes = layer.nodes_under(stack.paths, under).keys()
  Tally {
    visible: nodes.sum(node => if visible.has(node) { stack.size_of(node) } else { 0 }),
    buried: nodes.sum(node => if visible.has(node) { 0 } else { stack.size_of(node) }),
  }
}
