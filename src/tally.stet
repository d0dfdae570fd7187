// Divides each layer's bytes into visible and buried.
import ./final_tree { FinalTree, is_visible }
import ./layers { Layer, NodeId }
import ./path_table { PathId }
import ./stack { ByteCount, Stack }

pub data Tally { visible: ByteCount, buried: ByteCount }

pub fn Tally.bytes(self) -> ByteCount { @visible + @buried }

pub spec fn buried_bytes(stack: Stack, nodes: [NodeId]) -> Int {
  nodes.sum(node => if is_visible(stack, node) { 0 } else { stack.bytes_in(node) })
}

// Returns a Tally of the folder `under` for each layer, from the bottom up. A hard link keeps a
// file visible even from outside that folder.
pub fn tally_layers(stack: Stack, tree: FinalTree, under: PathId) -> List<Tally> {
  proved require tree.is_of(stack)
  claim result.size == stack.layers.size

  // Each layer's bytes divide exactly into visible and buried.
  claim every at, layer in stack.layers {
    result[at].visible + result[at].buried == stack.bytes_shipped(layer, under)
  }

  // The buried bytes are those of the files that the final tree has under no name, and no others.
  claim every at, layer in stack.layers {
    result[at].buried == buried_bytes(stack, layer.nodes_under(stack.paths, under).keys())
  }

  stack.layers.map(layer => tally_layer(stack, tree, layer, under))
}

fn tally_layer(stack: Stack, tree: FinalTree, layer: Layer, under: PathId) -> Tally {
  proved require tree.is_of(stack)
  claim result.visible + result.buried == stack.bytes_shipped(layer, under)
  claim result.buried == buried_bytes(stack, layer.nodes_under(stack.paths, under).keys())

  nodes = layer.nodes_under(stack.paths, under).keys()
  Tally {
    visible: nodes.sum(node => if tree.shows(node) { stack.size_of(node) } else { 0 }),
    buried: nodes.sum(node => if tree.shows(node) { 0 } else { stack.size_of(node) }),
  }
}
