// A stack of layers, as it was found on the disk.
import ./layers { Layer, NodeId }
import ./path_table { PathTable }

pub type ByteCount = Int where it >= 0

// One inode. Only a regular file has a size.
pub data Node { size: ByteCount, mode: Int, user: Int, group: Int }

pub data Stack {
  paths: PathTable = PathTable(),
  nodes: List<Node> = [],
  layers: List<Layer> = [],  // from the bottom up
}

pub fn Stack.size_of(self, node: NodeId) -> ByteCount {
  claim result == @bytes_in(node)

  @nodes[node].size
}

pub spec fn Stack.bytes_in(self, node: NodeId) -> Int { @nodes.get(node)?.size else 0 }

// A file counts once in a layer, however many names it has there.
pub spec fn Stack.bytes_shipped(self, layer: Layer) -> Int {
  layer.nodes().keys().sum(node => @bytes_in(node))
}
