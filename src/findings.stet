// Finds where the buried bytes are: in which files, and in which folders that were hidden whole.
import ./fates { Fate }
import ./final_tree { FinalTree, is_visible }
import ./hidden_folders { HiddenFolders, Place }
import ./layers { NodeId }
import ./path_table { PathId }
import ./stack { ByteCount, Stack }

// A file or a folder that `layer` ships, and that's all hidden once `hidden_by` is applied. Layers
// are numbered from 1.
pub data Buried { path: Text, bytes: ByteCount, layer: Int, hidden_by: Int }

// Both lists have the largest first.
pub data Findings { files: List<Buried>, folders: List<Buried> }

// The buried data of one file or folder, so far.
type Pile { nodes: Set<NodeId> = Set(), hidden_by: Size = 0 }

// Whether all that's listed is data in the folder `under`, and none of it is still visible by any
// name, in that folder or outside it.
pub spec fn are_buried(stack: Stack, under: PathId, files: [Buried], folders: [Buried]) -> Bool {
  (every file in files { file.is_buried_file(stack, under) })
    and every folder in folders { folder.counts_only_buried(stack, under) }
}

spec fn Buried.is_buried_file(self, stack: Stack, under: PathId) -> Bool {
  any path: PathId {
    stack.layers.get(@layer - 1)?.entry(path) is some(entry)
      and stack.paths.lies_under(path, under)
      and @path.bytes == stack.paths.spelling(path)
      and @bytes == stack.bytes_in(entry.node)
      and not is_visible(stack, entry.node)
  }
}

spec fn Buried.counts_only_buried(self, stack: Stack, under: PathId) -> Bool {
  any nodes: Set<NodeId> {
    are_buried_in(stack, under, @layer - 1, nodes)
      and @bytes == nodes.keys().sum(node => stack.bytes_in(node))
  }
}

spec fn are_buried_in(stack: Stack, under: PathId, position: Int, nodes: Set<NodeId>) -> Bool {
  every node in nodes {
    not is_visible(stack, node) and any path: PathId {
      stack.paths.lies_under(path, under) and stack.layers.get(position)?.entry(path)?.node == node
    }
  }
}

spec fn is_buried(stack: Stack, under: PathId, fate: Fate) -> Bool {
  stack.layers.get(fate.entry.layer)?.entry(fate.path) == fate.entry
    and stack.paths.lies_under(fate.path, under)
    and not is_visible(stack, fate.entry.node)
}

// Lists what's buried in the folder `under`. A folder is listed if it buries at least `large`
// bytes.
pub fn find_buried(
  stack: Stack,
  followed: [Fate],
  tree: FinalTree,
  large: ByteCount,
  under: PathId,
) -> Findings {
  proved require fates.are_fates(stack, followed) and tree.is_of(stack)
  claim are_buried(stack, under, result.files, result.folders)

  buried = followed.filter(fate => {
    stack.size_of(fate.entry.node) > 0
      and not tree.shows(fate.entry.node)
      and stack.paths.is_under(fate.path, under)
  })

  Findings {
    files: largest_first(buried_files(stack, under, buried)),
    folders: largest_first(
      buried_folders(stack, tree, under, buried).filter(folder => folder.bytes >= large)
    ),
  }
}

fn largest_first(take list: List<Buried>) -> List<Buried> {
  list.sort_by(item => (-item.bytes, item.layer, item.path[..]))
  list
}

fn hider(fate: Fate) -> Size {
  fate.hidden_by else panic("buried data has a name that's visible")
}

// A file with several names is listed once, by the one that was hidden last.
fn buried_files(stack: Stack, under: PathId, buried: [Fate]) -> List<Buried> {
  proved require every fate in buried { is_buried(stack, under, fate) }
  claim every file in result { file.is_buried_file(stack, under) }

  var last_names = Map<(Size, NodeId), Fate>()
  for fate in buried {
    invariant every _, listed in last_names { is_buried(stack, under, listed) }

    edit last = last_names.get_or_insert((fate.entry.layer, fate.entry.node), fate)
    if hider(fate) > hider(last) { last = fate }
  }

  last_names.map((_, fate) => Buried {
    path: stack.paths.spell(fate.path),
    bytes: stack.size_of(fate.entry.node),
    layer: fate.entry.layer + 1,
    hidden_by: hider(fate) + 1,
  })
}

// Adds up the buried files by the hidden folder that each is in.
fn buried_folders(stack: Stack, tree: FinalTree, under: PathId, buried: [Fate]) -> List<Buried> {
  proved require every fate in buried { is_buried(stack, under, fate) }
  claim every folder in result { folder.counts_only_buried(stack, under) }

  hidden = HiddenFolders(stack, tree)
  var piles = Map<Place, Pile>()
  for fate in buried {
    invariant every place, piled in piles { are_buried_in(stack, under, place.0, piled.nodes) }

    layer = fate.entry.layer
    folder = hidden.around(stack.paths, layer, fate.path, under) else continue
    edit pile = piles.get_or_insert((layer, folder), Pile {})
    pile.nodes.add(fate.entry.node)
    pile.hidden_by = max(pile.hidden_by, hider(fate))
  }

  piles.map(((layer, folder), pile) => Buried {
    path: stack.paths.spell(folder),
    bytes: pile.nodes.keys().sum(node => stack.size_of(node)),
    layer: layer + 1,
    hidden_by: pile.hidden_by + 1,
  })
}
