// Reads layers from the disk.
import file_trees { WalkEntry }
import io
import system { FileKind, FsError, OpenFile }
import unix { FileInfo, Metadata }
import ./layer_folders { LayerFolder }
import ./layers { Entry, Layer, NodeId }
import ./markers { Attribute }
import ./path_table { PathId, PathTable, root }
import ./privileges { Lack }
import ./stack { ByteCount, Node, Stack }

// A layer that could be read, but can't be surveyed.
pub data Refused { path: Text, reason: Text }

type Scanner {
  allows_private_files: Bool = false,
  paths: PathTable = PathTable(),
  nodes: List<Node> = [],
  layers: List<Layer> = [],
  files: Map<(Int, Int), NodeId> = Map(),  // all but the folders, by device and inode
  bytes: ByteCount = 0,                    // the size of the layers so far
}

// What has been found so far in one layer.
type Listing {
  position: Size,
  folders: List<PathId> = [],  // from the top down to where the walk is
  layer: Layer = Layer {},
  erased: List<PathId> = [],  // what the markers hide
}

// Reads the layers in `folders`, from the bottom up. If `allows_private_files`, a file that this
// user may not open is taken to have no attributes.
pub fn read_stack(edit folders: [LayerFolder], allows_private_files: Bool) -> Stack {
  // If anything in a layer can't be read or makes no sense, there's no stack to report on.
  claim if succeeds {
    file_trees.walk_in never failed
      and layer_folders.entry_metadata never failed
      and Scanner.add_found never failed
  }

  claim if succeeds and not allows_private_files { file_trees.open_entry never failed }

  var scanner = Scanner { allows_private_files }
  for edit folder in folders { scanner.add_layer(edit folder) }
  Scanner { paths, nodes, layers, .. } = take scanner
  Stack { paths, nodes, layers }
}

fn Scanner.add_layer(edit self, edit folder: LayerFolder) {
  var listing = @start_listing(edit folder)
  folder.walk((top, found, metadata) => {
    @add_found(edit listing, found, metadata) catch failure {
      path = top.name_of(system.decode_file_name(found.relative_path))
      match failure {
        io.Error(e) => fail e
        Lack(lack) => fail Refused { path, reason: lack.message() }
        markers.Refusal(refusal) => fail Refused { path, reason: refusal.message }
      }
    }
  })

  layer = listing.finish()
  @count_bytes(layer, folder.top.name)
  @layers.push(layer)
}

// Returns a listing that has just the layer's top folder.
fn Scanner.start_listing(edit self, edit folder: LayerFolder) -> Listing {
  metadata = folder.top_metadata()
  top = folder.top
  attributes = overlay_attributes(top.handle) catch reason { fail top.error("", reason) }
  if markers.is_opaque(attributes) {
    fail Refused { path: top.name, reason: markers.Refusal.opaque_top.message }
  }

  node = @node_for(metadata) catch reason { fail top.error("", reason) }
  var listing = Listing { position: @layers.size }
  listing.add(root, node, :folder, attributes)
  listing
}

fn Scanner.add_found(edit self, edit listing: Listing, found: WalkEntry, metadata: Metadata) {
  claim @allows_private_files == old @allows_private_files
  claim if succeeds and not @allows_private_files { file_trees.open_entry never failed }

  listing.folders.truncate(found.depth)
  folder = listing.folders[found.depth - 1]
  name = system.decode_file_name(found.name)
  attributes = @attributes_of(found, metadata.kind)
  match markers.marker(name, metadata, attributes) {
    some(:removes(hidden)) => listing.erased.push(@paths.child(folder, hidden))
    some(:makes_opaque) => listing.erased.push(folder)
    none => {
      node = @node_for(metadata) catch reason { fail file_trees.error_at(found, reason) }
      listing.add(@paths.child(folder, name), node, metadata.kind, attributes)
    }
  }
}

fn Scanner.attributes_of(self, found: WalkEntry, kind: FileKind) -> List<Attribute> {
  if kind is not :file | :folder { return [] }

  opened = file_trees.open_entry(found) catch e {
    // A file's size is known even if it's private, but a folder's contents aren't.
    if e.reason is not :denied or kind is :folder { fail e }
    if @allows_private_files { return [] }
    fail Lack.private_file
  }

  file = opened else fail file_trees.error_at(found, :changed)
  overlay_attributes(file.handle) catch reason { fail file_trees.error_at(found, reason) }
}

fn overlay_attributes(handle: OpenFile) -> List<Attribute> {
  names = match FileInfo.read_attributes(handle) {
    :ok(names) => names
    :failed(:unsupported) => return []
    :failed(reason) => fail reason
  }

  var attributes = List<Attribute>()
  for bytes in names {
    name = bytes.utf8() else continue
    key = markers.attribute_key(name) else continue
    match FileInfo.get_attribute(handle, name) {
      :ok(value) => attributes.push(Attribute { key, value })
      :failed(reason) => fail reason
    }
  }

  attributes
}

// Even a file with one link is found twice if two layers overlap.
fn Scanner.node_for(edit self, metadata: Metadata) -> NodeId {
  Metadata { kind, size, mode, user, group, device, inode, .. } = metadata
  node = Node { size: if kind is :file { size } else { 0 }, mode, user, group }
  fresh = @nodes.size
  id = if kind is :folder { fresh } else { @files.get_or_insert((device, inode), fresh) }
  if id == fresh { @nodes.push(node) }

  // The file has changed since it was first found, or another has been given its number. A node has
  // only one size, so the scan can't go on and leave this to the second walk.
  if @nodes[id] != node { fail FsError.changed }
  id
}

// Sparse files can claim any size. Once the whole stack's is known to fit, so does any part of it.
fn Scanner.count_bytes(edit self, layer: Layer, name: Str) {
  for node in layer.nodes_under(@paths, root) {
    @bytes = @bytes.checked_add(@nodes[node].size)
      else fail Refused { path: name, reason: "the layers add up to 8 EiB or more" }
  }
}

// Adds an entry. The walk goes into a folder as soon as it has found it.
fn Listing.add(edit self, path: PathId, node: NodeId, kind: FileKind, attributes: [Attribute]) {
  entry = Entry { layer: @position, node }
  if kind is :folder {
    @layer.changes[path] = if markers.is_opaque(attributes) {
      :opaque_folder(entry)
    } else {
      :folder(entry)
    }

    @folders.push(path)
  } else {
    @layer.changes[path] = :leaf(entry)
  }
}

// Applies the markers. They only hide lower layers, so the layer's own entries stay.
fn Listing.finish(take self) -> Layer {
  var layer = take @layer
  for path in @erased {
    edit change = layer.changes.get_or_insert(path, :removal)
    if change is :folder(entry) { change = :opaque_folder(entry) }
  }

  layer
}
