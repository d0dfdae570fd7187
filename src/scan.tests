import file_details
import system { FakeDisk }
import unix { FileControl }
import ./disks { hard_link, open_layers, put, read_layers }
import ./final_tree { FinalTree }
import ./tally

with Fs, Disk, FileInfo, FileControl = FakeDisk.new()

test "layers whose sizes can't be added up are refused" {
  var scanner = Scanner {}
  scanner.nodes.push(Node { size: 1 << 62, mode: 0o644, user: 0, group: 0 })
  layer = Layer { changes: Map.of_pairs([(1, :leaf(Entry { layer: 0, node: 0 }))]) }
  scanner.count_bytes(layer, "base")
  expect scanner.count_bytes(layer, "patch") fails Refused { path: "patch", .. }
}

fn mark(handle: OpenFile, key: Str, value: Str = "") {
  expect FileControl.set_attribute(handle, "user.overlay.{key}", value) == :done
}

// Each file and marker here makes a difference to the totals.
fn put_layers_of_every_kind() {
  for size, file in ["a/empty", "a/maps/old/sand", "a/logs/one", "a/tmp/two", "a/server", "a/z"] {
    put(file, size)
  }

  hard_link("a/server", "a/bin/server")
  for file in ["b/.wh.server", "b/maps/new", "b/tmp/.wh..wh..opq", "b/.wh.z"] { put(file) }
  put("b/logs/three", 50)
  mark(io.Folder.open_to_edit("b/maps").handle, "opaque", "y")
  put("c/readme", 600)
  mark(io.Folder.open_to_edit("c").handle, "opaque", "x")
}

fn divided(stack: Stack) -> List<(Int, Int)> {
  tally.tally_layers(stack, FinalTree(stack), root).map(row => (Int(row.visible), Int(row.buried)))
}

test "whichever call to the disk fails, there's an error or else the right totals" {
  put_layers_of_every_kind()
  var folders = open_layers("a b c")
  var errors = 0
  for calls_that_work in 0..1000 {
    Fs.failing_calls = [calls_that_work]
    stack = read_stack(edit folders, allows_private_files: false) catch io.Error(_) {
      errors += 1
      continue
    }

    expect divided(stack) == [(6, 9), (50, 0), (600, 0)]
    if not Fs.failing_calls.is_empty() { break }  // The scan made fewer calls than that.
  }

  expect errors > 50 and not Fs.failing_calls.is_empty()
}

test "attributes that can't be read are an error, on a layer's top folder or inside it" {
  put_layers_of_every_kind()
  if each(true, false) { FileInfo.read_attributes.answer_next(:ok([])) }
  FileInfo.read_attributes.answer_next(:failed(:busy))
  expect read_layers("b") fails io.Error { reason: :busy, .. }
}

test "an opaque folder's attribute that can't be read is an error" {
  put_layers_of_every_kind()
  FileInfo.get_attribute.answer_next(:failed(:busy))
  expect read_layers("a b") fails io.Error { path: "b/maps", reason: :busy, .. }
}

test "a layer whose top folder is opaque by attribute is refused, wherever it's stacked" {
  put("base/server", 1000)
  put("patch/new")
  mark(io.Folder.open_to_edit("patch").handle, "opaque", "y")
  names = each("base patch", "patch base", "base patch base", "patch")
  expect read_layers(names, each(true, false)) fails Refused { path: "patch", .. }
}

test "a disk that has no attributes can still be surveyed" {
  put("a/readme", 7)
  FileInfo.read_attributes.answer_next(:failed(:unsupported))
  expect divided(read_layers("a")) == [(7, 0)]
}

test "a folder whose names can be listed, but not looked up, is an error" {
  put("a/private/large", 100)
  file_details.chmod("a/private", 0o400)
  expect read_layers("a") fails io.Error { reason: :denied, .. }
}

test "files on two disks aren't one file, even if their inode numbers are equal" {
  put("a/server", 100)
  hard_link("a/server", "a/server2")
  file = file_details.metadata_of(io.open("a/server"))
  var scanner = Scanner {}
  node = scanner.node_for(file)
  expect scanner.node_for(file) == node
  expect scanner.node_for(Metadata { ..file, device: file.device + 1 }) != node
}

test "a file that isn't as it was when another layer had it is an error" {
  put("a/server", 100)
  var folder = LayerFolder.open("a"), scanner = Scanner {}
  scanner.add_layer(edit folder)
  io.open_to_write("a/server").resize(50)
  expect scanner.add_layer(edit folder) fails io.Error { path: "a/server", reason: :changed, .. }
}
