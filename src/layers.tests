// The paths are "maps" (1), "maps/desert" (2) and "maps/arctic" (3).
fn sample_paths() -> PathTable {
  var paths = PathTable()
  maps = paths.child(root, "maps")
  _ = paths.child(maps, "desert")
  _ = paths.child(maps, "arctic")
  paths
}

fn from_layer(layer: Size) -> Entry { Entry { layer, node: layer } }

fn layer_of(take changes: List<(PathId, Change)>) -> Layer {
  Layer { changes: Map.of_pairs(changes) }
}

fn with_map(layer: Size, map: PathId) -> Layer {
  layer_of([(1, :folder(from_layer(layer))), (map, :leaf(from_layer(layer)))])
}

test "a layer is a tree only if all that it has is inside its own folders" {
  folder = Change.folder(from_layer(0))
  inner = each(Change.removal, :leaf(from_layer(0)), folder)
  expect layer_of([(root, folder), (1, folder), (2, inner)]).is_tree(sample_paths())
  expect not layer_of([(root, folder), (2, inner)]).is_tree(sample_paths())
  expect not layer_of([(1, folder), (2, inner)]).is_tree(sample_paths())

  not_a_folder = each(Change.removal, :leaf(from_layer(0)))
  expect not layer_of([(root, folder), (1, not_a_folder), (2, inner)]).is_tree(sample_paths())
  expect not layer_of([(root, not_a_folder)]).is_tree(sample_paths())
}

test "folders merge, and the upper one gives the folder itself" {
  expect flatten(sample_paths(), [with_map(0, 2), with_map(1, 3)])
    == layer_of([(1, :folder(from_layer(1))), (2, :leaf(from_layer(0))), (3, :leaf(from_layer(1)))])
}

test "a removal, a file or an opaque folder hides all of a folder's contents" {
  change = each(Change.removal, :leaf(from_layer(1)), :opaque_folder(from_layer(1)))
  upper = layer_of([(1, change)])
  expect flatten(sample_paths(), [with_map(0, 2), upper]) == upper
}

test "a folder that's made again after it was hidden becomes opaque" {
  hiding = layer_of([(1, each(Change.removal, :leaf(from_layer(0))))])
  expect flatten(sample_paths(), [hiding, with_map(1, 3)])
    == layer_of([(1, :opaque_folder(from_layer(1))), (3, :leaf(from_layer(1)))])
}
