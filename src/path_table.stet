// Numbers the paths of all the layers, so that the same path has the same id in each of them.

pub type PathId = Size

pub const root: PathId = 0

pub type PathTable {
  parents: List<PathId?> = [none],
  names: List<Text> = [""],
  ids: Map<(PathId, Text), PathId> = Map(),
}
  // A folder is numbered before its contents, so going up always comes to an end.
  claim every path, parent in @parents {
    if parent is some(folder) { folder < path }
  }

pub fn PathTable.new() -> PathTable { PathTable {} }

pub fn PathTable.size(self) -> Size { @parents.size }

// Returns the id of `name` in `folder`, and adds it if it's new.
pub fn PathTable.child(edit self, folder: PathId, name: Str) -> PathId {
  require folder < @parents.size

  path = @ids.get_or_insert((folder, name), @parents.size)
  if path == @parents.size {
    @parents.push(folder)
    @names.push(name)
  }

  path
}

// Returns the folder that holds `path`. The root has none.
pub fn PathTable.parent(self, path: PathId) -> PathId? {
  claim if result is some(folder) { folder < path }

  try @parents.get(path)
}

// A path as it's written from the top of the tree, as in "maps/desert.pak". The root is "".
pub spec fn PathTable.spelling(self, path: PathId) -> [u8] { @names_to(path).join("/") }

spec fn PathTable.names_to(self, path: PathId) -> [Text] {
  decreases path

  folder = @parent(path) else return []
  @names_to(folder) + [@names.get(path) else ""]
}

pub fn PathTable.spell(self, path: PathId) -> Text {
  claim result.bytes == @spelling(path)

  var names = List<Str>(), at = path
  while @parent(at) is some(folder) {
    invariant @names_to(at) + names.reversed() == @names_to(path)

    names.push(@names[at])
    at = folder
  }

  names.reverse()
  names.join("/")
}

test "a path keeps its id, and the same name in another folder gets its own" {
  var paths = PathTable()
  maps = paths.child(root, "maps")
  inner = paths.child(maps, "maps")
  expect paths.child(root, "maps") == maps and inner != maps
  expect paths.parent(inner) == maps and paths.parent(root) is none
  expect paths.spell(inner) == "maps/maps" and paths.spell(root) == ""
}
