// Numbers the paths of all the layers, so that the same path has the same id in each of them.

pub type PathId = Size

pub const root: PathId = 0

pub type PathTable {
  parents: List<PathId?> = [none],
  names: List<Text> = [""],
  ids: Map<(PathId, Text), PathId> = Map(),
}
  // A folder is numbered before its contents, so going up always comes to an end.
  claim every path, parent in @parents {
    if parent is some(folder) { folder < path }
  }

pub fn PathTable.new() -> PathTable { PathTable {} }

pub fn PathTable.size(self) -> Size { @parents.size }

// Returns the id of `name` in `folder`, and adds it if it's new.
pub fn PathTable.child(edit self, folder: PathId, name: Str) -> PathId {
  require folder < @parents.size

  path = @ids.get_or_insert((folder, name), @parents.size)
  if path == @parents.size {
    @parents.push(folder)
    @names.push(name)
  }

  path
}

// Returns the folder that holds `path`. The root has none.
pub fn PathTable.parent(self, path: PathId) -> PathId? {
  claim if result is some(folder) { folder < path }

  try @parents.get(path)
}

// Returns the id of a path that's written from the top of the tree. Spare slashes are skipped, and
// "." and ".." are names like any other.
pub fn PathTable.find(self, written: Str) -> PathId? {
  var path = root
  for name in written.split('/') {
    if not name.is_empty() { path = try @ids.get((path, name)) }
  }

  path
}

// Whether `path` is inside `folder`, at any depth. The root stands for the whole tree, and so takes
// in itself too, which no other folder does.
pub spec fn PathTable.lies_under(self, path: PathId, folder: PathId) -> Bool {
  decreases path

  folder == root
    or (@parent(path) is some(holder) and (holder == folder or @lies_under(holder, folder)))
}

pub fn PathTable.is_under(self, path: PathId, folder: PathId) -> Bool {
  claim result == @lies_under(path, folder)

  if folder == root { return true }
  var at = path
  loop {
    at = @parent(at) else return false
    if at == folder { return true }
  }
}

// A path as it's written from the top of the tree, as in "maps/desert.pak". The root is "".
pub spec fn PathTable.spelling(self, path: PathId) -> [u8] { @names_to(path).join("/") }

spec fn PathTable.names_to(self, path: PathId) -> [Text] {
  decreases path

  folder = @parent(path) else return []
  @names_to(folder) + [@names.get(path) else ""]
}

pub fn PathTable.spell(self, path: PathId) -> Text {
  claim result.bytes == @spelling(path)

  var names = List<Str>(), at = path
  while @parent(at) is some(folder) {
    invariant @names_to(at) + names.reversed() == @names_to(path)

    names.push(@names[at])
    at = folder
  }

  names.reverse()
  names.join("/")
}

test "a path keeps its id, and the same name in another folder gets its own" {
  var paths = PathTable()
  maps = paths.child(root, "maps")
  inner = paths.child(maps, "maps")
  expect paths.child(root, "maps") == maps and inner != maps
  expect paths.parent(inner) == maps and paths.parent(root) is none
  expect paths.spell(inner) == "maps/maps" and paths.spell(root) == ""
}

test "a path is found by its whole names, however many slashes it has" {
  var paths = PathTable()
  maps = paths.child(paths.child(root, "srv"), "maps")
  expect paths.find(each("srv/maps", "/srv/maps", "//srv//maps/")) == maps
  expect paths.find(each("", "/", "//")) == root
  expect paths.find(each("maps", "srv/map", "srv/maps2", ".", "srv/./maps", "srv/maps/..")) is none
}
