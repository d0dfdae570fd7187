// Finds whole files that a layer ships again with the same bytes, as for a change of mode.
import io
import ./fates { Fate }
import ./layer_folders { LayerFolder }
import ./layers { Entry, NodeId }
import ./path_table { PathId }
import ./stack { ByteCount, Node, Stack }

const chunk_size = 1 << 18

// One layer's copy of a file. Layers are numbered from 1, and the mode is in octal.
pub data Version { layer: Int, mode: Text, user: Int, group: Int }

pub data Repeat { path: Text, bytes: ByteCount, first: Version, again: Version }

// Why a file couldn't be compared.
pub data Unreadable { error: io.Error }

// JSON keeps the whole name, which the error's own message escapes and may cut short. A report is
// never read back.
pub Unreadable is StandIn {
  fn stand_in(self) -> Text { "{@error.path}: {@error.reason}" }
  fn from_stand_in(take _text: Text) -> Unreadable? { none }
}

pub data Repeats {
  found: List<Repeat> = [],  // the largest first
  unreadable: List<Unreadable> = [],
}

// Whether both layers have the same inode at this path.
spec fn Repeat.is_one_file(self, stack: Stack) -> Bool {
  any path: PathId {
    @path.bytes == stack.paths.spelling(path)
      and stack.layers.get(@first.layer - 1)?.entry(path) is some(lower)
      and stack.layers.get(@again.layer - 1)?.entry(path) is some(upper)
      and lower.node == upper.node
  }
}

pub spec fn Repeat.lies_under(self, stack: Stack, under: PathId) -> Bool {
  any path: PathId {
    @path.bytes == stack.paths.spelling(path) and stack.paths.lies_under(path, under)
  }
}

// Compares each file in the folder `under` with the nearest one below it that has the same path.
// `folders` are the stack's layers. Fails if it finds that they've changed since they were scanned.
pub fn find_repeats(
  stack: Stack,
  followed: [Fate],
  folders: [LayerFolder],
  under: PathId,
) -> Repeats {
  proved require fates.are_fates(stack, followed)

  // A file is only called repeated if those very copies are one file, or were found the same.
  claim if succeeds {
    every repeat in result.found {
      repeat.is_one_file(stack) or copies_match(_, repeat) returned true
    }
  }

  // No file outside the folder is compared or listed.
  claim before copies_match(_, repeat) { repeat.lies_under(stack, under) }
  claim if succeeds {
    every repeat in result.found { repeat.lies_under(stack, under) }
  }

  var repeats = Repeats {}, latest = List<Entry?>.filled(stack.paths.size(), none)
  var compared = Set<(NodeId, Entry)>(), listed = Set<Entry>()
  for _, fate in reverse followed {
    invariant every path, found in latest {
      if found is some(entry) { stack.layers.get(entry.layer)?.entry(path) == entry }
    }

    upper = fate.entry
    bytes = stack.size_of(upper.node)
    if bytes == 0 or not stack.paths.is_under(fate.path, under) { continue }
    lower = replace(edit latest[fate.path], upper) else continue
    if stack.size_of(lower.node) != bytes { continue }

    // A file with several names is only shipped once.
    if listed.has(upper) or compared.has((lower.node, upper)) { continue }
    compared.add((lower.node, upper))

    repeat = Repeat {
      path: stack.paths.spell(fate.path),
      bytes,
      first: version(stack, lower),
      again: version(stack, upper),
    }

    is_same = (lower.node == upper.node or copies_match(folders, repeat)) catch e {
      if is_sign_of_change(e) { fail e }
      repeats.unreadable.push(Unreadable { error: e })
      continue
    }

    if is_same {
      listed.add(upper)
      repeats.found.push(repeat)
    }
  }

  repeats.found.sort_by(repeat => (-repeat.bytes, repeat.again.layer, repeat.path[..]))
  repeats
}

// Whether the two copies that `repeat` names have the same bytes.
fn copies_match(folders: [LayerFolder], repeat: Repeat) -> Bool {
  require 1 <= repeat.first.layer <= folders.size and 1 <= repeat.again.layer <= folders.size
  claim if succeeds
      and folders[repeat.first.layer - 1].top.name_of(repeat.path) returns first_name
      and folders[repeat.again.layer - 1].top.name_of(repeat.path) returns again_name {
    any have_same_bytes(first, again, _) returned is_same {
      is_same == result and first.name == first_name and again.name == again_name
    }
  }

  have_same_bytes(
    folders[repeat.first.layer - 1].top.open(repeat.path),
    folders[repeat.again.layer - 1].top.open(repeat.path),
    repeat.bytes,
  )
}

// Whether a path no longer leads to the file that the scan found, so that its totals are stale.
// Otherwise it would pass for a file that can't be read, and the second walk may not notice a
// change that's been undone by then. This also names the file, where that walk may name just the
// layer.
fn is_sign_of_change(e: io.Error) -> Bool {
  e.reason is :changed | :missing | :is_folder | :not_file | :not_folder | :link
}

fn version(stack: Stack, entry: Entry) -> Version {
  Node { mode, user, group, .. } = stack.nodes[entry.node]
  Version { layer: entry.layer + 1, mode: mode.to_radix(8, 4), user, group }
}

// Fails if either file no longer has the `size` that the scan found.
fn have_same_bytes(first: io.File, second: io.File, size: ByteCount) -> Bool {
  claim never uses files except [files.read]

  // If neither file changes meanwhile, the answer is right about all of their bytes.
  claim every lower: List<u8>, upper: List<u8> {
    if succeeds and io.holds(first.name, lower) and io.holds(second.name, upper) {
      result == (lower == upper)
    }
  }

  if first.size() != size { fail first.error(:changed) }
  if second.size() != size { fail second.error(:changed) }

  for at in 0..size by chunk_size {
    invariant every lower: List<u8>, upper: List<u8> {
      if io.holds(first.name, lower) and io.holds(second.name, upper) {
        lower.size == size and upper.size == size and lower[..at] == upper[..at]
      }
    }

    count = min(chunk_size, size - at)
    if chunk(first, at, count) != chunk(second, at, count) { return false }
  }

  true
}

fn chunk(file: io.File, at: Int, count: Int) -> List<u8> {
  file.read_exact(at, count) else fail file.error(:changed)
}
