// Walks a layer's folder on the disk, and later tells whether it's still as that walk found it.
//
// A walk takes time, so one that meets a change can find a mix of before and after. But if a second
// walk, begun after all other reading, finds just the same, then that's a state that was real.
//
// The scan and the check for repeats still fail at any change that they meet themselves. They can't
// leave it to the second walk, which comes after their work has been used, and which misses a
// change that's undone again within one tick of the disk's clock.
import file_details
import file_trees { WalkEntry }
import io
import system
import unix { Metadata }
import xxh { Xxh64 }

pub type LayerFolder {
  path: Path,
  pub readonly top: io.Folder,
  // All the metadata that has been handed out, markers' included. Digests save memory.
  digests: Set<u64> = Set(),
}

pub fn LayerFolder.open(path: Path) -> LayerFolder {
  LayerFolder { path, top: io.Folder.open_to_read(path) }
}

// Call this before reading anything else of the top folder, or a change in between would be missed.
pub fn LayerFolder.top_metadata(edit self) -> Metadata {
  metadata = file_details.metadata_of(@top)
  @digests.add(digest([], metadata))
  metadata
}

// Gives `visit` the top folder and each entry below it, with every folder before its contents.
pub fn LayerFolder.walk<E>(
  edit self,
  visit: fn(io.Folder, WalkEntry, Metadata) fails E | io.Error,
) {
  each_entry(@top, (found, metadata) => {
    @digests.add(digest(found.relative_path, metadata))
    visit(@top, found, metadata)
  })
}

// Walks each layer again, and fails if anything in it is new, gone or different. It takes the
// folders, since nothing may be read from them afterward.
pub fn check_unchanged(take folders: List<LayerFolder>) {
  for folder in folders { folder.check() }
}

fn LayerFolder.check(self) {
  top = io.Folder.open_to_read(@path)  // The name may lead to another folder by now.
  var count = 0
  each_entry(top, (found, metadata) => {
    count += 1
    if not @has_seen(found.relative_path, metadata) { fail file_trees.error_at(found, :changed) }
  })

  top_metadata = file_details.metadata_of(top)
  if count + 1 != @digests.size or not @has_seen([], top_metadata) { fail top.error("", :changed) }

  // A folder that's been deleted can still be opened as ".". A few disks give no folder any links.
  if count == 0 and top_metadata.links == 0 { fail top.error("", :missing) }
}

fn LayerFolder.has_seen(self, path: [u8], metadata: Metadata) -> Bool {
  @digests.has(digest(path, metadata))
}

// Both walks are made by this, which stops at the first entry that can't be read.
fn each_entry<E>(top: io.Folder, visit: fn(WalkEntry, Metadata) fails E | io.Error) {
  file_trees.walk_in(top, found => {
    {
      if entry_metadata(found) is some(metadata) { visit(found, metadata) }
    } catch io.Error(e) {
      // The walk's own errors don't say which layer they're about.
      fail top.error(system.decode_file_name(found.relative_path), e.reason)
    }

    :enter
  })
}

// Returns none if the walk is only leaving a folder.
fn entry_metadata(found: WalkEntry) -> Metadata? {
  claim if found.event is :failed(_) { fails }

  kind = match found.event {
    :found(kind) => kind
    :leaving(..) => return none
    :failed(reason) => fail file_trees.error_at(found, reason)
  }

  metadata = file_trees.metadata_of(found) else fail file_trees.error_at(found, :changed)

  // The walk enters just what it listed as a folder, so it would skip a newer one's contents.
  if (metadata.kind is :folder) != (kind is :folder) { fail file_trees.error_at(found, :changed) }
  metadata
}

// The time of the last change would do alone, but for a change within one tick of the disk's clock.
// The time of access is left out, since the survey's own reading can move it.
fn digest(path: [u8], metadata: Metadata) -> u64 {
  Metadata { device, inode, size, mode, user, group, changed, .. } = metadata
  var hash = Xxh64()
  hash.add(path)
  for number in [device, inode, size, mode, user, group, changed.seconds, changed.subsecond_nanos] {
    hash.add(u64.wrap(number).le_bytes())
  }

  hash.digest()
}
