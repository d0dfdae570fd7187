// Tells whether a layer is still as the scan found it.
//
// A walk takes time, so one that meets a change can find a mix of before and after. But if a second
// walk, begun after all other reading, finds just the same, then that's a state that was real.
import file_details
import file_trees { WalkEntry }
import io
import system
import unix { Metadata }
import xxh { Xxh64 }

// All that one walk found in a layer, markers included. It's kept as digests, to save memory.
pub type Snapshot { top: u64, entries: Set<u64> = Set() }

pub fn Snapshot.new(top: Metadata) -> Snapshot { Snapshot { top: digest([], top) } }

pub fn Snapshot.add(edit self, path: [u8], metadata: Metadata) {
  @entries.add(digest(path, metadata))
}

// Walks the layer again, and fails if anything in it is new, gone or different. `top` has to be
// newly opened, so that it's the folder which the layer's name leads to now.
pub fn Snapshot.check(self, top: io.Folder) {
  var count = 0
  file_trees.walk_in(top, found => {
    if found.event is :found(_) { count += 1 }
    @check_entry(found) catch e {
      // The walk's own errors don't say which layer they're about.
      fail top.error(system.decode_file_name(found.relative_path), e.reason)
    }

    :enter
  })

  metadata = file_details.metadata_of(top)
  if count != @entries.size or digest([], metadata) != @top { fail top.error("", :changed) }

  // A folder that's been deleted can still be opened as ".". A few disks give no folder any links.
  if count == 0 and metadata.links == 0 { fail top.error("", :missing) }
}

fn Snapshot.check_entry(self, found: WalkEntry) {
  match found.event {
    :found(_) => {
      metadata = file_trees.metadata_of(found) else fail file_trees.error_at(found, :changed)
      if not @entries.has(digest(found.relative_path, metadata)) {
        fail file_trees.error_at(found, :changed)
      }
    }
    :leaving(..) => {}
    :failed(reason) => fail file_trees.error_at(found, reason)
  }
}

// The time of the last change would do alone, but for a change within one tick of the disk's clock.
// The time of access is left out, since the survey's own reading can move it.
fn digest(path: [u8], metadata: Metadata) -> u64 {
  Metadata { device, inode, size, mode, user, group, changed, .. } = metadata
  var hash = Xxh64()
  hash.add(path)
  for number in [device, inode, size, mode, user, group, changed.seconds, changed.subsecond_nanos] {
    hash.add(u64.wrap(number).le_bytes())
  }

  hash.digest()
}
