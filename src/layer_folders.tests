import system { FakeDisk, FileTime }
import unix { FileControl }
import ./disks { put }

with Fs, Disk, FileInfo, FileControl = FakeDisk.new()

test "a file has changed if it differs in any one way, but not if it has only been read" {
  put("a/server", 100)
  var folder = LayerFolder.open("a")
  _ = folder.top_metadata()
  file = file_details.metadata_of(folder.top.open("server"))
  earlier = FileTime.from_seconds(file.changed.seconds - 1, file.changed.subsecond_nanos)

  only_top = copy folder.digests
  folder.digests.add(digest("server", Metadata { ..file, accessed: earlier }))
  folder.check()

  different = each(
    Metadata { ..file, device: file.device + 1 },
    Metadata { ..file, inode: file.inode + 1 },
    Metadata { ..file, size: 99 },
    Metadata { ..file, mode: 0o700 },
    Metadata { ..file, user: 7 },
    Metadata { ..file, group: 7 },
    Metadata { ..file, changed: earlier },
    Metadata { ..file, changed: FileTime.from_seconds(file.changed.seconds, 1) },
  )
  folder.digests = only_top
  folder.digests.add(digest("server", different))
  expect folder.check() fails io.Error { path: "a/server", reason: :changed, .. }
}
