# Reviews
Both bugs below have been mended, and the owner has settled all the questions. 3, 8, 10 and part of
7 changed the program, and the rest stay as it has them. README.md and NOTES.md say what holds now.

## 2027-01-09, at 95753e5
One bug was found. It needs a layer that changes during the survey.

### Bug: a folder that's renamed during a survey is left out, with no warning
`assets` is only there to make the survey last a second or two.

    mkdir -p base patch/assets patch/maps
    head -c 5000 /dev/zero > base/demo && touch patch/.wh.demo
    head -c 700 /dev/zero > patch/maps/dust
    head -c 9 /dev/zero > patch/readme
    (cd patch/assets && seq 200000 | xargs touch)
    buried base patch --rebuilt 100,100 --json > report &
    sleep 0.5; mv patch/maps patch/maps2; wait $!

**The right answer** is exit code 2 and no report, or else 709 bytes for `patch`, which it holds at
every moment. Rule 7 in NOTES.md says that if a layer can't be listed in full, there's an error, and
never a report with wrong totals. Renaming the file `readme` in the same way does give exit code 2.

**The program** exits with 0 and no warning, in three runs of three. It gives `patch` 9 bytes, and
proposes a combined layer whose `entries` have neither `maps` nor `maps2`. A layer built from that
loses `dust`. In another stack, the renamed folder held a marker, and the combined layer brought the
removed file back. `rm -r` of a whole layer during its survey also gave exit code 0, and a row of 0.

NOTES.md also says that "not every change is noticed", and the owner may take that to cover this.
If so, rule 7 needs the same exception.

### For the owner to decide
README.md or NOTES.md names each of these gaps. Each was tried, and could hurt a user.
1. **Should a survey be told which kind of marker a stack uses?** Both kinds always count. In a
   stack with overlayfs's 0:0 devices, an empty `maps/.wh.dust` got `maps/dust` called buried and
   left out of the combined layer, though to overlayfs it's an ordinary file. A stray
   `user.overlay.opaque` on a folder does the same to a container image. This was reasoned from the
   formats, and not checked against a mount.
2. **Should the check for repeats skip holes?** Two sparse copies of /var/log/lastlog, of the 292 GB
   that user number 1000660000 gives it, took 2 min 57 s. Each layer took 12 KB on the disk.
3. **Should a file that's replaced by one of the same size be noticed?** `AAAA` lay under `BBBB`,
   and after the scan the upper one was replaced by `AAAA` with a new mode. It was listed as a
   repeat, with exit code 0, though the modes in the report come from the scan.
4. **Should a proposal say when it drops a marker that hides nothing in the layers named?** With the
   base left off the command line, the marker for the base's `demo` was dropped without a word.
5. **Should a report say that it was made with `--unprivileged`?** With an unseen `metacopy`, live
   data was called buried and left out of the plan, and nothing in the report shows the risk.
6. **Should a hard link at the same path in a higher layer keep the lower copy visible?** After
   `cp -al a b`, nothing in `a` is buried, and after a plain copy all of it is. The download is the
   same. The repeat is still listed, and the plan still finds the saving.
7. **Should a history's odd lines be refused?** Each of these raised the expected download with no
   warning: a CRLF file that has lost its last LF, a heading such as `name base patch` with no `#`,
   and the comment `# base patch` after a second byte order mark, as when two files are joined.

### What was tried, with no fault found
- 1,500 random stacks of up to 8 layers. Every proposal was rebuilt from its JSON, and gave the same
  final tree. `--under` never changed a proposal, and 1,224 of its reports matched those on layers
  that had really been cut down to the folder.
- 544 odd names as files, folders, layers and `--under`: every byte, invalid UTF-8, the characters
  that stand for it, and near misses of `.wh.`. Odd percentages, sizes and histories, and a report
  piped back in as a history.
- A file cut short, removed, or replaced by a pipe or a link before it was compared. Each gave exit
  code 2. A layer named twice or through a link, devices, sockets, and root without CAP_SYS_ADMIN.
- 300,000 repeats or markers in one folder, 100,000 opaque folders, 60,000 links to one file, 3,000
  layers, a repeat at each of 2,000 depths, 5,000 releases of 500 layers, and just under 8 EiB. Each
  took under 10 s.
- README.md's examples, and two copies of a real tree of 7,900 headers, whose size matched tar's.

## 2027-01-09, second review, at 8e84419
This looked where the first didn't. It found one small bug, and no wrong total, finding or price.
The code hasn't changed since the first review, so its bug and its seven questions still stand.

### Bug (minor): `not_compared` spells a name that isn't UTF-8 unlike the rest of the JSON
In bash, as root. `setpriv` is only there to make the file unreadable.

    mkdir base patch
    printf abc | tee base/$'caf\xe9' > patch/$'caf\xe9'
    chmod 0 patch/$'caf\xe9'
    setpriv --bounding-set -dac_override,-dac_read_search buried base patch --unprivileged --json

**The right answer** has `caf` and then U+10FEE9 wherever the file is named. NOTES.md says that in
JSON, a name's byte `b` that isn't valid UTF-8 is written as U+10FE00 + `b`, with no exception.

**The program** writes that in `buried_files`, but gives
`"not_compared":["patch/caf\\x{e9}: access is denied"]`. A script that decodes names by the rule
can't tell which file went unchecked. The exit code of 1 and the figures are right. If these strings
are only meant as messages for people, it's NOTES.md that needs the exception.

### For the owner to decide
Each was tried, and could hurt a user. README.md or NOTES.md gives the rule behind 8 to 13.

8. **Should a plan join files that are hard-linked across layers?** After
   `ln base/eu.cfg patch/us.cfg`, as a tool that removes duplicates would do, nothing is buried. But
   `--rebuilt 100,100` combines the two layers, to halve the download. Shipped with tar, the old
   layers gave two separate files. The combined one, with its links kept as README.md says, gave one
   file with two names, so a write to `eu.cfg` changed `us.cfg`. The trees have the same bytes, but
   is that "identical"? Nothing in the report says that the saving comes from a link.
9. **Should a report say that it prices uncompressed bytes?** `a` had 10 MB of random data and 100 MB
   of zeros, which the tiny `b` removed. `--rebuilt 10,100` combined them, for 11.0 MB -> 10.0 MB.
   With gzip, that plan takes an average update from 1.0 MB to 10.0 MB. README.md never says that
   sizes are uncompressed. Only NOTES.md does.
10. **Should one file that's left keep a folder off the list of hidden folders?** A `cache` whose 100
    files of 500 KB were each removed was listed at 50 MB. With an empty `cache/lock` left, as apt
    leaves one, or with one file added by a later layer, no folder was listed. The totals held.
11. **Should a history with no newline at its end give a warning?** One that was cut short in its
    last digest read as a change in that layer, and gave no combination, with exit code 0. The whole
    file gave a plan that saved 27%. See also question 7.
12. **Should a report say when a folder replaces a link to a folder?** With `lib -> usr/lib` below
    `lib/game.so`, the combined layer has no link, as overlayfs would have it. An installer that
    follows the link, as `tar --keep-directory-symlink` does, had `lib/libc.so` from the old layers.
    The combined layer has no such path.
13. **Should entries with no bytes cost anything?** A hidden folder of 100,000 empty files gave no
    finding, and a download of 0 bytes. Its tar was 51 MB, or 1 MB with gzip.
14. **Does "the survey changes nothing" cover access times and leases?** It updated the access times
    of a folder and a file, which changed the digest of the layer's `tar --format=posix`. It also
    broke a write lease, such as a file server takes. A holder that didn't handle SIGIO was killed,
    and one that kept its lease stalled the survey for 45 s.
15. **Does a runaway chain of folders matter?** Time grows with the square of the depth. One layer
    took 0.7 s at 2,000 deep and 14 s at 8,000. Two at 30,000 took 7.5 minutes, and `du` 0.3 s. It
    isn't called a bug, since no real package is likely to be that deep.

### What was tried, with no fault found
- Times from long before 1970 to the last 64-bit second, the largest owners and device numbers, mode
  7777, and hundreds of attributes beside `opaque`. Too many to list gave exit code 2.
- 9,180 repeats at path lengths up to 9 KB, in four kinds of name, and copies that differ in one
  byte at each edge of a 256 KB read.
- Four modes on a layer, a folder, a file and a marker, without root's override. 30,000 unreadable
  repeats, limits of 4 to 256 open files, a closed output, and one over the limit on file size.
- Layers named as `""` or `link/..`, or on two kinds of disk. Four surveys at once. Missing, repeated
  and dashed option values, and how a refused `--under` is echoed. Histories with a byte order mark,
  bare CRs, a form feed, NULs and Unicode's spaces.
- 200 snapshots of 4,000 files, 50,000 releases of those 200 layers with 100 shares in `--behind`,
  and 200,000 hidden folders. Each took under 15 s and 600 MB.

Nothing was checked against a mounted overlay, or as another user.
