# Reviews

## 2027-01-09, at 95753e5
One bug was found. It needs a layer that changes during the survey.

### Bug: a folder that's renamed during a survey is left out, with no warning
`assets` is only there to make the survey last a second or two.

    mkdir -p base patch/assets patch/maps
    head -c 5000 /dev/zero > base/demo && touch patch/.wh.demo
    head -c 700 /dev/zero > patch/maps/dust
    head -c 9 /dev/zero > patch/readme
    (cd patch/assets && seq 200000 | xargs touch)
    buried base patch --rebuilt 100,100 --json > report &
    sleep 0.5; mv patch/maps patch/maps2; wait $!

**The right answer** is exit code 2 and no report, or else 709 bytes for `patch`, which it holds at
every moment. Rule 7 in NOTES.md says that if a layer can't be listed in full, there's an error, and
never a report with wrong totals. Renaming the file `readme` in the same way does give exit code 2.

**The program** exits with 0 and no warning, in three runs of three. It gives `patch` 9 bytes, and
proposes a combined layer whose `entries` have neither `maps` nor `maps2`. A layer built from that
loses `dust`. In another stack, the renamed folder held a marker, and the combined layer brought the
removed file back. `rm -r` of a whole layer during its survey also gave exit code 0, and a row of 0.

NOTES.md also says that "not every change is noticed", and the owner may take that to cover this.
If so, rule 7 needs the same exception.

### For the owner to decide
README.md or NOTES.md names each of these gaps. Each was tried, and could hurt a user.
1. **Should a survey be told which kind of marker a stack uses?** Both kinds always count. In a
   stack with overlayfs's 0:0 devices, an empty `maps/.wh.dust` got `maps/dust` called buried and
   left out of the combined layer, though to overlayfs it's an ordinary file. A stray
   `user.overlay.opaque` on a folder does the same to a container image. This was reasoned from the
   formats, and not checked against a mount.
2. **Should the check for repeats skip holes?** Two sparse copies of /var/log/lastlog, of the 292 GB
   that user number 1000660000 gives it, took 2 min 57 s. Each layer took 12 KB on the disk.
3. **Should a file that's replaced by one of the same size be noticed?** `AAAA` lay under `BBBB`,
   and after the scan the upper one was replaced by `AAAA` with a new mode. It was listed as a
   repeat, with exit code 0, though the modes in the report come from the scan.
4. **Should a proposal say when it drops a marker that hides nothing in the layers named?** With the
   base left off the command line, the marker for the base's `demo` was dropped without a word.
5. **Should a report say that it was made with `--unprivileged`?** With an unseen `metacopy`, live
   data was called buried and left out of the plan, and nothing in the report shows the risk.
6. **Should a hard link at the same path in a higher layer keep the lower copy visible?** After
   `cp -al a b`, nothing in `a` is buried, and after a plain copy all of it is. The download is the
   same. The repeat is still listed, and the plan still finds the saving.
7. **Should a history's odd lines be refused?** Each of these raised the expected download with no
   warning: a CRLF file that has lost its last LF, a heading such as `name base patch` with no `#`,
   and the comment `# base patch` after a second byte order mark, as when two files are joined.

### What was tried, with no fault found
- 1,500 random stacks of up to 8 layers. Every proposal was rebuilt from its JSON, and gave the same
  final tree. `--under` never changed a proposal, and 1,224 of its reports matched those on layers
  that had really been cut down to the folder.
- 544 odd names as files, folders, layers and `--under`: every byte, invalid UTF-8, the characters
  that stand for it, and near misses of `.wh.`. Odd percentages, sizes and histories, and a report
  piped back in as a history.
- A file cut short, removed, or replaced by a pipe or a link before it was compared. Each gave exit
  code 2. A layer named twice or through a link, devices, sockets, and root without CAP_SYS_ADMIN.
- 300,000 repeats or markers in one folder, 100,000 opaque folders, 60,000 links to one file, 3,000
  layers, a repeat at each of 2,000 depths, 5,000 releases of 500 layers, and just under 8 EiB. Each
  took under 10 s.
- README.md's examples, and two copies of a real tree of 7,900 headers, whose size matched tar's.
