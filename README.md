# Bytes Buried in Layers

`buried` surveys a stack of unpacked folder layers on Linux. It finds data that one layer ships and
another hides, whole files repeated for a mode change, and large folders added only to be hidden.
Given the history of your releases, or how often each layer is rebuilt, it says which neighbors to
combine.

**All sizes are uncompressed.** If you ship layers compressed, a plan may save less than it says, or
even make an update larger. The survey only reads, but reading can update the access times of files
and folders, and break a lease that another program, such as a file server, holds on a file.

Build it with `stet build -o tmp/buried`, and put that on your PATH.

## An example
Make three layers, and name them from the bottom up:

```sh
mkdir -p base/bin build/objects cleanup/bin
head -c 40000000 /dev/urandom > base/engine.pak
head -c 1000 /dev/urandom > base/demo.cfg
head -c 9000000 /dev/urandom > build/objects/game.o
mkdir build/bin && head -c 3000000 /dev/urandom > build/bin/server
cp build/bin/server cleanup/bin/
chmod 644 build/bin/server && chmod 755 cleanup/bin/server
touch cleanup/.wh.objects cleanup/.wh.demo.cfg
buried base build cleanup --rebuilt 2,50,50 --unprivileged
```

It prints:

```text
Layer       Bytes     Visible      Buried  Folder
    1  40,001,000  40,000,000       1,000  base
    2  12,000,000           0  12,000,000  build
    3   3,000,000   3,000,000           0  cleanup
  All  55,001,000  43,000,000  12,001,000

Whole files repeated (3,000,000 bytes)
      Bytes  Layer  Again in  Change             Path
  3,000,000      2         3  mode 0644 -> 0755  /bin/server

Large folders added only to be hidden
      Bytes  Layer  Hidden by  Path
  9,000,000      2          3  /objects

Buried files
      Bytes  Layer  Hidden by  Path
  9,000,000      2          3  /objects/game.o
  3,000,000      2          3  /bin/server
      1,000      1          3  /demo.cfg

Combine layers 2 to 3
  Expected bytes per update   7,500,000  ->  2,250,000
  Bytes in full              15,000,000  ->  3,000,000
  Keep a marker that removes /demo.cfg

With that done
  Expected bytes per update   8,300,020  ->   3,050,020
  Bytes in full              55,001,000  ->  43,001,000
```

A layer's folder counts as hidden if a higher layer removes it, replaces it or makes it opaque. So
does one that's cleaned piece by piece: two or more of the names which that layer put directly in it
are gone from the final tree, and the final tree has no bytes in it, at any depth. An empty `lock`
may stay, but **one byte left keeps such a folder off the list.** Only the outermost hidden folder
is listed, with all its buried bytes.

## Planning from a history
`--rebuilt` takes layers to change independently, but a cleanup usually changes with the layer that
it cleans. A history shows that. Give each release a line, oldest first, with its name and then a
word for each layer from the bottom up, such as a digest:

```sh
cat > releases <<END
# name, then base build cleanup
1.0  os7 build1 clean1
1.1  os7 build2 clean2
1.2  os7 build3 clean2
1.3  os7 build4 clean3
1.4  os7 build4 clean3
END
buried base build cleanup --history releases --behind 70,20,10 --installs 5 --unprivileged
```

For the layers above, the report now ends:

```text
...
With that done
  Expected bytes per update  14,007,550  ->   4,501,300
  Bytes in full              55,001,000  ->  43,001,000
```

Spaces, tabs or CRs separate the words, and only LF ends a line. A byte order mark is dropped at the
start of any line. Blank lines are skipped, and so are those whose first word starts with `#`. The
file has to be UTF-8, with at least two releases.

**A heading without `#` is read as a release, and a last word that was cut short is read as a
change.** Neither gives a warning, so check the file's first and last lines.

An update downloads a layer if its word differs between the two releases, whatever came between, and
a combined layer if any part's word does. Every release but the first counts equally as an update's
destination.

**Layers are taken to have today's sizes in every release.** Above, the update to 1.1 is priced at
today's 12,000,000 bytes for `build`, even if that layer was a tenth of the size then. So if your
layers have changed much, leave out the older releases.

A plan that saves on average can still make some releases larger, such as one that changes only a
small layer that's now part of a large one. The text then ends with "Releases that would have been
larger". In JSON, `proposal.releases` has `before` and `after` for every release but the first. Both
give the download from the release just before, whatever `--behind` and `--installs` say.

## Looking at one folder
`--under` limits the rows and the findings to one folder, with all that's in it at any depth. For
the layers above:

```sh
buried base build cleanup --under /objects --unprivileged
```

It prints:

```text
Under /objects
Layer      Bytes  Visible     Buried  Folder
    1          0        0          0  base
    2  9,000,000        0  9,000,000  build
    3          0        0          0  cleanup
  All  9,000,000        0  9,000,000

Large folders added only to be hidden
      Bytes  Layer  Hidden by  Path
  9,000,000      2          3  /objects

Buried files
      Bytes  Layer  Hidden by  Path
  9,000,000      2          3  /objects/game.o

To see which layers are worth combining, give --history or --rebuilt.
```

- The path starts at the top of the tree, and its names match whole. Slashes at either end, or
  doubled, make no difference, so `/` is the whole tree. Symbolic links, `.` and `..` aren't
  followed, and the path is refused if no layer has a folder there.
- A file that's at the path itself, in place of the folder, isn't counted. Where a folder around the
  path is hidden, the path is listed as the hidden folder, with its own buried bytes. `--large` and
  `--top` apply to what's left.
- **A file that's still visible by a hard link outside the folder counts as visible,** since the
  final tree still needs its data.
- Files outside the folder aren't checked for repeats. But the layers are still read in full, so a
  fault anywhere in them is refused, and the proposal is the same as without the option.

## Using it
| Option | Meaning |
|-|-|
| `--history FILE` | Plan from past releases, in place of `--rebuilt`. |
| `--behind 70,20,10` | With a history, the percentages of updates that come from one release back, two back, and so on. They have to add up to 100, which is also the default. Where the history doesn't go back that far, they come from its first release. |
| `--rebuilt 2,12.5,100` | For each layer, the percentage of updates that rebuild it. Layers are taken to be rebuilt independently, and a combined one whenever any of its parts is. |
| `--installs 5` | The percentage of downloads that are first installs, which take every layer. The rest are updates, priced by `--history` or `--rebuilt`. The plan and every expected figure include them, even "Expected bytes per update". The default is 0. |
| `--under /srv/maps` | Give the rows and findings of just this folder. JSON then begins with `"under":"srv/maps"`. |
| `--large 500K` | List a hidden folder from this size up. The default is 1M, which is 1,048,576 bytes. |
| `--top 25` | List this many findings of each kind, in place of 10. |
| `--json` | Print JSON, with every finding. Each combination has what's needed to build it: its `entries` (a path, and the layer to take it from), `removals` and `opaque_folders`. The top folder's path is `""`. |
| `--unprivileged` | Survey without root's full privileges, on your word that nothing which the survey can't see is an overlayfs attribute. |

| A layer hides | In a container image | In overlayfs |
|-|-|-|
| one name | an empty file, `.wh.NAME` | a character device 0:0, or an empty file with the attribute `overlay.whiteout` |
| a folder's lower contents | an empty file, `.wh..wh..opq` | the attribute `overlay.opaque` set to `y` |

Attributes may start with `user.` or `trusted.`. A layer is refused if its top folder has
`overlay.opaque` set to `y`, since a mounted overlay is believed to ignore it there. `.wh..wh..opq`
in a top folder hides all the lower layers, so use that when `opaque_folders` has `""`.

A combined layer keeps only the markers that hide something in the layers that you named. So name
the whole stack, and survey again when a lower layer changes.

**When you build a combined layer, keep just the hard links between names that are taken from the
same layer.** Without those it will be larger than it was priced at. Copy the others, even where the
layers overlap. Players get them as separate files today, and a link would make a write to one
change both.

The exit code is 0 for a full report, 1 if some files couldn't be read to check for repeats (the
rest of the report holds), 2 for a wrong option, a history that can't be used, too little
privilege, a layer that can't be surveyed or is seen to change, or an `--under` that names no
folder, and 3 if output was lost. A million files in 100 layers took about 9 seconds and 360 MB,
with a warm cache. A history of 2,000 releases of 100 layers, with 50 percentages in `--behind`,
adds about 0.2 seconds. The check for repeats reads the holes in sparse files too: two copies of
50 GB that were all hole took 22 seconds.

## Layers that change during a survey
When it has read all that it needs, the survey opens each layer by its name again, and walks it a
second time, which takes about a quarter of the whole. If anything is new, gone or different, it
exits with 2 and prints no report. So if one file or folder is renamed, moved, removed or replaced
at any moment, you get that, or else the right report for the layers just before or just after the
change.

The walks compare each entry's path, device, inode number, size, mode, owner and time of last change
(its ctime), by a 64-bit digest. Making or removing a hard link to a file counts as a change, even
from outside the layers. **These changes can still go unnoticed:**
- One that leaves all of those as they were, such as a write through a memory mapping. So can a
  write, a new attribute or a change that's undone again, if it comes within one tick of the disk's
  clock after the change before it. A tick is usually a few milliseconds, but is 2 seconds on FAT.
- One that another machine makes, while a network disk still answers from its cache.
- One that's made once the second walk has gone by. The report is then of the layers before it.
- Any change to the history, which is read just once, before the layers.

A job of many steps, such as a copy that's still running, can be surveyed half done if it pauses.

## Privileges
Linux hides `trusted.` attributes from ordinary users, from root without CAP_SYS_ADMIN, and from
root in a user namespace. The survey is then refused, whatever the layers hold, and so it is if it
can't tell, as where there's no /proc. It also refuses a file that you may not open, since it can't
read its attributes. `--unprivileged` lifts just those refusals, and the attributes that can be seen
still count. Symbolic links, devices, pipes and sockets are always taken to have no attributes.

**`--unprivileged` is safe when the layers have no overlayfs attribute that's hidden from you,** as
with unpacked container images, which mark removals with `.wh.` files. It isn't safe for the folders
of an overlay that root mounted, such as those that Docker keeps, or for private files that an
overlay wrote. An unseen `metacopy` or `redirect` gets live data called buried and left out of a
combined layer, and an unseen `opaque` brings hidden files back. Survey those with root's full
privileges.

## What's proved, and what's tested
**Proved.** The proofs start from the layers and the history as the program read them, and use the
stacking rules in src/layers.stet. The rules below hold for the JSON report, and the text that's
made from the same figures is only tested. The proofs don't rule out a crash.

The totals and findings:
- Each layer's bytes divide exactly into visible and buried.
- A layer's buried bytes are just those of its files that the final tree has under no name at all.
  No buried file or hidden folder that's listed counts data that's visible by another hard link.
- With `--under`, both of those hold for the files that each layer ships in that folder, and a hard
  link outside it still keeps a file visible. No file outside it is listed, counted in a hidden
  folder or compared for a repeat.
- The check for repeats only accepts two copies that are hard links to one file, or that it has
  compared to the end. If neither changes meanwhile, they have the same bytes. Choosing the copies,
  and passing the repeats on to the report, are only tested.

The proposal, which is always for the whole layers, as they are today and at today's sizes:
- Every run of neighboring layers, chosen or not, is priced at its size once combined, times the
  chance that a download needs it. With a history, that chance is exact. With `--rebuilt`, it's
  rounded by at most one 10^18th for each layer: under a byte, for 500 layers and a petabyte.
- In that size, names count as one file just if they're hard-linked and taken from the same layer.
- At those prices, no other grouping has a smaller expected download than the one proposed. A tie
  goes to the smaller package, and then to more layers.
- With a history, the whole stack's expected download, before and after, is the average of what the
  players that `--behind` and `--installs` describe would have downloaded, to the nearest byte with
  halves up. No other grouping would have had them download less. Each release's `before` and
  `after` are what an update from the release just before it would have taken.
- The combined layers, with the markers that they keep, give an identical final tree. Each path has
  the same file, taken from the same layer.
- Each combined layer is a tree: it has a top folder, and all its other entries and markers are
  inside its own folders. Its `entries`, `removals` and `opaque_folders` list all of those by their
  paths, and nothing else.

The refusals:
- If listing a layer gives an error, no report is printed. It isn't proved that a listing with no
  error is complete.
- No report is printed unless the check for changes has passed, and that check comes after the
  listing and the check for repeats. What it notices is only tested.
- Without `--unprivileged`, no report is printed if the check for hidden `trusted.` attributes
  fails, or if opening a file or folder for its attributes gives an error. That the check gives the
  right answer, and that every file and folder is opened, are only tested.

**Checked by the compiler.** The program only reads files.

**Checked on every run.** Each layer as it was read is a tree, whose entries name that layer and
whose folders have no bytes. The proofs rely on that. Each proposed layer's files add up to the size
that it was priced at. If either check failed, the program would stop with 101 and no report.

**Only tested.**
- Reading the options and the disk: markers, sizes, modes, owners, which names are hard links, not
  following symbolic links, and noticing that something couldn't be read. Tests fail each call to
  the disk in turn, and expect an error, a warning about a repeat, or the right report.
- That the second walk notices a change. Tests rename, move, remove and replace each file and folder
  of two layers before each call to the disk, and test/changes.py changes layers on a real disk.
- Finding the folder that `--under` names, and refusing a path where there's none. That the proposal
  is the very same as without the option.
- Reading a history: its lines, words and comments, and refusing a bad one.
- That without `--unprivileged`, who runs the survey never changes its totals or its proposal.
  test/privileges.py takes capabilities away from root, and tries each attribute on files and
  folders of several modes. No test runs as another user or in a user namespace.
- Refusing a top folder that has `overlay.opaque`.
- That the stacking rules are those of real layers. overlayfs's markers are tested on real files,
  but not against a mounted overlay.
- That every buried file, hidden folder and repeat is listed, once and in order. So are "Hidden by",
  each hidden folder's path and size, and a repeat's size, modes and owners.
- That needless markers are left out, and that `entries` has each folder before its contents.
- The other `before` and `after` figures: the bytes in full, each combination's, and all of those
  from `--rebuilt`.
- The text of the report, including which releases it lists as larger, and writing it out.

test/model.py compares the built program's whole report, as JSON and as text, with a slow model on
1,000 random stacks that have both kinds of marker, several owners and layers that overlap. It plans
each from rates and from a random history, tries every grouping with exact fractions, and builds the
proposed layers from the JSON and unpacks them, to see that no files are joined or parted. It also
tries `--under` with three random paths. Where it can't make owners, overlayfs's markers or
`trusted.` attributes, it goes on without them and says so.
