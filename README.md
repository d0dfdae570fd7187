# Bytes Buried in Layers

A server package is often a stack of *layers*. Each layer is a folder, and they're laid over one
another to make the *final tree*. A higher layer can replace a lower one's file, or hide it with a
*marker*, such as an empty file named `.wh.demo.cfg`, which hides `demo.cfg`. Players still have to
download the hidden file, though they never see it. Its bytes are *buried*.

`buried` is a Linux command that surveys such a stack. It finds the buried files, whole files that
are repeated for a mode change, and large folders that are added only to be hidden. If you tell it
how often each layer changes, it also says which neighbors to combine so that updates are smaller.
It only reads the layers, and leaves the combining to you.

## A first survey
Build the program with `stet build -o tmp/buried`, and put that on your PATH. Then give it the
layers' folders, from the bottom up. This example makes three layers, and uses two options:

- `--rebuilt 2,50,50` says that 2% of updates rebuild the first layer, and 50% each of the others.
- `--unprivileged` lets you survey without being root. It's safe here, but read
  [Privileges](#privileges) before you use it on layers that overlayfs wrote.

```sh
mkdir -p base/bin build/objects cleanup/bin
head -c 40000000 /dev/urandom > base/engine.pak
head -c 1000 /dev/urandom > base/demo.cfg
head -c 9000000 /dev/urandom > build/objects/game.o
mkdir build/bin && head -c 3000000 /dev/urandom > build/bin/server
cp build/bin/server cleanup/bin/
chmod 644 build/bin/server && chmod 755 cleanup/bin/server
touch cleanup/.wh.objects cleanup/.wh.demo.cfg
buried base build cleanup --rebuilt 2,50,50 --unprivileged
```

It prints:

```text
Layer       Bytes     Visible      Buried  Folder
    1  40,001,000  40,000,000       1,000  base
    2  12,000,000           0  12,000,000  build
    3   3,000,000   3,000,000           0  cleanup
  All  55,001,000  43,000,000  12,001,000

Whole files repeated (3,000,000 bytes)
      Bytes  Layer  Again in  Change             Path
  3,000,000      2         3  mode 0644 -> 0755  /bin/server

Large folders added only to be hidden
      Bytes  Layer  Hidden by  Path
  9,000,000      2          3  /objects

Buried files
      Bytes  Layer  Hidden by  Path
  9,000,000      2          3  /objects/game.o
  3,000,000      2          3  /bin/server
      1,000      1          3  /demo.cfg

Combine layers 2 to 3
  Expected bytes per update   7,500,000  ->  2,250,000
  Bytes in full              15,000,000  ->  3,000,000
  Keep a marker that removes /demo.cfg

With that done
  Expected bytes per update   8,300,020  ->   3,050,020
  Bytes in full              55,001,000  ->  43,001,000
```

The first table divides each layer's bytes into visible and buried, and the three lists say where
the waste is. The rest is the plan. Shipping `build` and `cleanup` as one layer would take the
average update from 8.3 MB to 3.1 MB, and the new layer would still need the marker for `demo.cfg`.

## Markers
There are two kinds of marker. A marker only hides lower layers, so an entry beside it stays.

| A layer hides | In a container image | In overlayfs |
|-|-|-|
| one name | an empty file, `.wh.NAME` | a character device 0:0, or an empty file with the attribute `overlay.whiteout` |
| all that lower layers have in a folder, which makes it *opaque* | an empty file, `.wh..wh..opq` | the attribute `overlay.opaque` set to `y` |

Attributes may start with `user.` or `trusted.`. **Both kinds always count,** so a stray `.wh.` file
in an overlay's folder, or a stray attribute in an image, can get live data called buried and left
out of a plan.

`.wh..wh..opq` in a layer's top folder hides all the lower layers. But a layer is refused if that
folder has `overlay.opaque` set to `y`, since a mounted overlay is believed to ignore it there. It's
also refused if an entry has too many attributes for Linux to list.

## What the report counts
**Sizes are the uncompressed lengths of regular files,** with holes included. If you ship layers
compressed, a plan may save less than it says, or even make an update larger. Folders, symbolic
links, devices, markers and empty files count as nothing, though each takes room in an archive.

A file with several hard-linked names counts once in each layer that has it, and isn't buried while
any of its names is visible. So after `cp -al a b`, nothing in `a` is buried, though players
download it twice. The repeats are still listed, and a plan still finds the saving.

A layer's folder counts as hidden if a higher layer removes it, replaces it or makes it opaque. So
does one that's cleaned piece by piece: two or more of the names which that layer put directly in it
are gone from the final tree, and the final tree has no bytes in it, at any depth. An empty `lock`
may stay, but **one byte left keeps such a folder off the list.** Only the outermost hidden folder
is listed, with all its buried bytes.

## Planning which layers to combine
A combined layer sheds what its parts hid from each other, but it's downloaded again whenever any of
them changes. The survey proposes the grouping with the smallest expected download. A tie goes to
the smaller package, and then to more layers, so layers are never combined for no gain.

### From a history
`--rebuilt` takes layers to change independently, but a cleanup usually changes with the layer that
it cleans. A history of your releases shows that. Give each release a line, oldest first, with its
name and then a word for each layer from the bottom up, such as a digest.

Here `--behind` says that 70% of updates come from one release back, 20% from two and 10% from
three, and `--installs` says that 5% of downloads are first installs:

```sh
cat > releases <<END
# name, then base build cleanup
1.0  os7 build1 clean1
1.1  os7 build2 clean2
1.2  os7 build3 clean2
1.3  os7 build4 clean3
1.4  os7 build4 clean3
END
buried base build cleanup --history releases --behind 70,20,10 --installs 5 --unprivileged
```

For the layers above, the report now ends:

```text
...
With that done
  Expected bytes per update  14,007,550  ->   4,501,300
  Bytes in full              55,001,000  ->  43,001,000
```

An update downloads a layer if its word differs between the two releases, whatever came between, and
a combined layer if any part's word does. Every release but the first counts equally as an update's
destination. **Layers are taken to have today's sizes in every release,** even if `build` was a
tenth of the size in 1.1. So if your layers have changed much, leave out the older releases.

A plan that saves on average can still make some releases larger, such as one that changes only a
small layer that's now part of a large one. The text then ends with "Releases that would have been
larger". In JSON, `proposal.releases` has `before` and `after` for every release but the first. Both
give the download from the release just before, whatever `--behind` and `--installs` say.

The file has to be UTF-8, with at least two releases. Spaces, tabs or CRs separate the words, and
only LF ends a line. A byte order mark is dropped at the start of any line. Blank lines are skipped,
and so are those whose first word starts with `#`. **A heading without `#` is read as a release, and
a last word that was cut short is read as a change.** Neither gives a warning, so check the file's
first and last lines.

### Building a combined layer
With `--json`, each combination has its `entries` (a path, and the layer to take it from), and the
`removals` and `opaque_folders` that need markers. The top folder's path is `""`, and to make that
one opaque you have to use `.wh..wh..opq`.

- **Name the whole stack,** and survey again when a lower layer changes. A marker that hides nothing
  in the layers that you named is dropped without a word.
- **Keep just the hard links between names that are taken from the same layer.** Without those, the
  layer will be larger than it was priced at. Copy the others, even where the layers overlap.
  Players get them as separate files today, and a link would make a write to one change both.
- A higher layer's folder replaces a symbolic link to a folder, as in overlayfs. If your installer
  follows such links, as `tar --keep-directory-symlink` does, a combined layer can lose paths.

## Looking at one folder
`--under` limits the rows and the findings to one folder, with all that's in it at any depth. For
the layers above:

```sh
buried base build cleanup --under /objects --unprivileged
```

It prints:

```text
Under /objects
Layer      Bytes  Visible     Buried  Folder
    1          0        0          0  base
    2  9,000,000        0  9,000,000  build
    3          0        0          0  cleanup
  All  9,000,000        0  9,000,000

Large folders added only to be hidden
      Bytes  Layer  Hidden by  Path
  9,000,000      2          3  /objects

Buried files
      Bytes  Layer  Hidden by  Path
  9,000,000      2          3  /objects/game.o

To see which layers are worth combining, give --history or --rebuilt.
```

- The path starts at the top of the tree, and its names match whole. Slashes at either end, or
  doubled, make no difference, so `/` is the whole tree. Symbolic links, `.` and `..` aren't
  followed, and the path is refused if no layer has a folder there.
- A file that's at the path itself, in place of the folder, isn't counted. Where a folder around the
  path is hidden, the path is listed as the hidden folder, with its own buried bytes. `--large` and
  `--top` apply to what's left.
- **A file that's still visible by a hard link outside the folder counts as visible,** since the
  final tree still needs its data.
- Files outside the folder aren't checked for repeats. But the layers are still read in full, so a
  fault anywhere in them is refused, and the proposal is the same as without the option.

## Options
| Option | Meaning |
|-|-|
| `--rebuilt 2,12.5,100` | Plan from the percentage of updates that rebuild each layer. |
| `--history FILE` | Plan from past releases, in place of `--rebuilt`. |
| `--behind 70,20,10` | With a history, give the percentages of updates that come from one release back, two back, and so on. They have to add up to 100, which is also the default. Where the history doesn't go back that far, they come from its first release. |
| `--installs 5` | Give the percentage of downloads that are first installs, which take every layer. The plan and every expected figure include them, even "Expected bytes per update". The default is 0. |
| `--under /srv/maps` | Report on just this folder. JSON then begins with `"under":"srv/maps"`. |
| `--large 500K` | List a hidden folder from this size up. The default is 1M, which is 1,048,576 bytes. |
| `--top 25` | List this many findings of each kind, in place of 10. |
| `--json` | Print JSON, with every finding and all that each combined layer holds. |
| `--unprivileged` | Survey without root's full privileges, on your word that nothing which the survey can't see is an overlayfs attribute. |

## Exit codes
| Code | Meaning |
|-|-|
| 0 | The report is complete. |
| 1 | Some files couldn't be read to check for repeats. The rest of the report holds. |
| 2 | There's no report. An option is wrong, the history can't be used, there's too little privilege, a layer can't be surveyed or is seen to change, or `--under` names no folder. |
| 3 | Output was lost, as on a full disk. A closed pipe gives 141 instead. |

## Privileges
Linux hides `trusted.` attributes from ordinary users, from root without CAP_SYS_ADMIN, and from
root in a user namespace. The survey is then refused, whatever the layers hold, and so it is if it
can't tell, as where there's no /proc. It also refuses a file that you may not open, since it can't
read its attributes. `--unprivileged` lifts just those refusals, and the attributes that can be seen
still count. Symbolic links, devices, pipes and sockets are always taken to have no attributes.

**`--unprivileged` is safe when the layers have no overlayfs attribute that's hidden from you,** as
with unpacked container images, which mark removals with `.wh.` files. It isn't safe for the folders
of an overlay that root mounted, such as those that Docker keeps, or for private files that an
overlay wrote. An unseen `metacopy` or `redirect` gets live data called buried and left out of a
combined layer, and an unseen `opaque` brings hidden files back. Nothing in the report shows that
risk, so survey those with root's full privileges.

## Layers that are in use
Reading can update the access times of files and folders, and break a lease that another program,
such as a file server, holds on a file. That kills a holder which doesn't handle SIGIO, and one that
keeps its lease can stall the survey for 45 seconds.

When it has read all that it needs, the survey opens each layer by its name again, and walks it a
second time. If anything is new, gone or different, it exits with 2 and prints no report. So if one
file or folder is renamed, moved, removed or replaced at any moment, you get that, or else the right
report for the layers just before or just after the change.

The walks compare each entry's path, device, inode number, size, mode, owner and time of last change
(its ctime), by a 64-bit digest. Making or removing a hard link to a file counts as a change, even
from outside the layers. **These changes can still go unnoticed:**
- One that leaves all of those as they were, such as a write through a memory mapping. So can a
  write, a new attribute or a change that's undone again, if it comes within one tick of the disk's
  clock after the change before it. A tick is usually a few milliseconds, but is 2 seconds on FAT.
- One that another machine makes, while a network disk still answers from its cache.
- One that's made once the second walk has gone by. The report is then of the layers before it.
- Any change to the history, which is read just once, before the layers.

A job of many steps, such as a copy that's still running, can be surveyed half done if it pauses.

## Time and memory
- A million files in 100 layers take about 10 seconds and 400 MB, with a warm cache. The second walk
  is about a quarter of that time.
- A history of 2,000 releases of 100 layers, with 50 percentages in `--behind`, adds about 0.2
  seconds.
- The check for repeats reads the holes in sparse files too. Two copies of 50 GB that were all hole
  took 22 seconds.
- Time grows with the square of the folders' depth. One chain of folders took 2 seconds at 2,000
  deep and 34 seconds at 8,000, so a runaway one can take many minutes.

## What's proved, and what's tested
The proofs start from the layers and the history as the program read them, and use the stacking
rules in src/layers.stet. They hold for the JSON report, and don't rule out a crash.

**Proved of the totals and findings:**
- Each layer's bytes divide exactly into visible and buried, and the buried ones are just those of
  files that the final tree has under no name. No buried file or hidden folder counts any others.
- With `--under`, that holds for the files in the folder, and no file outside it is listed, counted
  or compared.
- The check for repeats only accepts two copies that are hard links to one file, or that it has
  compared to the end. If neither changes meanwhile, they have the same bytes.

**Proved of the plan:**
- Every run of neighboring layers is priced at its size once combined, times the chance that a
  download needs it. Names count as one file just if they're hard-linked and from the same layer.
  With a history, the chance is exact. With `--rebuilt`, it's rounded by at most one 10^18th for
  each layer, which is under a byte for 500 layers and a petabyte.
- At those prices, no other grouping has a smaller expected download, and ties go as described.
- With a history, the whole stack's expected download, before and after, is the average of what its
  players would have downloaded, to the nearest byte with halves up. No other grouping would have
  had them download less. Each release's `before` and `after` are exact.
- The combined layers give an identical final tree, where each path has the same file from the same
  layer.
- Each combined layer has a top folder, and all its other entries and markers are inside its own
  folders. Its `entries`, `removals` and `opaque_folders` list all of those, and nothing else.

**Proved of the refusals:**
- If listing a layer gives an error, there's no report.
- There's no report unless the second walk passes, after the listing and the check for repeats.
- Without `--unprivileged`, there's no report if the check for hidden `trusted.` attributes fails,
  or if opening an entry for its attributes gives an error.

**Checked:** The compiler checks that the program only reads files. Every run checks that each layer
was read as a well-formed tree, which the proofs rely on, and that each proposed layer has the size
that it was priced at. If either check failed, the program would stop with 101 and no report.

**Only tested:**
- Reading the options, the history and the disk. That includes markers, sizes, modes, owners and
  hard links, not following symbolic links, refusing bad input, and that a listing with no error is
  complete.
- That the second walk notices a change.
- That the check for hidden attributes is right, that every entry is opened, and so that who runs
  the survey never changes its totals or its plan without `--unprivileged`. No test runs as another
  user or in a user namespace.
- That the stacking rules are those of real layers. No test uses a mounted overlay.
- Finding the folder that `--under` names, and that the plan is the very same as without it.
- Choosing which copies to compare, and that every buried file, hidden folder and repeat is listed
  once and in order. So are "Hidden by", each hidden folder's path and size, and a repeat's details.
- That needless markers are left out, and that `entries` has each folder before its contents.
- The other `before` and `after` figures: the bytes in full, each combination's, and all of those
  from `--rebuilt`.
- The text of the report, including which releases it lists as larger, and writing it out.

The tests fail each call to the disk in turn, and change the layers before each one. test/model.py
compares the whole report with a slow model on 1,000 random stacks, and builds each proposed layer
to see that no files are joined or parted. Where it can't make owners, overlayfs's markers or
`trusted.` attributes, it goes on without them and says so.
