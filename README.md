# Bytes Buried in Layers

`buried` surveys a stack of unpacked folder layers on Linux. It finds data that one layer ships and
another hides, whole files repeated for a mode change, and large folders added only to be hidden.
Given how often each layer is rebuilt, it says which neighbors to combine. It only reads.

Build it with `stet build -o tmp/buried`, and put that on your PATH.

## An example
Make three layers, and name them from the bottom up:

    mkdir -p base/bin build/objects cleanup/bin
    head -c 40000000 /dev/urandom > base/engine.pak
    head -c 1000 /dev/urandom > base/demo.cfg
    head -c 9000000 /dev/urandom > build/objects/game.o
    mkdir build/bin && head -c 3000000 /dev/urandom > build/bin/server
    cp build/bin/server cleanup/bin/ && chmod +x cleanup/bin/server
    touch cleanup/.wh.objects cleanup/.wh.demo.cfg
    buried base build cleanup --rebuilt 2,50,50

It prints:

    Layer       Bytes     Visible      Buried  Folder
        1  40,001,000  40,000,000       1,000  base
        2  12,000,000           0  12,000,000  build
        3   3,000,000   3,000,000           0  cleanup
      All  55,001,000  43,000,000  12,001,000

    Whole files repeated (3,000,000 bytes)
          Bytes  Layer  Again in  Change             Path
      3,000,000      2         3  mode 0644 -> 0755  /bin/server

    Large folders added only to be hidden
          Bytes  Layer  Hidden by  Path
      9,000,000      2          3  /objects

    Buried files
          Bytes  Layer  Hidden by  Path
      9,000,000      2          3  /objects/game.o
      3,000,000      2          3  /bin/server
          1,000      1          3  /demo.cfg

    Combine layers 2 to 3
      Expected bytes per update   7,500,000  ->  2,250,000
      Bytes in full              15,000,000  ->  3,000,000
      Keep a marker that removes /demo.cfg

    With that done
      Expected bytes per update   8,300,020  ->   3,050,020
      Bytes in full              55,001,000  ->  43,001,000

## Using it
| Option | Meaning |
|-|-|
| `--rebuilt 2,12.5,100` | For each layer, the percentage of updates that rebuild it. Layers are taken to be rebuilt independently, and a combined one whenever any of its parts is. |
| `--large 500K` | List a hidden folder from this size up. The default is 1M, which is 1,048,576 bytes. |
| `--top 25` | List this many findings of each kind, in place of 10. |
| `--json` | Print JSON, with every finding. Each combination has what's needed to build it: its `entries` (a path, and the layer to take it from), `removals` and `opaque_folders`. The top folder's path is `""`. |

| A layer hides | In a container image | In overlayfs |
|-|-|-|
| one name | an empty file, `.wh.NAME` | a character device 0:0, or an empty file with the attribute `overlay.whiteout` |
| a folder's lower contents | an empty file, `.wh..wh..opq` | the attribute `overlay.opaque` set to `y` |

Attributes may start with `user.` or `trusted.`. **Linux only shows `trusted.` ones to root,** so
survey the layers of a privileged overlay as root. Otherwise opaque folders are missed, and so are
`metacopy` and `redirect`, which should get a layer refused. Live data can then be called buried,
and be left out of a combined layer. The same goes for attributes on a file that you may not open.

A combined layer keeps only the markers that hide something in the layers that you named. So name
the whole stack, and survey again when a lower layer changes. When you build one, keep its files'
hard links, or it will be larger than it was priced at.

The exit code is 0 for a full report, 1 if some files couldn't be read to check for repeats (the
rest of the report holds), 2 for a wrong option or a layer that can't be surveyed or is seen to
change, and 3 if output was lost. A million files in 100 layers took about 9 seconds and 460 MB,
with a warm cache.

## What's proved, and what's tested
**Proved.** The proofs start from the layers as they were read, use the stacking rules in
src/layers.stet, and end at the report, whose JSON is proved to say what it holds. They're about
runs that finish, so they don't rule out a crash.
- Each layer's bytes divide exactly into visible and buried.
- A layer's buried bytes are just those of its files that the final tree has under no name at all.
  No buried file or hidden folder that's listed counts data that's visible by another hard link.
- Every run of neighboring layers, chosen or not, is priced at the size that it would have if it
  were combined, times the chance that any of its layers is rebuilt. That chance is rounded by at
  most one 10^18th for each layer, which in 500 layers is under a byte up to a petabyte.
- At those prices, no other grouping has a smaller expected download than the one proposed. A tie
  goes to the smaller package, and then to more layers.
- The combined layers, with the markers that they keep, give an identical final tree, for the layers
  as they are today.
- Each combined layer is a tree: it has a top folder, and all its other entries and markers are
  inside its own folders. Its `entries`, `removals` and `opaque_folders` list all of those by their
  paths, and nothing else.
- A file is only called repeated if both copies are hard links to one file, or have been compared to
  the end. If neither changes meanwhile, they have the same bytes. That proof ends at the list of
  repeats.
- If the walk through a layer reports a failure, no report is printed.

**Checked by the compiler.** The program only reads files.

**Checked on every run.** Each layer as it was read is a tree, whose entries name that layer and
whose folders have no bytes. The proofs rely on that. Each proposed layer's files add up to the size
that it was priced at. If either check failed, the program would stop with 101 and no report.

**Only tested.**
- Reading the options and the disk: markers, sizes, modes, owners, which names are hard links, not
  following symbolic links, and noticing that something couldn't be read or has changed. Tests fail
  each call to the disk in turn, and expect an error, a warning about a repeat, or the right report.
  They also change a file before each call.
- That the stacking rules are those of real layers. overlayfs's markers are tested on real files,
  but not against a mounted overlay.
- That every buried file, hidden folder and repeat is listed, once and in order. So are `hidden_by`,
  which folder its bytes are listed under, and a repeat's modes and owners.
- That needless markers are left out, and that `entries` has each folder before its contents.
- The `before` and `after` figures, the text of the report, and writing it out.

test/model.py compares the built program's whole report, as JSON and as text, with a slow model on
1,000 random stacks that have both kinds of marker, several owners and layers that overlap. It tries
every grouping with exact fractions, and builds the proposed layers from the JSON and unpacks them.
Where it can't make owners or overlayfs's markers, it goes on without them and says so.
