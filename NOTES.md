# Notes

## Open questions
SPEC.md is a short brief. These are the choices that the owner may want made differently.

- **Which removal markers?** It names none. The survey reads the two kinds in common use on Linux,
  those of container images (`.wh.NAME`, `.wh..wh..opq`) and those of overlayfs.
- **What does "how often" mean?** Here it's the percentage of updates in which a layer is rebuilt,
  and layers are taken to be rebuilt independently. If rebuilding one layer always rebuilds those
  above it, the survey overstates the cost of combining, and may propose too little.
- **What about a hard link from one layer into another?** Each layer is downloaded by itself, so
  each counts the file. But while any of its names is visible, no layer calls it buried.
- **Do first installs count?** The plan only weighs updates. The full size is shown, and breaks ties.
- **Should attributes that can't be seen stop the survey?** Linux silently hides `trusted.` ones
  from all but root, and those of a file that the user may not open can't be read. Both are taken
  to be absent. If one is a `metacopy`, live data is called buried, and a layer built from the
  proposal would lose it. The safe choice is to insist on root, even for layers that don't need it.
- **Does `overlay.opaque` count on a layer's top folder?** Here it hides all the lower layers, as
  `.wh..wh..opq` does. A mounted overlay is believed to ignore it there, which hasn't been tried. If
  so, the survey calls those layers buried while a mount shows them.
- **Should a combined layer keep markers that hide nothing today?** It drops them. So if a lower
  layer is left out of the survey, or gains such a file when it's rebuilt, that file shows through.
- **Are huge sparse files likely?** The check for repeats reads their holes too, as no call to skip
  them was found in Stet. Two copies of 50 GB that were all hole took 22 seconds.
- **Should it write the combined layers?** SPEC.md speaks of a survey and a proposal, so it doesn't.

## What must always hold
1. Each layer's bytes divide exactly into visible and buried.
2. Data that's still visible under another hard-linked name is never called buried.
3. A proposed combination leaves the final tree identical, and keeps any markers needed to hide
   lower layers.
4. No other way of combining neighbors has a smaller expected download than the one proposed.
5. A file is only called repeated if both copies have the same bytes.
6. The survey changes nothing, and follows no symbolic link inside a layer.
7. If a layer can't be listed in full, there's an error, and never a report with wrong totals.

## Other rules
- A layer's bytes are the lengths of its regular files, uncompressed and with holes included.
  Folders, symbolic links, devices and markers count as nothing.
- A marker only hides lower layers, so an entry beside it in the same layer stays.
- Layers may overlap, as when a folder is named twice or lies inside another layer. A file that's in
  both is one file, just as if it were hard-linked.
- A symbolic link to a folder is an entry like any other, and a higher layer's folder replaces it.
  A layer that's named on the command line may itself be a link.
- A layer is refused if it has a `.wh.` name that isn't an empty file or names nothing (including
  aufs's `.wh..wh.` bookkeeping), or overlayfs's `redirect` or `metacopy`, which show lower data
  under an upper entry. So is a stack of 8 EiB or more.
- Layers are expected to stay as they are during a survey. A change that's noticed is an error, but
  not every change is noticed.
- A repeat is a file with the same bytes as the nearest lower file at its path, empty ones aside.
  It's listed whether its mode, its owner or neither changed, and even if the first isn't buried.
- A layer's folder counts as hidden if a higher layer removes it, replaces it or makes it opaque, or
  if higher layers remove several things that this layer put in it, with bytes or without, and leave
  it empty. Only the outermost is listed, with its buried bytes, and only if it has some.
- "Hidden by" is the layer that hides the last of a finding's buried names in its own layer. A file
  with several names there is listed once, by that one.
- The chance that a run of layers is rebuilt is exact for up to four, and beyond that is rounded up
  by at most one 10^18th for each layer. Plans are compared at those chances.
- Of plans with the same expected download, the smaller package wins, and then the one with more
  layers. So layers are never combined for no gain.
- A layer that isn't combined is left exactly as it is, with all its markers.
- In JSON, a name's byte `b` that isn't valid UTF-8 is written as the character U+10FE00 + `b`. In
  text, such bytes and control characters are shown as U+FFFD.
