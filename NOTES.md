# Notes

## Open questions
None.

## What must always hold
1. Each layer's bytes divide exactly into visible and buried.
2. Data that's still visible under another hard-linked name is never called buried.
3. A plan leaves the final tree identical, and keeps any markers needed to hide lower layers. It
   never joins files that players get separately today: in a combined layer, names are one file only
   if they're hard-linked and taken from the same layer.
4. No other way of combining neighbors has a smaller expected download than the one proposed. With a
   history, that's exactly the average of what the players would have downloaded.
5. A file is only called repeated if both copies have the same bytes.
6. The survey only reads, and follows no symbolic link inside a layer.
7. If a layer can't be listed in full, there's an error, and never a report with wrong totals.
8. Without `--unprivileged`, there's never a report on a stack with an overlayfs attribute that the
   survey couldn't see. So who runs it can decide whether there's a report, but never its totals or
   its proposal. Symbolic links, devices, pipes and sockets are taken to have no attributes.
9. With `--under`, a layer's bytes are just those that it ships in that folder, but a hard link
   outside it still keeps a file visible, and the proposal never changes.
10. If one file or folder is renamed, moved, removed or replaced during a survey, there's exit code
    2 and no output, or the right report for the layers just before or just after that change. Any
    change that's noticed is an error, even one that's outside the folder of `--under` or would make
    no difference to the report, and the survey doesn't start again by itself.

## Other rules
Errors:
- Only the first fault is reported. The options are checked first, then the history, then whether
  `trusted.` attributes are hidden, and only then is any layer opened. The folder of `--under` is
  looked for once every layer has been read in full, and the check for changes comes last.
- `--behind 100` without `--history` is refused, and so is `--installs 0` with nothing to price the
  updates, though those are the defaults.
- A layer is refused if it has a `.wh.` name that isn't an empty file or names nothing (including
  aufs's `.wh..wh.` bookkeeping), or overlayfs's `redirect` or `metacopy`, which show lower data
  under an upper entry. So is a stack of 8 EiB or more.
- `--unprivileged` only excuses a regular file that the user may not open. A private folder, or any
  other failure to read attributes, is an error either way, so its message doesn't offer that.

Layers and findings:
- A layer that's named on the command line may be a symbolic link. One that was deleted before the
  survey is missing, even if it's still the working folder.
- Layers may overlap, as when a folder is named twice or lies inside another layer. A file that's in
  both is treated as if it were hard-linked across them.
- A repeat is a file with the same bytes as the nearest lower file at its path, empty ones aside.
  It's listed whether its mode, its owner or neither changed, and even if the first isn't buried.
- A name that's replaced, or removed and made again, isn't gone from its folder. One that had no
  bytes counts like any other, and a marker isn't a name. A hidden folder is only listed if it has
  some buried bytes.
- "Hidden by" is the layer that hides the last of a finding's buried names in its own layer. A file
  with several names there is listed once, by that one.
- With `--under`, a file that has names both in and outside the folder counts in full, but only
  those in the folder decide how it's listed, what it's "hidden by" and whether it's a repeat. An
  empty path is the whole tree, and one with a `.` or `..` in it is refused.
- In JSON, a name's byte `b` that isn't valid UTF-8 is written as the character U+10FE00 + `b`. In
  text, such bytes and control characters are shown as U+FFFD, and on standard error they're
  escaped, as in `\x{e9}`.

Plans:
- A layer that isn't combined is left exactly as it is, with all its markers.
- With `--rebuilt`, the chance that a run of layers is downloaded is exact for up to four, and is
  rounded up beyond that. `--installs` counts as one more layer.
- Each printed figure is rounded by itself, to the nearest byte with halves up, so the parts may not
  add up to the total.
- A history's words are compared byte for byte, and no other space than those in README.md separates
  them. A `#` after a line's first word starts no comment. Several byte order marks at the start of
  a line are all dropped, but one anywhere else is part of a word. A release's name is only a label:
  two may be the same, and the order is that of the lines.
- Of the releases that would have been larger, the greatest growth in bytes is listed first, and
  then the oldest.
