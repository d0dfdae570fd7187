# Notes

## Open questions
SPEC.md is a short brief. These are the choices that the owner may want made differently.

- **Which removal markers?** It names none. The survey reads the two kinds in common use on Linux,
  those of container images (`.wh.NAME`, `.wh..wh..opq`) and those of overlayfs.
- **What does "how often" mean?** Here it's the percentage of updates in which a layer is rebuilt,
  and layers are taken to be rebuilt independently. If rebuilding one layer always rebuilds those
  above it, the survey overstates the cost of combining, and may propose too little.
- **What about a hard link from one layer into another?** Each layer is downloaded by itself, so
  each counts the file. But while any of its names is visible, no layer calls it buried.
- **Should it write the combined layers?** SPEC.md speaks of a survey and a proposal, so it doesn't.

## What must always hold
1. Each layer's bytes divide exactly into visible and buried.
2. Data that's still visible under another hard-linked name is never called buried.
3. A proposed combination leaves the final tree identical, and keeps any markers needed to hide
   lower layers.
4. No other way of combining neighbors has a smaller expected download than the one proposed.
5. A file is only called repeated if both copies have the same bytes.
6. The survey changes nothing, and follows no symbolic link inside a layer.
7. If a layer can't be listed in full, there's an error, and never a report with wrong totals.
