#!/usr/bin/env python3
"""Tries overlayfs's own markers on a real disk, since they need devices and extended attributes."""
import os
import stat

from helpers import expect_refusal, output_of, put, run, skip_unless


def buried_in_base(upper):
    return int(output_of("--unprivileged", "base", upper).splitlines()[1].split()[3])


skip_unless("devices", "user attributes")
put("base/maps/desert", 100)
put("base/readme", 7)

os.mkdir("device")
os.mknod("device/maps", stat.S_IFCHR, os.makedev(0, 0))
assert buried_in_base("device") == 100

os.makedirs("opaque/maps")
for value, buried in [(b"y", 100), (b"x", 0)]:
    os.setxattr("opaque/maps", "user.overlay.opaque", value)
    assert buried_in_base("opaque") == buried, value

# A mounted overlay is believed to ignore it on a layer's top folder.
os.setxattr("opaque", "user.overlay.opaque", b"y")
for layers in [["base", "opaque"], ["opaque"]]:
    expect_refusal(run("--unprivileged", *layers), start="opaque: its top folder")

put("marked/maps")
os.setxattr("marked/maps", "user.overlay.whiteout", b"")
assert buried_in_base("marked") == 100

# These two show a lower layer's data, which would be wrongly called buried.
put("metacopy/readme", 7)
os.setxattr("metacopy/readme", "user.overlay.metacopy", b"")
os.makedirs("redirect/levels")
os.setxattr("redirect/levels", "user.overlay.redirect", b"/maps")
for layer, name in [("metacopy", "readme"), ("redirect", "levels")]:
    message = f"{layer}/{name}: it takes its contents from a lower layer"
    expect_refusal(run("--unprivileged", "base", layer), start=message)
