#!/usr/bin/env python3
"""Tries overlayfs's own markers on a real disk, since they need devices and extended attributes."""
import os
import stat
import subprocess
import sys


def put(path, size=0):
    os.makedirs(os.path.dirname(path), exist_ok=True)
    with open(path, "wb") as file:
        file.write(b"x" * size)


def run(*layers):
    command = [os.environ["PROGRAM"], "--unprivileged", *layers]
    return subprocess.run(command, capture_output=True, text=True)


def buried_in_base(upper):
    result = run("base", upper)
    assert result.returncode == 0, result
    return int(result.stdout.splitlines()[1].split()[3])


put("base/maps/desert", 100)
put("base/readme", 7)
try:
    os.mkdir("device")
    os.mknod("device/maps", stat.S_IFCHR, os.makedev(0, 0))
    os.setxattr("device", "user.probe", b"")
except OSError as error:
    with open(os.environ["SKIP_FILE"], "w") as file:
        file.write(f"this disk can't hold overlayfs's markers: {error}")
    sys.exit(0)

assert buried_in_base("device") == 100

os.makedirs("opaque/maps")
for value, buried in [(b"y", 100), (b"x", 0)]:
    os.setxattr("opaque/maps", "user.overlay.opaque", value)
    assert buried_in_base("opaque") == buried, value

# A mounted overlay is believed to ignore it on a layer's top folder.
os.setxattr("opaque", "user.overlay.opaque", b"y")
for layers in [["base", "opaque"], ["opaque"]]:
    result = run(*layers)
    assert (result.returncode, result.stdout) == (2, ""), result
    assert result.stderr.startswith("buried: opaque: its top folder"), result

put("marked/maps")
os.setxattr("marked/maps", "user.overlay.whiteout", b"")
assert buried_in_base("marked") == 100

# These two show a lower layer's data, which would be wrongly called buried.
put("metacopy/readme", 7)
os.setxattr("metacopy/readme", "user.overlay.metacopy", b"")
os.makedirs("redirect/levels")
os.setxattr("redirect/levels", "user.overlay.redirect", b"/maps")
for layer, name in [("metacopy", "readme"), ("redirect", "levels")]:
    result = run("base", layer)
    assert (result.returncode, result.stdout) == (2, ""), result
    assert f"{layer}/{name}: it takes its contents from a lower layer" in result.stderr, result
