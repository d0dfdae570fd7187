#!/usr/bin/env python3
"""Runs the program on large, deep and strange layers, on a real disk."""
import hashlib
import itertools
import json
import os
import subprocess


def put(path, size=0, folder=None):
    file = os.open(path, os.O_CREAT | os.O_WRONLY, dir_fd=folder)
    os.ftruncate(file, size)
    os.close(file)


def survey(*arguments, stdin=None):
    command = [os.environ["PROGRAM"], "--unprivileged", "--json", *arguments]
    return json.loads(subprocess.check_output(command, input=stdin))


def totals(report):
    return tuple(sum(row[column] for row in report["layers"]) for column in ["visible", "buried"])


def as_many_layers_as_overlayfs_allows():
    layers = [f"many/{number}" for number in range(500)]
    for number, layer in enumerate(layers):
        os.makedirs(f"{layer}/build{number}")
        for file in range(100):
            put(f"{layer}/build{number}/{file}", 1000)
        if number % 2 == 1:
            put(f"{layer}/.wh.build{number - 1}")
    report = survey(*layers, "--rebuilt", ",".join(["10"] * 500), "--large", "100000")
    assert totals(report) == (25_000_000, 25_000_000)
    assert len(report["hidden_folders"]) == 250
    groups = [(group["first"], group["last"]) for group in report["proposal"]["combinations"]]
    assert groups == [(first, first + 1) for first in range(1, 500, 2)]
    part = survey(*layers, "--rebuilt", ",".join(["10"] * 500), "--under", "build10")
    assert totals(part) == (0, 100_000) and part["proposal"] == report["proposal"]


def timed_survey(*arguments):
    """Returns the report, and the seconds that the program computed for, outside the kernel."""
    start = os.times().children_user
    report = survey(*arguments)
    return report, os.times().children_user - start


def a_large_layer_among_many_small_ones():
    for folder in range(200):
        os.makedirs(f"large/data/assets/{folder}")
        for file in range(500):
            put(f"large/data/assets/{folder}/{file}", 1000)
    os.mkdir("wipe")
    put("wipe/.wh.data")
    small = [f"many/{number}" for number in range(500)]

    # Wherever it is, and whether it's hidden or not, a plan of many combinations adds little time.
    for position, top in itertools.product([0, 250, 500], [[], ["wipe"]]):
        layers = small[:position] + ["large"] + small[position:] + top
        rates = ",".join("0.01" if layer == "large" else "10" for layer in layers)
        _, to_read = timed_survey(*layers)
        report, to_plan = timed_survey(*layers, "--rebuilt", rates)
        assert len(report["proposal"]["combinations"]) == 250 + (layers[-2:] == ["large", "wipe"])
        assert to_plan < 4 * to_read, (position, top, to_plan, to_read)


def a_long_history():
    """2,000 releases of 100 layers, where each cleanup changes with its build, or none changes."""
    layers = [f"many/{number}" for number in range(100)]
    for is_busy in [True, False]:
        with open("history", "w") as file:
            for release in range(2000):
                versions = [release // (1 + number // 2) * is_busy for number in range(100)]
                digests = [hashlib.sha256(b"%d" % version).hexdigest() for version in versions]
                print(release, *(f"sha256:{digest}" for digest in digests), file=file)
        behind = ",".join(["2"] * 50)
        report, seconds = timed_survey(*layers, "--history", "history", "--behind", behind)
        assert seconds < 3, seconds

        # Pair `n` has 100,000 bytes left once it's combined, and changes at every `n`th release.
        changed = sum(
            new // n != max(new - back, 0) // n
            for new, back, n in itertools.product(range(1, 2000), range(1, 51), range(1, 51))
        )
        proposal, updates = report["proposal"], 1999 * 50
        expected = (100_000 * changed * is_busy + updates // 2) // updates
        assert proposal["after"] == {"bytes": 5_000_000, "expected_bytes": expected}
        assert len(proposal["releases"]) == 1999


def a_history_from_a_pipe():
    report = survey("many/0", "--history", "/dev/stdin", stdin=b"1.0 a\n1.1 b\n1.2 b\n")
    assert report["proposal"]["after"] == {"bytes": 100_000, "expected_bytes": 50_000}


def a_path_that_is_too_long_to_open_by_name():
    for layer in ["deep1", "deep2"]:
        os.mkdir(layer)
        folder = os.open(layer, os.O_RDONLY)
        for _ in range(300):
            os.mkdir("d" * 50, dir_fd=folder)
            inner = os.open("d" * 50, os.O_RDONLY, dir_fd=folder)
            os.close(folder)
            folder = inner
        put("file", 7, folder)
        os.close(folder)
    report = survey("deep1", "deep2")
    assert totals(report) == (7, 7) and len(report["repeated_files"]) == 1
    innermost = "/".join(["d" * 50] * 300)
    assert survey("deep1", "deep2", "--under", innermost) == {"under": innermost, **report}


def names_that_are_not_text():
    for layer in [b"odd1", b"odd2"]:
        os.mkdir(layer)
        put(layer + b"/\xfd\n", 5)
    put(b"odd1/\xfe", 10)
    put(b"odd1/\xff", 200)
    put(b"odd2/.wh.\xff")
    report = survey("odd1", "odd2")
    assert totals(report) == (15, 205) and len(report["repeated_files"]) == 1
    for name, size in [(b"\xfb", 3), (b"\xfc", 40)]:
        os.mkdir(b"odd1/" + name)
        put(b"odd1/" + name + b"/file", size)
    report = survey("odd1", "odd2", "--under", b"\xfb")
    assert totals(report) == (3, 0) and report["under"] == "\U0010fefb"


def pipes_links_and_sparse_files():
    os.mkdir("special")
    os.mkfifo("special/pipe")  # Opening it would hang.
    os.symlink("/", "special/everything")
    os.symlink("loop", "special/loop")
    put("special/sparse", 1 << 40)
    os.symlink("special", "latest")
    assert totals(survey("latest")) == (1 << 40, 0)


as_many_layers_as_overlayfs_allows()
a_large_layer_among_many_small_ones()
a_long_history()
a_history_from_a_pipe()
a_path_that_is_too_long_to_open_by_name()
names_that_are_not_text()
pipes_links_and_sparse_files()
