#!/usr/bin/env python3
"""Runs the program on large, deep and strange layers, on a real disk."""
import functools
import hashlib
import itertools
import json
import os

from helpers import output_of, put, run_cases

SMALL_LAYERS_FOLDER = os.path.abspath("small")


def survey(*arguments, input=None):
    return json.loads(output_of("--unprivileged", "--json", *arguments, input=input))


def totals(report):
    return tuple(sum(row[column] for row in report["layers"]) for column in ["visible", "buried"])


@functools.cache
def small_layer(number):
    """Returns a layer of 100 files of 1,000 bytes. An odd one removes those of the one before.

    They take seconds to make, so each is made when it's first asked for, and no case changes them.
    """
    layer = f"{SMALL_LAYERS_FOLDER}/{number}"
    for file in range(100):
        put(f"{layer}/build{number}/{file}", 1000)
    if number % 2 == 1:
        put(f"{layer}/.wh.build{number - 1}")
    return layer


def as_many_layers_as_overlayfs_allows():
    layers = [small_layer(number) for number in range(500)]
    report = survey(*layers, "--rebuilt", ",".join(["10"] * 500), "--large", "100000")
    assert totals(report) == (25_000_000, 25_000_000)
    assert len(report["hidden_folders"]) == 250
    groups = [(group["first"], group["last"]) for group in report["proposal"]["combinations"]]
    assert groups == [(first, first + 1) for first in range(1, 500, 2)]
    part = survey(*layers, "--rebuilt", ",".join(["10"] * 500), "--under", "build10")
    assert totals(part) == (0, 100_000) and part["proposal"] == report["proposal"]


def timed_survey(*arguments):
    """Returns the report, and the seconds that the program computed for, outside the kernel."""
    start = os.times().children_user
    report = survey(*arguments)
    return report, os.times().children_user - start


def a_large_layer_among_many_small_ones():
    for folder in range(200):
        for file in range(500):
            put(f"large/data/assets/{folder}/{file}", 1000)
    put("wipe/.wh.data")
    small = [small_layer(number) for number in range(500)]

    # Wherever it is, and whether it's hidden or not, a plan of many combinations adds little time.
    for position, top in itertools.product([0, 250, 500], [[], ["wipe"]]):
        layers = small[:position] + ["large"] + small[position:] + top
        rates = ",".join("0.01" if layer == "large" else "10" for layer in layers)
        _, to_read = timed_survey(*layers)
        report, to_plan = timed_survey(*layers, "--rebuilt", rates)
        assert len(report["proposal"]["combinations"]) == 250 + (layers[-2:] == ["large", "wipe"])
        assert to_plan < 4 * to_read, (position, top, to_plan, to_read)


def a_long_history():
    """2,000 releases of 100 layers, where each cleanup changes with its build, or none changes."""
    layers = [small_layer(number) for number in range(100)]
    for is_busy in [True, False]:
        with open("history", "w") as file:
            for release in range(2000):
                versions = [release // (1 + number // 2) * is_busy for number in range(100)]
                digests = [hashlib.sha256(b"%d" % version).hexdigest() for version in versions]
                print(release, *(f"sha256:{digest}" for digest in digests), file=file)
        behind = ",".join(["2"] * 50)
        report, seconds = timed_survey(*layers, "--history", "history", "--behind", behind)
        assert seconds < 3, seconds

        # Pair `n` has 100,000 bytes left once it's combined, and changes at every `n`th release.
        changed = sum(
            new // n != max(new - back, 0) // n
            for new, back, n in itertools.product(range(1, 2000), range(1, 51), range(1, 51))
        )
        proposal, updates = report["proposal"], 1999 * 50
        expected = (100_000 * changed * is_busy + updates // 2) // updates
        assert proposal["after"] == {"bytes": 5_000_000, "expected_bytes": expected}
        assert len(proposal["releases"]) == 1999


def a_history_from_a_pipe():
    report = survey(small_layer(0), "--history", "/dev/stdin", input="1.0 a\n1.1 b\n1.2 b\n")
    assert report["proposal"]["after"] == {"bytes": 100_000, "expected_bytes": 50_000}


def a_path_that_is_too_long_to_open_by_name():
    home = os.getcwd()
    for layer in ["deep1", "deep2"]:
        for name in [layer] + ["d" * 50] * 300:
            os.mkdir(name)
            os.chdir(name)
        put("file", 7)
        os.chdir(home)
    report = survey("deep1", "deep2")
    assert totals(report) == (7, 7) and len(report["repeated_files"]) == 1
    innermost = "/".join(["d" * 50] * 300)
    assert survey("deep1", "deep2", "--under", innermost) == {"under": innermost, **report}


def names_that_are_not_text():
    for layer in [b"odd1", b"odd2"]:
        put(layer + b"/\xfd\n", 5)
    put(b"odd1/\xfe", 10)
    put(b"odd1/\xff", 200)
    put(b"odd2/.wh.\xff")
    report = survey("odd1", "odd2")
    assert totals(report) == (15, 205) and len(report["repeated_files"]) == 1
    for name, size in [(b"\xfb", 3), (b"\xfc", 40)]:
        put(b"odd1/" + name + b"/file", size)
    report = survey("odd1", "odd2", "--under", b"\xfb")
    assert totals(report) == (3, 0) and report["under"] == "\U0010fefb"


def pipes_links_and_sparse_files():
    os.mkdir("special")
    os.mkfifo("special/pipe")  # Opening it would hang.
    os.symlink("/", "special/everything")
    os.symlink("loop", "special/loop")
    put("special/sparse", 1 << 40)
    os.symlink("special", "latest")
    assert totals(survey("latest")) == (1 << 40, 0)


run_cases(
    as_many_layers_as_overlayfs_allows,
    a_large_layer_among_many_small_ones,
    a_long_history,
    a_history_from_a_pipe,
    a_path_that_is_too_long_to_open_by_name,
    names_that_are_not_text,
    pipes_links_and_sparse_files,
)
