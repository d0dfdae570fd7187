#!/usr/bin/env python3
"""Surveys overlayfs's attributes with and without the privileges that it takes to see them.

It stays root, and takes capabilities away. With none, Linux treats it as it does any owner.
"""
import itertools
import json
import os
import shutil

from helpers import ALL_CAPABILITIES, expect_refusal, output_of, put, run, run_cases, skip_unless

DAC_OVERRIDE, DAC_READ_SEARCH, SYS_ADMIN = 1, 2, 21

# Each reader is the capabilities that it lacks.
ROOT = ()
NO_ADMIN = (SYS_ADMIN,)
NO_OVERRIDE = (DAC_OVERRIDE, DAC_READ_SEARCH)
ORDINARY = ALL_CAPABILITIES

ADVICE = ["root's full privileges", "--unprivileged"]  # in a refusal for too little privilege


def a_hidden_metacopy():
    put("base/server", 1000)
    put("patch/server", 1000)
    os.setxattr("patch/server", "trusted.overlay.metacopy", b"")
    arguments = ["base", "patch", "--rebuilt", "50,50"]
    expect_refusal(run(*arguments), start="patch/server: it takes its contents from a lower layer")
    for reader in [NO_ADMIN, ORDINARY]:
        expect_refusal(run(*arguments, without=reader), *ADVICE)


def a_hidden_opaque_folder():
    put("base/maps/old", 1000)
    os.makedirs("patch/maps")
    os.setxattr("patch/maps", "trusted.overlay.opaque", b"y")
    assert "1,000      1          2  /maps/old" in output_of("base", "patch")
    for reader in [NO_ADMIN, ORDINARY]:
        expect_refusal(run("base", "patch", without=reader), *ADVICE)


def no_attributes_at_all():
    put("base/server", 1000)
    put("patch/server", 7)
    right = output_of("base", "patch")
    for reader in [NO_ADMIN, ORDINARY]:
        expect_refusal(run("base", "patch", without=reader), *ADVICE)
        assert "--unprivileged" in output_of("--help", without=reader)
    for reader in [ROOT, NO_ADMIN, ORDINARY]:
        assert output_of("base", "patch", "--unprivileged", without=reader) == right


def attributes_that_can_be_seen_still_count():
    put("base/maps/old", 1000)
    os.makedirs("patch/maps")
    for reader, name in [(ORDINARY, "user.overlay.opaque"), (ROOT, "trusted.overlay.opaque")]:
        os.setxattr("patch/maps", name, b"y")
        report = output_of("base", "patch", "--unprivileged", without=reader)
        assert "1,000      1          2  /maps/old" in report
        os.removexattr("patch/maps", name)
    put("patch/server", 1000)
    os.setxattr("patch/server", "user.overlay.metacopy", b"")
    result = run("base", "patch", "--unprivileged", without=ORDINARY)
    expect_refusal(result, start="patch/server: it takes its")


def a_metacopy_on_a_private_file():
    put("base/server", 1000)
    put("patch/server", 1000)
    os.setxattr("patch/server", "user.overlay.metacopy", b"")
    os.chmod("patch/server", 0)
    expect_refusal(run("base", "patch", without=NO_OVERRIDE), "patch/server", "--unprivileged")


def a_private_file_on_the_users_word():
    put("base/key", 100)
    put("patch/key", 100)
    os.chmod("patch/key", 0)
    result = run("base", "patch", "--unprivileged", without=ORDINARY)
    assert result.returncode == 1 and "100      1          2  /key" in result.stdout, result
    assert result.stderr == "buried: not checked for a repeat: patch/key: access is denied\n"


def private_files_with_every_kind_of_name():
    """Each is named in not_compared just as its layer and its path are elsewhere in the JSON."""
    names = [b"a%cz" % byte for byte in range(1, 256) if byte != ord("/")]
    names += [name.encode() for name in ["\u200e", "\x85", "\U0010fee9", "\\x{e9}", "a: b (c)"]]
    names.append(b"/".join([b"long" * 50] * 15))
    upper = b"patch/\xe9\n"
    for name in names:
        for layer in [b"base", upper]:
            put(layer + b"/" + name, 3)
        os.chmod(upper + b"/" + name, 0)
    result = run("base", upper, "--unprivileged", "--json", without=ORDINARY)
    assert result.returncode == 1 and result.stderr.count("\n") == len(names), result.stderr
    report = json.loads(result.stdout)
    folder, paths = report["layers"][1]["folder"], [file["path"] for file in report["buried_files"]]
    assert len(paths) == len(names)
    expected = [f"{folder}/{path}: access is denied" for path in paths]
    assert sorted(report["not_compared"]) == sorted(expected)


def every_attribute_for_every_reader():
    """Whoever is given a report is given root's, whatever is marked and however private it is."""
    arguments = ["base", "patch", "--rebuilt", "50,50", "--json"]
    for path, namespace, key, mode in itertools.product(
        ["patch/maps", "patch/maps/empty", "patch/server", "patch/.wh.old"],
        ["user", "trusted"],
        ["opaque", "whiteout", "metacopy", "redirect", "origin"],
        [0o700, 0o400, 0o100, 0],
    ):
        for layer in ["base", "patch"]:
            shutil.rmtree(layer, ignore_errors=True)
        for file in ["base/maps/old", "base/maps/empty", "base/server", "base/old"]:
            put(file, 1000)
        for file, size in [("patch/maps/empty", 0), ("patch/server", 7), ("patch/.wh.old", 0)]:
            put(file, size)
        os.setxattr(path, f"{namespace}.overlay.{key}", b"y")
        os.chmod(path, mode)

        marked = (path, namespace, key, oct(mode))
        right = run(*arguments)
        assert right.returncode == (2 if key in ["metacopy", "redirect"] else 0), right
        for reader in [NO_ADMIN, NO_OVERRIDE, ORDINARY]:
            result = run(*arguments, without=reader)
            allowed = [(2, ""), (right.returncode, right.stdout)]
            assert (result.returncode, result.stdout) in allowed, (marked, reader)


skip_unless("user attributes", "trusted attributes", "capabilities to drop")
run_cases(
    every_attribute_for_every_reader,
    a_hidden_metacopy,
    a_hidden_opaque_folder,
    no_attributes_at_all,
    attributes_that_can_be_seen_still_count,
    a_metacopy_on_a_private_file,
    a_private_file_on_the_users_word,
    private_files_with_every_kind_of_name,
)
