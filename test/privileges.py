#!/usr/bin/env python3
"""Surveys overlayfs's attributes with and without the privileges that it takes to see them.

It stays root, and takes capabilities away. With none, Linux treats it as it does any owner.
"""
import ctypes
import itertools
import json
import os
import re
import shutil
import subprocess
import sys
import textwrap

PR_CAPBSET_DROP = 24
DAC_OVERRIDE, DAC_READ_SEARCH, SYS_ADMIN = 1, 2, 21

# Each reader is the capabilities that it lacks.
ROOT = ()
NO_ADMIN = (SYS_ADMIN,)
NO_OVERRIDE = (DAC_OVERRIDE, DAC_READ_SEARCH)
with open("/proc/sys/kernel/cap_last_cap") as last:
    ORDINARY = tuple(range(int(last.read()) + 1))


def run_command(reader, command):
    def drop_capabilities():
        for capability in reader:
            assert ctypes.CDLL(None).prctl(PR_CAPBSET_DROP, capability, 0, 0, 0) == 0

    return subprocess.run(command, capture_output=True, text=True, preexec_fn=drop_capabilities)


def run(reader, *arguments):
    return run_command(reader, [os.environ["PROGRAM"], *arguments])


def put(path, size):
    os.makedirs(os.path.dirname(path), exist_ok=True)
    with open(path, "wb") as file:
        file.truncate(size)


def start_again():
    for layer in ["base", "patch"]:
        shutil.rmtree(layer, ignore_errors=True)
        os.mkdir(layer)


def expect_refusal(result, *words):
    assert (result.returncode, result.stdout) == (2, ""), result
    assert all(word in result.stderr for word in words), result


def a_hidden_metacopy():
    put("base/server", 1000)
    put("patch/server", 1000)
    os.setxattr("patch/server", "trusted.overlay.metacopy", b"")
    arguments = ["base", "patch", "--rebuilt", "50,50"]
    expect_refusal(run(ROOT, *arguments), "patch/server: it takes its contents from a lower layer")
    for reader in [NO_ADMIN, ORDINARY]:
        expect_refusal(run(reader, *arguments), "root's full privileges", "--unprivileged")


def a_hidden_opaque_folder():
    put("base/maps/old", 1000)
    os.mkdir("patch/maps")
    os.setxattr("patch/maps", "trusted.overlay.opaque", b"y")
    assert "1,000      1          2  /maps/old" in run(ROOT, "base", "patch").stdout
    for reader in [NO_ADMIN, ORDINARY]:
        expect_refusal(run(reader, "base", "patch"), "root's full privileges", "--unprivileged")


def no_attributes_at_all():
    put("base/server", 1000)
    put("patch/server", 7)
    right = run(ROOT, "base", "patch")
    assert right.returncode == 0, right
    for reader in [NO_ADMIN, ORDINARY]:
        expect_refusal(run(reader, "base", "patch"), "root's full privileges", "--unprivileged")
        assert "--unprivileged" in run(reader, "--help").stdout
    for reader in [ROOT, NO_ADMIN, ORDINARY]:
        result = run(reader, "base", "patch", "--unprivileged")
        assert (result.returncode, result.stdout, result.stderr) == (0, right.stdout, ""), result


def attributes_that_can_be_seen_still_count():
    put("base/maps/old", 1000)
    os.mkdir("patch/maps")
    for reader, name in [(ORDINARY, "user.overlay.opaque"), (ROOT, "trusted.overlay.opaque")]:
        os.setxattr("patch/maps", name, b"y")
        result = run(reader, "base", "patch", "--unprivileged")
        assert result.returncode == 0 and "1,000      1          2  /maps/old" in result.stdout
        os.removexattr("patch/maps", name)
    put("patch/server", 1000)
    os.setxattr("patch/server", "user.overlay.metacopy", b"")
    expect_refusal(run(ORDINARY, "base", "patch", "--unprivileged"), "patch/server: it takes its")


def a_metacopy_on_a_private_file():
    put("base/server", 1000)
    put("patch/server", 1000)
    os.setxattr("patch/server", "user.overlay.metacopy", b"")
    os.chmod("patch/server", 0)
    expect_refusal(run(NO_OVERRIDE, "base", "patch"), "patch/server", "--unprivileged")


def a_private_file_on_the_users_word():
    put("base/key", 100)
    put("patch/key", 100)
    os.chmod("patch/key", 0)
    result = run(ORDINARY, "base", "patch", "--unprivileged")
    assert result.returncode == 1 and "100      1          2  /key" in result.stdout, result
    assert result.stderr == "buried: not checked for a repeat: patch/key: access is denied\n"


def private_files_with_every_kind_of_name():
    """Each is named in not_compared just as its layer and its path are elsewhere in the JSON."""
    names = [b"a%cz" % byte for byte in range(1, 256) if byte != ord("/")]
    names += [name.encode() for name in ["\u200e", "\x85", "\U0010fee9", "\\x{e9}", "a: b (c)"]]
    names.append(b"/".join([b"long" * 50] * 15))
    upper = b"patch/\xe9\n"
    for name in names:
        for layer in [b"base", upper]:
            put(layer + b"/" + name, 3)
        os.chmod(upper + b"/" + name, 0)
    result = run(ORDINARY, "base", upper, "--unprivileged", "--json")
    assert result.returncode == 1 and result.stderr.count("\n") == len(names), result.stderr
    report = json.loads(result.stdout)
    folder, paths = report["layers"][1]["folder"], [file["path"] for file in report["buried_files"]]
    assert len(paths) == len(names)
    expected = [f"{folder}/{path}: access is denied" for path in paths]
    assert sorted(report["not_compared"]) == sorted(expected)


def the_examples_in_the_readme():
    with open(os.path.join(os.path.dirname(__file__), "../README.md")) as readme:
        blocks = re.findall(r"\n\n((?:    .*\n+)+)", readme.read())
    blocks = [textwrap.dedent(block).rstrip() + "\n" for block in blocks]
    commands, output, more, ending, under, one_folder = blocks
    for reader, umask in [(ROOT, "022"), (ORDINARY, "077"), (ORDINARY, "002")]:
        start = f'umask {umask}; mkdir -p {umask}; cd {umask}; buried() {{ "$PROGRAM" "$@"; }}\n'
        result = run_command(reader, ["sh", "-ec", start + commands])
        assert (result.returncode, result.stdout) == (0, output), result
        result = run_command(reader, ["sh", "-ec", start + more])
        assert result.returncode == 0 and result.stdout.endswith(ending), result
        result = run_command(reader, ["sh", "-ec", start + under])
        assert (result.returncode, result.stdout) == (0, one_folder), result


def every_attribute_for_every_reader():
    """Whoever is given a report is given root's, whatever is marked and however private it is."""
    arguments = ["base", "patch", "--rebuilt", "50,50", "--json"]
    for path, namespace, key, mode in itertools.product(
        ["patch/maps", "patch/maps/empty", "patch/server", "patch/.wh.old"],
        ["user", "trusted"],
        ["opaque", "whiteout", "metacopy", "redirect", "origin"],
        [0o700, 0o400, 0o100, 0],
    ):
        start_again()
        for file in ["base/maps/old", "base/maps/empty", "base/server", "base/old"]:
            put(file, 1000)
        for file, size in [("patch/maps/empty", 0), ("patch/server", 7), ("patch/.wh.old", 0)]:
            put(file, size)
        os.setxattr(path, f"{namespace}.overlay.{key}", b"y")
        os.chmod(path, mode)

        marked = (path, namespace, key, oct(mode))
        right = run(ROOT, *arguments)
        assert right.returncode == (2 if key in ["metacopy", "redirect"] else 0), right
        for reader in [NO_ADMIN, NO_OVERRIDE, ORDINARY]:
            result = run(reader, *arguments)
            allowed = [(2, ""), (right.returncode, right.stdout)]
            assert (result.returncode, result.stdout) in allowed, (marked, reader)


try:
    os.mkdir("probe")
    os.setxattr("probe", "trusted.probe", b"")
    os.setxattr("probe", "user.probe", b"")
    run(ORDINARY, "--help")
except (OSError, subprocess.SubprocessError) as error:
    with open(os.environ["SKIP_FILE"], "w") as file:
        file.write(f"this needs root's full privileges, and a disk with attributes: {error}")
    sys.exit(0)

for case in [
    every_attribute_for_every_reader,
    a_hidden_metacopy,
    a_hidden_opaque_folder,
    no_attributes_at_all,
    attributes_that_can_be_seen_still_count,
    a_metacopy_on_a_private_file,
    a_private_file_on_the_users_word,
    private_files_with_every_kind_of_name,
    the_examples_in_the_readme,
]:
    start_again()
    case()
