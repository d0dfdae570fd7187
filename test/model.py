#!/usr/bin/env python3
"""Compares the program with a slow model, on random stacks on a real disk.

The model unpacks layers one by one into nested dictionaries. It also builds each proposed layer
from the program's JSON, and unpacks that.
"""
import itertools
import json
import os
import random
import shutil
import stat
import subprocess
from collections import Counter
from fractions import Fraction

OPAQUE = ".wh..wh..opq"
NAMES = ["a", "a.b", "c"]  # so few that layers often collide


def fill_at_random(rng, folder, depth, files):
    os.mkdir(folder, rng.choice([0o755, 0o700]))
    markers = [OPAQUE] * (rng.random() < 0.1) + [".wh." + n for n in NAMES if rng.random() < 0.2]
    for marker in markers:
        open(f"{folder}/{marker}", "w").close()
    for name in NAMES:
        path, choice = f"{folder}/{name}", rng.random()
        if choice < 0.35 and depth < 3:
            fill_at_random(rng, path, depth + 1, files)
        elif choice < 0.6:
            with open(path, "w") as file:
                file.write(rng.choice("xy") * rng.choice([0, 10, 10, 11, 1000]))
            os.chmod(path, rng.choice([0o644, 0o755]))
            files.append(path)
        elif choice < 0.7 and files:
            os.link(rng.choice(files[-6:]), path)
        elif choice < 0.75:
            os.symlink("../" + rng.choice(NAMES), path)


def unpack_over(lower, path):
    """Returns the tree at `path`: its inode, mode and size, and its children if it's a folder."""
    info = os.lstat(path)
    if not stat.S_ISDIR(info.st_mode):
        return (info.st_ino, info.st_mode, info.st_size * stat.S_ISREG(info.st_mode), {})
    names = os.listdir(path)
    below = lower[3] if lower and OPAQUE not in names else {}
    children = {name: tree for name, tree in below.items() if ".wh." + name not in names}
    for name in names:
        if not name.startswith(".wh."):
            children[name] = unpack_over(children.get(name), f"{path}/{name}")
    return (None, info.st_mode, 0, children)


def unpack(layers):
    tree = None
    for layer in layers:
        tree = unpack_over(tree, layer)
    return tree


def files_in(tree, path=""):
    """Yields the path, inode and size of each file that has any bytes."""
    if tree[2]:
        yield path, tree[0], tree[2]
    for name, child in tree[3].items():
        yield from files_in(child, os.path.join(path, name))


def sizes_in(layers):
    return {inode: size for _, inode, size in files_in(unpack(layers))}


def expected_download(layers, rates):
    unchanged = Fraction(1)
    for rate in rates:
        unchanged *= 1 - Fraction(rate) / 100
    return (1 - unchanged) * sum(sizes_in(layers).values())


def check_buried(layers, report):
    visible = sizes_in(layers)
    for number, (layer, row) in enumerate(zip(layers, report["layers"]), 1):
        sizes = sizes_in([layer])
        buried = {inode: size for inode, size in sizes.items() if inode not in visible}
        assert (row["bytes"], row["buried"]) == (sum(sizes.values()), sum(buried.values()))
        assert row["visible"] + row["buried"] == row["bytes"]
        listed = [file for file in report["buried_files"] if file["layer"] == number]
        found = [(os.lstat(f"{layer}/{file['path']}").st_ino, file["bytes"]) for file in listed]
        assert sorted(found) == sorted(buried.items())
        for folder in report["hidden_folders"]:
            if folder["layer"] == number:
                inside = sizes_in([f"{layer}/{folder['path']}"])
                assert folder["bytes"] == sum(inside[inode] for inode in inside if inode in buried)
                seen["hidden folders"] += 1


def check_repeats(layers, report):
    latest, expected = {}, set()
    for number, layer in enumerate(layers, 1):
        for path, inode, _ in files_in(unpack([layer])):
            with open(f"{layer}/{path}") as file:
                contents = file.read()
            if latest.get(path) == contents:
                expected.add((number, inode))
            latest[path] = contents
    found = [(repeat["again"]["layer"], repeat["path"]) for repeat in report["repeated_files"]]
    inodes = [(number, os.lstat(f"{layers[number - 1]}/{path}").st_ino) for number, path in found]
    assert sorted(inodes) == sorted(expected)
    seen["repeats"] += len(found)


def build(layers, combination, target):
    """Makes a combined layer out of hard links, and returns its markers."""
    for entry in combination["entries"]:
        assert combination["first"] <= entry["layer"] <= combination["last"]
        source, path = f"{layers[entry['layer'] - 1]}/{entry['path']}", f"{target}/{entry['path']}"
        mode = os.lstat(source).st_mode
        if stat.S_ISDIR(mode):
            os.mkdir(path, stat.S_IMODE(mode))
        else:
            os.link(source, path, follow_symlinks=False)
    markers = [f"{target}/{folder}/{OPAQUE}" for folder in combination["opaque_folders"]]
    markers += ["{}/{}/.wh.{}".format(target, *os.path.split(p)) for p in combination["removals"]]
    for marker in markers:
        open(marker, "w").close()
    return markers


def check_proposal(layers, rates, proposal):
    def download(ends):
        return sum(expected_download(layers[a:b], rates[a:b]) for a, b in zip([0] + ends, ends))

    restacked, ends = list(layers), list(range(1, len(layers) + 1))
    assert abs(proposal["before"]["expected_bytes"] - download(ends)) <= Fraction(1, 2)
    for combination in reversed(proposal["combinations"]):
        first, last = combination["first"], combination["last"]
        target = f"stack/combined{first}"
        markers = build(layers, combination, target)
        assert combination["after"]["bytes"] == sum(sizes_in([target]).values())
        for marker in markers:  # Each one is needed.
            os.remove(marker)
            assert unpack(layers[: first - 1] + [target]) != unpack(layers[:last])
            open(marker, "w").close()
        restacked[first - 1 : last] = [target]
        del ends[first - 1 : last - 1]
        seen.update({"combinations": 1, "markers": len(markers)})

    assert unpack(restacked) == unpack(layers)
    cuts = range(1, len(layers))
    choices = (list(c) for n in range(len(layers)) for c in itertools.combinations(cuts, n))
    assert download(ends) == min(download(choice + [len(layers)]) for choice in choices)
    assert abs(proposal["after"]["expected_bytes"] - download(ends)) <= Fraction(1, 2)


def try_stack(seed):
    rng, files = random.Random(seed), []
    os.mkdir("stack")
    layers = [f"stack/{number}" for number in range(rng.randint(1, 6))]
    for layer in layers:
        fill_at_random(rng, layer, 0, files)
    rates = [rng.choice(["0", "0.01", "12.5", "50", "50", "90", "100"]) for _ in layers]
    if rng.random() < 0.7:  # A large, stable base stays apart, and so needs markers above it.
        with open(f"{layers[0]}/engine", "w") as file:
            file.write("x" * 100_000)
        rates[0] = "0.01"
    command = [os.environ["PROGRAM"], *layers, "--rebuilt", ",".join(rates), "--large=0", "--json"]
    report = json.loads(subprocess.check_output(command))
    check_buried(layers, report)
    check_repeats(layers, report)
    check_proposal(layers, rates, report["proposal"])
    shutil.rmtree("stack")


os.umask(0o022)
seen = Counter()
for seed in range(600):
    try:
        try_stack(seed)
    except AssertionError as error:
        raise AssertionError(f"the model disagrees for seed {seed}") from error

assert len(seen) == 4 and min(seen.values()) > 50, f"too few cases were tried: {seen}"
