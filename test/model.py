#!/usr/bin/env python3
"""Compares the program with a slow model, on random stacks on a real disk.

The model unpacks layers one by one into nested dictionaries. It also builds each proposed layer
from the program's JSON, and unpacks that.
"""
import functools
import itertools
import json
import math
import multiprocessing
import os
import random
import shutil
import stat
from collections import Counter
from dataclasses import dataclass, field
from fractions import Fraction

from helpers import expect_refusal, output_of, put, run, skip, what_this_machine_lacks

OPAQUE = ".wh..wh..opq"
NAMES = ["a", "a.b", "c"]  # so few that layers often collide
HOME = os.getcwd()
OVERLAY_MARKERS = {"devices", "user attributes"}  # what it takes to make those
LACKING = what_this_machine_lacks() & {"owners", "trusted attributes", *OVERLAY_MARKERS}

seen = Counter()  # how often each rare case has come up in the stack that's being tried
originals = {}  # for each inode of a combined layer, the one that it was copied from


@dataclass
class Tree:
    original: int  # the inode that it is or was copied from, or 0 for a folder
    mode: int
    owner: tuple
    size: int
    children: dict
    sources: set = field(compare=False)  # what it was unpacked from: several folders can merge
    layer: int = field(compare=False)  # where it came from in the layers that were unpacked
    inode: int = field(compare=False)


def attribute_name(rng, key):
    namespaces = ["user"] if "trusted attributes" in LACKING else ["user", "trusted"]
    return f"{rng.choice(namespaces)}.overlay.{key}"


def add_marker(rng, folder, name, kind):
    """Hides `name`, or with None all that lower layers have in the folder."""
    path = f"{folder}/{name}"
    if kind == "image":
        put(f"{folder}/.wh.{name}" if name else f"{folder}/{OPAQUE}")
    elif name is None:
        os.setxattr(folder, attribute_name(rng, "opaque"), rng.choice([b"y", b"y", b"x"]))
    elif os.path.lexists(path):
        return
    elif rng.random() < 0.5:
        os.mknod(path, stat.S_IFCHR, os.makedev(0, 0))
    else:  # Only an empty file is a marker.
        with open(path, "w") as file:
            file.write(rng.choice(["", "", "", "x"]))
        os.setxattr(path, attribute_name(rng, "whiteout"), b"")


def give_owner(rng, path):
    if "owners" not in LACKING:
        os.chown(path, rng.choice([0, 0, 7]), rng.choice([0, 0, 9]))


def fill_at_random(rng, folder, depth, files, kinds):
    os.mkdir(folder, rng.choice([0o755, 0o700]))
    give_owner(rng, folder)
    is_cleanup = rng.random() < 0.15  # as after `rm -r *`
    for name in [] if is_cleanup else NAMES:
        path, choice = f"{folder}/{name}", rng.random()
        if choice < 0.35 and depth < 3:
            fill_at_random(rng, path, depth + 1, files, kinds)
        elif choice < 0.6:
            with open(path, "w") as file:
                file.write(rng.choice("xy") * rng.choice([0, 10, 10, 11, 1000]))
            give_owner(rng, path)
            os.chmod(path, rng.choice([0o644, 0o755, 0o4755]))
            files.append(path)
        elif choice < 0.7 and files:
            os.link(rng.choice(files[-6:]), path)
        elif choice < 0.75:
            os.symlink("../" + rng.choice(NAMES), path)
        elif choice < 0.77:
            os.mkfifo(path)
    hidden = [None] * (rng.random() < 0.1) + [n for n in NAMES if is_cleanup or rng.random() < 0.2]
    for name in hidden:
        add_marker(rng, folder, name, rng.choice(kinds))


def clean_at_random(rng, folder, tree, kinds):
    """Makes a folder that takes most of the bytes out of `tree`, and leaves some empty things."""
    os.mkdir(folder)
    for name, child in sorted(tree.children.items()):
        choice = rng.random()
        if choice < 0.65:
            add_marker(rng, folder, name, rng.choice(kinds))
        elif stat.S_ISDIR(child.mode):
            clean_at_random(rng, f"{folder}/{name}", child, kinds)
        elif choice < 0.9:
            put(f"{folder}/{name}")
    if rng.random() < 0.3:
        with open(f"{folder}/lock", "w") as file:
            file.write(rng.choice(["", "", "x"]))


def attribute(path, key):
    names = [name for name in os.listxattr(path) if name.endswith(f".overlay.{key}")]
    return os.getxattr(path, names[0]) if names else None


def is_whiteout(path):
    info = os.lstat(path)
    if stat.S_ISREG(info.st_mode):
        return info.st_size == 0 and attribute(path, "whiteout") is not None
    return stat.S_ISCHR(info.st_mode) and info.st_rdev == 0


def unpack_over(lower, path, layer):
    """Returns the tree that's seen once `path` is laid over the tree `lower`."""
    info = os.lstat(path)
    owner = (info.st_uid, info.st_gid)
    if not stat.S_ISDIR(info.st_mode):
        size = info.st_size * stat.S_ISREG(info.st_mode)
        original = originals.get(info.st_ino, info.st_ino)
        return Tree(original, info.st_mode, owner, size, {}, {path}, layer, info.st_ino)
    names = os.listdir(path)
    is_opaque = OPAQUE in names or attribute(path, "opaque") == b"y"
    merges = lower and stat.S_ISDIR(lower.mode) and not is_opaque
    below, sources = (lower.children, lower.sources) if merges else ({}, set())
    children = {name: tree for name, tree in below.items() if ".wh." + name not in names}
    for name in names:
        if is_whiteout(f"{path}/{name}"):
            children.pop(name, None)
        elif not name.startswith(".wh."):
            children[name] = unpack_over(children.get(name), f"{path}/{name}", layer)
    return Tree(0, info.st_mode, owner, 0, children, sources | {path}, layer, info.st_ino)


def unpack(layers):
    tree = None
    for position, layer in enumerate(layers):
        tree = unpack_over(tree, layer, position)
    return tree


def files_in(tree, path=""):
    """Yields the path and the tree of each file that has any bytes."""
    if tree.size:
        yield path, tree
    for name, child in tree.children.items():
        yield from files_in(child, os.path.join(path, name))


def subtree(tree, path):
    for name in filter(None, path.split("/")):
        tree = tree and tree.children.get(name)
    return tree


def folder_in(layer, path):
    """Returns the folder that a layer has at `path`, or None."""
    tree = subtree(unpack([layer]), path)
    return tree if tree and stat.S_ISDIR(tree.mode) else None


def sources_in(tree):
    return tree.sources.union(*(sources_in(child) for child in tree.children.values()))


def sizes_in(layers):
    return {file.inode: file.size for _, file in files_in(unpack(layers))}


def players_files(layers):
    """Returns the size of each file that a player ends up with, by the set of its names.

    Each layer is downloaded by itself, so no hard link leads from one to another.
    """
    names = {}
    for path, file in files_in(unpack(layers)):
        names.setdefault((file.layer, file.inode, file.size), set()).add(path)
    return {frozenset(paths): size for (_, _, size), paths in names.items()}


def hidden_folders(tree, final, path=""):
    """Yields the outermost of a layer's folders that were hidden. `final` is what's there now."""
    if not stat.S_ISDIR(tree.mode):
        return
    if final is None or not tree.sources <= final.sources:
        yield path
    elif len(tree.children.keys() - final.children.keys()) >= 2 and not any(files_in(final)):
        seen["emptied folders"] += 1
        seen["emptied folders with something left"] += any(final.children) and any(files_in(tree))
        yield path
    else:
        for name, child in tree.children.items():
            yield from hidden_folders(child, final.children.get(name), os.path.join(path, name))


def largest_first(findings):
    return sorted(findings, key=lambda found: (-found["bytes"], found["layer"], found["path"]))


def check_buried(layers, large, report, under=""):
    visible, final = sizes_in(layers), unpack(layers)
    showing = [sources_in(unpack(layers[:count])) for count in range(1, len(layers) + 1)]
    files, folders = [], []
    assert len(report["layers"]) == len(layers)
    for number, (layer, row) in enumerate(zip(layers, report["layers"]), 1):
        tree = folder_in(layer, under)
        shipped = dict(files_in(tree, under)) if tree else {}
        sizes = {file.inode: file.size for file in shipped.values()}
        buried = {path: file for path, file in shipped.items() if file.inode not in visible}

        def finding(path, names):
            """Describes the buried files that have these names."""
            size = sum({buried[name].inode: buried[name].size for name in names}.values())
            sources = {f"{layer}/{name}" for name in names}
            hider = next(n for n in range(number, len(layers)) if not sources & showing[n]) + 1
            return {"path": path, "bytes": size, "layer": number, "hidden_by": hider}

        assert row == {
            "layer": number,
            "folder": layer,
            "bytes": sum(sizes.values()),
            "visible": sum(size for inode, size in sizes.items() if inode in visible),
            "buried": sum(size for inode, size in sizes.items() if inode not in visible),
        }
        for inode in {file.inode for file in buried.values()}:
            names = [path for path, file in buried.items() if file.inode == inode]
            hider = finding("", names)["hidden_by"]
            choices = [finding(name, [name]) for name in names]
            files.append([choice for choice in choices if choice["hidden_by"] == hider])
        for folder in hidden_folders(unpack([layer]), final):
            if under.startswith(os.path.join(folder, "")):
                folder = under
            names = [path for path in buried if path.startswith(os.path.join(folder, ""))]
            if names and finding(folder, names)["bytes"] >= large:
                folders.append(finding(folder, names))

    listed = report["buried_files"]
    assert len(listed) == len(files) and listed == largest_first(listed)
    assert all(any(choice in listed for choice in choices) for choices in files)
    assert report["hidden_folders"] == largest_first(folders)


def check_repeats(layers, report, under=""):
    latest, expected = {}, {}  # A file with several names may be listed by any of them.
    for number, layer in enumerate(layers, 1):
        tree = folder_in(layer, under)
        for path, file in files_in(tree, under) if tree else []:
            with open(f"{layer}/{path}") as opened:
                contents = opened.read()
            mode, (user, group) = f"{stat.S_IMODE(file.mode):04o}", file.owner
            version = {"layer": number, "mode": mode, "user": user, "group": group}
            if path in latest and latest[path][0] == contents:
                first = latest[path][1]
                repeat = {"path": path, "bytes": file.size, "first": first, "again": version}
                expected.setdefault((number, file.inode), []).append(repeat)
            latest[path] = (contents, version)
    listed = report["repeated_files"]
    assert len(listed) == len(expected)
    assert all(any(repeat in listed for repeat in choices) for choices in expected.values())
    assert listed == sorted(listed, key=lambda r: (-r["bytes"], r["again"]["layer"], r["path"]))


def count_findings(report):
    seen["hidden folders"] += len(report["hidden_folders"])
    for repeat in report["repeated_files"]:
        seen["repeats"] += 1
        for part in ["mode", "user", "group"]:
            seen[f"repeats with a new {part}"] += repeat["first"][part] != repeat["again"][part]


def build(layers, combination, target):
    """Makes a combined layer as README.md says to, and returns its markers."""
    copies = {}
    for entry in combination["entries"]:
        assert combination["first"] <= entry["layer"] <= combination["last"]
        source, path = f"{layers[entry['layer'] - 1]}/{entry['path']}", f"{target}/{entry['path']}"
        info = os.lstat(source)
        if stat.S_ISDIR(info.st_mode):
            os.mkdir(path, stat.S_IMODE(info.st_mode))
            os.chown(path, info.st_uid, info.st_gid)
        elif not stat.S_ISREG(info.st_mode):
            os.link(source, path, follow_symlinks=False)
        elif (first := copies.setdefault((entry["layer"], info.st_ino), path)) != path:
            os.link(first, path)
        else:
            shutil.copyfile(source, path)
            os.chown(path, info.st_uid, info.st_gid)
            os.chmod(path, stat.S_IMODE(info.st_mode))
            originals[os.stat(path).st_ino] = info.st_ino
    markers = [f"{target}/{folder}/{OPAQUE}" for folder in combination["opaque_folders"]]
    markers += ["{}/{}/.wh.{}".format(target, *os.path.split(p)) for p in combination["removals"]]
    for marker in markers:
        open(marker, "w").close()  # Unlike `put`, this fails if the marker's folder is missing.
    return markers


@dataclass
class Rates:
    percents: list

    def average_update(self, groups):
        """`groups` has the start, the end and the size of each layer that's shipped."""
        unchanged = [1 - Fraction(percent) / 100 for percent in self.percents]
        return sum((1 - math.prod(unchanged[start:end])) * size for start, end, size in groups)


@dataclass
class History:
    names: list
    words: list  # of each release
    behind: list

    def update(self, groups, old, new):
        had, wanted = self.words[old], self.words[new]
        return sum(size for start, end, size in groups if had[start:end] != wanted[start:end])

    def average_update(self, groups):
        """Goes through each release's players, and sees what they download."""
        downloads = [
            Fraction(percent) / 100 * self.update(groups, max(new - back, 0), new)
            for new in range(1, len(self.names))
            for back, percent in enumerate(self.behind, 1)
        ]
        return sum(downloads) / (len(self.names) - 1)


def check_plan(layers, updates, installs, proposal):
    @functools.cache
    def size_of(start, end):
        return sum(players_files(layers[start:end]).values())

    def groups(cuts):
        return [(start, end, size_of(start, end)) for start, end in zip(cuts, cuts[1:])]

    def rank(cuts):
        """The expected download counts first, then the full size, and then having more layers."""
        full = sum(size for _, _, size in groups(cuts))
        expected = installs * full + (1 - installs) * updates.average_update(groups(cuts))
        return expected, full, -len(cuts)

    def check_download(download, cuts):
        expected, size, _ = rank(cuts)
        assert download["bytes"] == size
        assert abs(download["expected_bytes"] - expected) <= Fraction(1, 2)
        if isinstance(updates, History):
            assert download["expected_bytes"] == math.floor(expected + Fraction(1, 2))
            seen["half bytes"] += expected.denominator == 2

    count = len(layers)
    chosen = list(range(count + 1))
    check_download(proposal["before"], chosen)
    for combination in proposal["combinations"]:
        first, last = combination["first"], combination["last"]
        check_download(combination["before"], range(first - 1, last + 1))
        check_download(combination["after"], [first - 1, last])
        assert combination["after"]["bytes"] < combination["before"]["bytes"]
        for cut in range(first, last):
            chosen.remove(cut)
    check_download(proposal["after"], chosen)

    inner = (cuts for n in range(count) for cuts in itertools.combinations(range(1, count), n))
    ranks = [rank([0, *cuts, count]) for cuts in inner]
    best = min(ranks)
    assert rank(chosen) == best
    kind = type(updates).__name__
    seen[f"{kind} ties for size to break"] += any(r[0] == best[0] and r[1] > best[1] for r in ranks)
    seen[f"{kind} ties for layers to break"] += any(r[:2] == best[:2] and r != best for r in ranks)

    if isinstance(updates, History):
        apart, combined = groups(range(count + 1)), groups(chosen)
        assert proposal["releases"] == [
            {
                "release": name,
                "before": updates.update(apart, old, old + 1),
                "after": updates.update(combined, old, old + 1),
            }
            for old, name in enumerate(updates.names[1:])
        ]
    else:
        assert "releases" not in proposal


def check_combined_layers(layers, proposal):
    os.mkdir("combined")
    restacked = list(layers)
    for combination in reversed(proposal["combinations"]):
        first, last = combination["first"], combination["last"]
        target = f"combined/{first}"
        markers = build(layers, combination, target)
        assert combination["after"]["bytes"] == sum(players_files([target]).values())
        seen["links kept"] += any(len(names) > 1 for names in players_files([target]))
        inodes = sizes_in(layers[first - 1 : last])
        seen["links across layers"] += len(players_files([target])) > len(inodes)
        for marker in markers:  # Each one is needed.
            os.remove(marker)
            assert unpack(layers[: first - 1] + [target]) != unpack(layers[:last])
            open(marker, "w").close()
        restacked[first - 1 : last] = [target]
        seen.update({"combinations": 1, "markers": len(markers)})
    assert unpack(restacked) == unpack(layers)
    assert players_files(restacked) == players_files(layers)  # No files are joined or parted.
    shutil.rmtree("combined")
    originals.clear()


def change_words(first, again):
    changes, owners = [], ["{user}:{group}".format(**version) for version in [first, again]]
    if first["mode"] != again["mode"]:
        changes.append(f"mode {first['mode']} -> {again['mode']}")
    if owners[0] != owners[1]:
        changes.append(f"owner {owners[0]} -> {owners[1]}")
    return ", ".join(changes) or "same mode and owner"


def saving_lines(saving):
    for title, key in [("Expected bytes per update", "expected_bytes"), ("Bytes in full", "bytes")]:
        yield f"{title} {saving['before'][key]:,} -> {saving['after'][key]:,}"


def text_lines(report, top):
    """Yields the lines of the text that says what the JSON does, without their padding."""

    def cut_short(rows):
        return rows[:top] + [f"and {len(rows) - top} more"] * (len(rows) > top)

    if "under" in report:
        yield f"Under /{report['under']}"
    yield "Layer Bytes Visible Buried Folder"
    for row in report["layers"]:
        yield "{layer} {bytes:,} {visible:,} {buried:,} {folder}".format(**row)
    totals = (sum(row[key] for row in report["layers"]) for key in ["bytes", "visible", "buried"])
    yield "All {:,} {:,} {:,}".format(*totals)

    if repeats := report["repeated_files"]:
        yield f"Whole files repeated ({sum(repeat['bytes'] for repeat in repeats):,} bytes)"
        yield "Bytes Layer Again in Change Path"
        form = "{bytes:,} {first[layer]} {again[layer]} {} /{path}"
        rows = [form.format(change_words(r["first"], r["again"]), **r) for r in repeats]
        yield from cut_short(rows)

    for title, findings in [
        ("Large folders added only to be hidden", report["hidden_folders"]),
        ("Buried files", report["buried_files"]),
    ]:
        if findings:
            yield from [title, "Bytes Layer Hidden by Path"]
            form = "{bytes:,} {layer} {hidden_by} /{path}"
            yield from cut_short([form.format(**finding) for finding in findings])

    proposal = report["proposal"]
    for combination in proposal["combinations"]:
        yield "Combine layers {first} to {last}".format(**combination)
        yield from saving_lines(combination)
        for path in combination["removals"]:
            yield f"Keep a marker that removes /{path}"
        for path in combination["opaque_folders"]:
            yield f"Keep a marker that makes /{path} opaque"
    if proposal["combinations"]:
        yield from ["With that done", *saving_lines(proposal)]
    else:
        size = proposal["before"]["expected_bytes"]
        yield f"No layers are worth combining. An update is expected to download {size:,} bytes."

    releases = enumerate(proposal.get("releases", []))
    larger = [(r["before"] - r["after"], age, r) for age, r in releases if r["after"] > r["before"]]
    if larger:
        yield from ["Releases that would have been larger", "Before After Release"]
        form = "{before:,} {after:,} {release}"
        yield from cut_short([form.format(**release) for _, _, release in sorted(larger)])
        seen["several larger releases"] += len(larger) > 1


def check_text(arguments, top, report):
    text = output_of(*arguments, f"--top={top}")
    lines = [" ".join(line.split()) for line in text.splitlines() if line]
    assert lines == list(text_lines(report, top))


def check_one_folder(rng, arguments, layers, large, whole):
    """Asks for a folder that may not be there. `whole` is the report on everything."""
    files = [path for layer in layers for path, _ in files_in(unpack([layer]))]
    names = rng.choice(files).split("/") if files else []
    if len(names) > 1 and rng.random() < 0.8:
        names = names[: rng.randint(1, len(names) - 1)]
    else:
        names = rng.choices(NAMES + [".."], k=rng.randint(0, 2))
    under, slashes = "/".join(names), rng.choice(["/", "//"])
    written = rng.choice(["", slashes]) + slashes.join(names) + rng.choice(["", slashes])
    arguments = arguments + ["--under", written]
    if not any(folder_in(layer, under) for layer in layers):
        expect_refusal(run(*arguments, "--json"), start=f"{written}: ")
        seen["missing folders"] += 1
        return

    report = json.loads(output_of(*arguments, "--json"))
    assert list(report) == ["under", *whole] and report["under"] == under
    assert report["proposal"] == whole["proposal"]
    assert under or report == {"under": "", **whole}
    check_buried(layers, large, report, under)
    check_repeats(layers, report, under)
    check_text(arguments, rng.choice([0, 2, 100]), report)

    left = subtree(unpack(layers), under)
    seen["files kept by a link outside"] += not left and any(r["visible"] for r in report["layers"])
    seen["files in a folder's place"] += under in files
    seen["repeats in one folder"] += under != "" and report["repeated_files"] != []
    around = [found["path"] for found in whole["hidden_folders"] if found["path"] != under]
    if any(found["path"] == under for found in report["hidden_folders"]):
        seen["hidden from around"] += any(under.startswith(os.path.join(p, "")) for p in around)


def check_opaque_tops(arguments, layers):
    """Each layer whose top folder is opaque by an attribute is refused, until it's by a file."""
    for layer in layers:
        if attribute(layer, "opaque") == b"y":
            expect_refusal(run(*arguments), start=f"{layer}: ")
            for name in os.listxattr(layer):
                if name.endswith(".overlay.opaque"):
                    os.removexattr(layer, name)
            put(f"{layer}/{OPAQUE}")
            seen["opaque top folders"] += 1


def make_layers(rng):
    layers, files = [], []
    kinds = rng.choice([["image"], ["overlay"], ["image", "overlay"]])
    if LACKING & OVERLAY_MARKERS:
        kinds = ["image"]
    for number in range(rng.randint(1, 6)):
        if layers and rng.random() < 0.15:
            clean_at_random(rng, f"stack/{number}", unpack(layers), kinds)
        else:
            fill_at_random(rng, f"stack/{number}", 0, files, kinds)
        layers.append(f"stack/{number}")
    if files and rng.random() < 0.2:  # A tool that removes duplicates has linked the layers.
        for number, layer in enumerate(layers):
            os.link(rng.choice(files[:2]), f"{layer}/linked{number}")
    if rng.random() < 0.2:  # One more layer is the same folder as another, or lies inside it.
        folder = rng.choice(sorted(folder for folder, _, _ in os.walk("stack"))[1:])
        os.symlink(os.path.abspath(folder), "stack/again")
        layers.insert(rng.randint(0, len(layers)), "stack/again/.")
        seen["layers that overlap"] += 1
    return layers


def make_history(rng, rates):
    """Writes a history in which layers often change together, and sometimes change back."""
    words = [["a"] * len(rates)]
    for _ in range(rng.randint(1, 14)):
        words.append(list(words[-1]))
        for layer, rate in enumerate(rates):
            if layer == 0 or rng.random() < 0.5:
                luck = rng.random() * 100
            if luck < float(rate):
                words[-1][layer] = rng.choice(["a", "A", "#b", "ab"])
    names = [f"{rng.randint(1, 3)}.{rng.randint(8, 11)}" for _ in words]
    with open("stack/history", "w") as file:
        for name, row in zip(names, words):
            file.write(rng.choice(["", "", "", " ", "\n", " \t\r\n", "#\n", "\t# a comment\n"]))
            file.write(rng.choice([" ", "\t", " \t "]).join([name, *row]))
            file.write(rng.choice(["\n", "\r\n", " \n"]))
    behind = rng.choice(["100", "100", "70,20,10", "0,100", "33.33,0,66.67", "0.01," * 9 + "99.91"])
    options = ["--history", "stack/history"]
    if behind != "100" or rng.random() < 0.5:
        options += ["--behind", behind]
    return History(names, words, behind.split(",")), options


def try_stack(seed):
    rng = random.Random(seed)
    os.mkdir("stack")
    layers = make_layers(rng)
    rates = [rng.choice(["0", "0.01", "12.5", "50", "50", "90", "100"]) for _ in layers]
    if rng.random() < 0.15:  # These rates make ties.
        rates = [rng.choice(["0", "0", "100"]) for _ in layers]
    if rng.random() < 0.7:  # A large, stable base stays apart, and so needs markers above it.
        put(f"{layers[0]}/engine", 100_000, fill=b"x")
        rates[0] = "0.01"
    large = rng.choice([0, 0, 11, 1000])
    arguments = [*layers, f"--large={large}"]
    if seed % 2 == 1 or "trusted attributes" in LACKING:  # It makes no difference to these layers.
        arguments.append("--unprivileged")
    installs = rng.choice([None, None, None, "0", "0.01", "12.5", "100"])
    if installs:
        arguments += ["--installs", installs]
    by_rates = ["--rebuilt", ",".join(rates)]
    check_opaque_tops(arguments + by_rates, layers)
    findings = json.loads(output_of(*arguments, *by_rates, "--json"))
    del findings["proposal"]
    check_buried(layers, large, findings)
    check_repeats(layers, findings)
    count_findings(findings)
    for updates, options in [(Rates(rates), by_rates), make_history(rng, rates)]:
        report = json.loads(output_of(*arguments, *options, "--json"))
        assert report == {**findings, "proposal": report["proposal"]}
        check_plan(layers, updates, Fraction(installs or 0) / 100, report["proposal"])
        check_combined_layers(layers, report["proposal"])
        check_text(arguments + options, rng.choice([0, 2, 100]), report)
    for _ in range(3):
        check_one_folder(rng, arguments + options, layers, large, report)
    shutil.rmtree("stack")


def try_seed(seed):
    """Tries one stack in a folder of its own, and returns the cases that it had."""
    seen.clear()
    os.mkdir(f"{HOME}/{seed}")
    os.chdir(f"{HOME}/{seed}")
    try:
        try_stack(seed)
    except AssertionError as error:
        raise AssertionError(f"the model disagrees for seed {seed}") from error
    return Counter(seen)


os.umask(0o022)
with multiprocessing.get_context("fork").Pool(4) as pool:
    seen_in_all = sum(pool.imap(try_seed, range(1000)), Counter())

wanted = ["hidden folders", "emptied folders", "combinations", "markers"]
wanted += ["repeats", "repeats with a new mode", "layers that overlap"]
for kind in ["Rates", "History"]:
    wanted += [f"{kind} ties for size to break", f"{kind} ties for layers to break"]
wanted += ["emptied folders with something left", "links kept", "links across layers"]
wanted += ["half bytes", "several larger releases"]
wanted += ["missing folders", "files kept by a link outside", "files in a folder's place"]
wanted += ["repeats in one folder", "hidden from around"]
if not LACKING & OVERLAY_MARKERS:
    wanted += ["opaque top folders"]
if "owners" not in LACKING:
    wanted += ["repeats with a new user", "repeats with a new group"]
assert all(seen_in_all[case] > 50 for case in wanted), f"too few cases were tried: {seen_in_all}"

if LACKING:
    skip(f"passed, but without {' or '.join(sorted(LACKING))}, which can't be made here")
