#!/usr/bin/env python3
"""Changes layers on a real disk, at moments all through a survey."""
import os
import shutil
import signal
import subprocess
import time

from helpers import PROGRAM, expect_refusal, put, run

OPTIONS = ["--unprivileged", "--json", "--rebuilt", "100,100"]


def survey(layers, delay=0, change=lambda: None):
    with open("report", "w+") as report:
        command = [PROGRAM, *OPTIONS, *layers]
        process = subprocess.Popen(command, stdout=report, stderr=subprocess.DEVNULL)
        time.sleep(delay)
        process.send_signal(signal.SIGSTOP)  # So a change of several steps comes all at once.
        try:
            change()
        finally:
            process.send_signal(signal.SIGCONT)
        code = process.wait()
        report.seek(0)
        return code, report.read()


def try_change(change, undo, layers=["base", "patch"]):
    start = time.monotonic()
    before = survey(layers)
    seconds = time.monotonic() - start
    change()
    after = survey(layers)
    undo()
    assert before[0] == 0 and after != before
    for share in [0.05, 0.2, 0.4, 0.6, 0.8]:
        during = survey(layers, seconds * share, change)
        assert during in [(2, ""), before, after], (share, during[1][:500])
        undo()


def try_move(source, target):
    try_change(lambda: os.rename(source, target), lambda: os.rename(target, source))


def replace_with_a_repeat():
    put("spare", 4, fill=b"A", mode=0o700)
    os.rename("spare", "base/f")


def overwrite_with_a_repeat():
    """Leaves the file's inode, size and time of modification as they were, as `cp -p` may."""
    old = os.stat("base/f")
    put("spare", 4, fill=b"A", mode=0o700)
    os.utime("spare", ns=(old.st_atime_ns, old.st_mtime_ns))
    shutil.copy2("spare", "base/f")


put("base/demo", 5000)
put("base/f", 4, fill=b"B")
put("patch/.wh.demo")
put("patch/f", 4, fill=b"A")
put("patch/maps/dust", 700)
put("patch/sounds/step")
for number in range(20_000):  # These only make the survey last.
    put(f"patch/assets/{number}")

for target in ["patch/maps2", "patch/assets/maps", "patch/sounds/maps", "base/maps", "elsewhere"]:
    try_move("patch/maps", target)

for change in [replace_with_a_repeat, overwrite_with_a_repeat]:
    try_change(change, lambda: put("base/f", 4, fill=b"B"))

put("last/readme", 3)
try_change(lambda: shutil.rmtree("last"), lambda: put("last/readme", 3), ["patch", "last"])

# A folder that's been deleted can still be opened as ".".
os.chdir("last")
shutil.rmtree("../last")
expect_refusal(run(*OPTIONS, "../base", "."))
