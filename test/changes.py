#!/usr/bin/env python3
"""Changes layers on a real disk, at moments all through a survey."""
import os
import shutil
import signal
import subprocess
import time

COMMAND = [os.environ["PROGRAM"], "--unprivileged", "--json", "--rebuilt", "100,100"]


def put(path, contents=b"", mode=0o644):
    os.makedirs(os.path.dirname(path), exist_ok=True)
    with open(path, "wb") as file:
        file.write(contents)
    os.chmod(path, mode)


def survey(layers, delay=0, change=lambda: None):
    with open("report", "w+") as report:
        process = subprocess.Popen(COMMAND + layers, stdout=report, stderr=subprocess.DEVNULL)
        time.sleep(delay)
        process.send_signal(signal.SIGSTOP)  # So a change of several steps comes all at once.
        try:
            change()
        finally:
            process.send_signal(signal.SIGCONT)
        code = process.wait()
        report.seek(0)
        return code, report.read()


def try_change(change, undo, layers=["base", "patch"]):
    start = time.monotonic()
    before = survey(layers)
    seconds = time.monotonic() - start
    change()
    after = survey(layers)
    undo()
    assert before[0] == 0 and after != before
    for share in [0.05, 0.2, 0.4, 0.6, 0.8]:
        during = survey(layers, seconds * share, change)
        assert during in [(2, ""), before, after], (share, during[1][:500])
        undo()


def try_move(source, target):
    try_change(lambda: os.rename(source, target), lambda: os.rename(target, source))


def replace_with_a_repeat():
    put("./spare", b"AAAA", 0o700)
    os.rename("spare", "base/f")


def overwrite_with_a_repeat():
    """Leaves the file's inode, size and time of modification as they were, as `cp -p` may."""
    old = os.stat("base/f")
    put("./spare", b"AAAA", 0o700)
    os.utime("spare", ns=(old.st_atime_ns, old.st_mtime_ns))
    shutil.copy2("spare", "base/f")


put("base/demo", b"d" * 5000)
put("base/f", b"BBBB")
put("patch/.wh.demo")
put("patch/f", b"AAAA")
put("patch/maps/dust", b"m" * 700)
put("patch/sounds/step")
for number in range(20_000):  # These only make the survey last.
    put(f"patch/assets/{number}")

for target in ["patch/maps2", "patch/assets/maps", "patch/sounds/maps", "base/maps", "elsewhere"]:
    try_move("patch/maps", target)

for change in [replace_with_a_repeat, overwrite_with_a_repeat]:
    try_change(change, lambda: put("base/f", b"BBBB"))

put("last/readme", b"123")
try_change(lambda: shutil.rmtree("last"), lambda: put("last/readme", b"123"), ["patch", "last"])

# A folder that's been deleted can still be opened as ".".
os.chdir("last")
shutil.rmtree("../last")
result = subprocess.run(COMMAND + ["../base", "."], capture_output=True, text=True)
assert (result.returncode, result.stdout) == (2, ""), result
