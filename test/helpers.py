"""What the scripts in this folder share. It has no #! line, so it isn't run as one of them."""
import ctypes
import os
import stat
import subprocess
import sys

PROGRAM = os.environ["PROGRAM"]
PR_CAPBSET_DROP = 24

with open("/proc/sys/kernel/cap_last_cap") as last:
    ALL_CAPABILITIES = tuple(range(int(last.read()) + 1))


def put(path, size=0, fill=b"", mode=0o644):
    """Makes a file of `size` bytes, and the folders that it's in. With no `fill`, it's all hole."""
    folder = os.path.dirname(path)
    if folder and not os.path.isdir(folder):
        os.makedirs(folder)
    file = os.open(path, os.O_CREAT | os.O_WRONLY | os.O_TRUNC)
    if fill:
        os.write(file, fill * size)
    else:
        os.ftruncate(file, size)
    os.fchmod(file, mode)
    os.close(file)


def run(*arguments, program=PROGRAM, without=(), input=None, stdout=subprocess.PIPE):
    """Runs the program to its end, `without` some of root's capabilities."""

    def drop_capabilities():
        for capability in without:
            assert ctypes.CDLL(None).prctl(PR_CAPBSET_DROP, capability, 0, 0, 0) == 0

    return subprocess.run(
        [program, *arguments],
        input=input,
        stdout=stdout,
        stderr=subprocess.PIPE,
        encoding="utf-8",
        preexec_fn=drop_capabilities if without else None,
    )


def output_of(*arguments, **options):
    """Returns what's printed by a run that has to succeed, with no warning."""
    result = run(*arguments, **options)
    assert (result.returncode, result.stderr) == (0, ""), result
    return result.stdout


def expect_refusal(result, *words, start=""):
    """The message has to begin with `start`, and have all the `words`."""
    assert (result.returncode, result.stdout) == (2, ""), result
    assert result.stderr.startswith(f"buried: {start}"), result
    assert all(word in result.stderr for word in words), result


def run_cases(*cases):
    """Calls each function in an empty folder of its own."""
    home = os.getcwd()
    for case in cases:
        os.mkdir(f"{home}/{case.__name__}")
        os.chdir(f"{home}/{case.__name__}")
        case()


def what_this_machine_lacks():
    """Returns the set of features that this user can't use here."""
    os.mkdir("probe")
    lacking = set()
    for feature, use in [
        ("owners", lambda: os.chown("probe", 7, 9)),
        ("devices", lambda: os.mknod("probe/device", stat.S_IFCHR, os.makedev(0, 0))),
        ("user attributes", lambda: os.setxattr("probe", "user.probe", b"")),
        ("trusted attributes", lambda: os.setxattr("probe", "trusted.probe", b"")),
        ("capabilities to drop", lambda: run("--help", without=ALL_CAPABILITIES)),
    ]:
        try:
            use()
        except (OSError, subprocess.SubprocessError):
            lacking.add(feature)
    return lacking


def skip(reason):
    """Ends the script, and has `stet test` say why it didn't try everything."""
    with open(os.environ["SKIP_FILE"], "w") as file:
        file.write(reason)
    sys.exit(0)


def skip_unless(*features):
    if missing := what_this_machine_lacks().intersection(features):
        skip(f"this machine lacks {' and '.join(sorted(missing))}")
