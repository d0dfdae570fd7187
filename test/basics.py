#!/usr/bin/env python3
"""Tries the built program's output and exit codes."""
from helpers import expect_refusal, output_of, put, run

put("base/old", 5)
put("base/kept", 3, fill=b"k")
put("patch/.wh.old")
assert "1      8        3       5  base" in output_of("--unprivileged", "base", "patch")

put("patch/kept", 3, fill=b"k", mode=0o755)
assert "mode 0644 -> 0755  /kept" in output_of("--unprivileged", "base", "patch")

with open("/dev/full", "w") as full:
    result = run("--unprivileged", "base", "patch", stdout=full)
assert result.returncode == 3 and "the output is incomplete" in result.stderr, result

expect_refusal(run("--unprivileged", "missing"), "no such file or folder")
assert "usage" in output_of("--help")
