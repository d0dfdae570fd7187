#!/usr/bin/env python3
"""Runs README.md's examples, in their order and in one folder.

An example is an `sh` block, and then a `text` block with what it prints. If that begins with a line
of three dots, it's just the end of what's printed.
"""
import os
import re

from helpers import ALL_CAPABILITIES, output_of, what_this_machine_lacks

with open(os.path.join(os.path.dirname(__file__), "../README.md")) as file:
    readme = file.read()

examples = re.findall(r"```sh\n([^`]*)```[^`]*```text\n([^`]*)```", readme)
assert examples and readme.count("```") == 4 * len(examples), "a block is in no example"

# Root also tries them as an ordinary user would. Anyone else is one already.
ordinary = () if "capabilities to drop" in what_this_machine_lacks() else ALL_CAPABILITIES
for umask, without in [("022", ()), ("077", ordinary), ("002", ordinary)]:
    start = f'umask {umask}; mkdir -p {umask}; cd {umask}; buried() {{ "$PROGRAM" "$@"; }}\n'
    for commands, shown in examples:
        printed = output_of("-ec", start + commands, program="sh", without=without)
        if shown.startswith("...\n"):
            assert printed.endswith(shown.removeprefix("...")), (commands, printed)
        else:
            assert printed == shown, (commands, printed)
