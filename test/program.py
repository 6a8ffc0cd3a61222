"""Runs the built program on script.py, and reads and edits its list."""

import os
import re
import subprocess
from pathlib import Path
from typing import NamedTuple


class Entry(NamedTuple):
    scope: str
    is_whole: bool
    variable: str
    line: int
    column: int
    name: str

    def __str__(self):
        return f"{'all ' * self.is_whole}{self.variable}@{self.line}:{self.column} = {self.name}"


def entries_in(listed):
    for line in listed.splitlines():
        if heading := re.fullmatch(r"## .* in (.*)", line):
            scope = heading[1]
        elif entry := re.match(r"(all )?(\w+)@(\d+):(\d+) = (\w+)", line):
            yield Entry(scope, bool(entry[1]), entry[2], int(entry[3]), int(entry[4]), entry[5])


def run(*arguments):
    return subprocess.run([os.environ["PROGRAM"], *arguments], capture_output=True, encoding="utf-8")


def suggest(script, *options):
    """Returns the list."""
    Path("script.py").write_text(script, "utf-8")
    result = run("suggest", "script.py", *options)
    assert result.returncode == 0, result.stderr
    return result.stdout


def apply(listed):
    Path("names").write_text(listed, "utf-8")
    return run("apply", "script.py", "names")


def apply_entries(listed, entries):
    return apply("\n".join([re.search("(?m)^script = .*", listed)[0], *map(str, entries)]))


def apply_without_refused(listed, entries):
    """Drops each entry whose name is refused. Returns the new script, and each of those with what was left by then."""
    refused = []
    while (result := apply_entries(listed, entries)).returncode != 0:
        refusal = re.fullmatch(r'splitvars: names:(\d+): "(\w+)" .*\n', result.stderr)
        assert refusal and result.returncode == 1 and not result.stdout, result.stderr
        entry = entries.pop(int(refusal[1]) - 2)
        assert entry.name == refusal[2], result.stderr
        refused.append((entry, entries[:]))
    return result.stdout, refused
