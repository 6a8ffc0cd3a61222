"""Recognizes the calls that open a file for writing."""

import ast
import re

WRITING_MODE = re.compile(r"[rbt]*[wax+][bt+]*|[bt]?\+[bt]?[rwax][bt]?|[wax][:|]\w*")

# Like Python's own, these take a name and then a mode.
LIKE_OPEN = {f"{module}.open" for module in ["builtins", "bz2", "codecs", "gzip", "io", "lzma", "tarfile", "wave"]}


def has_opening(source, nodes):
    return any(opens_for_writing(source, node) for node in nodes)


def opens_for_writing(source, node):
    if not source.is_call_of(node, {"open"}):
        return False
    is_plain = isinstance(node.func, ast.Name)
    if not is_plain and any(map(spells_writing, node.args[:2])):  # It may be `path.open("w")`.
        return True

    modes = [keyword.value for keyword in node.keywords if keyword.arg == "mode"]
    if not modes and (is_plain or source.meanings(node.func) & LIKE_OPEN):
        unpacked = [each for each in node.args if isinstance(each, ast.Starred)]
        unpacked += [keyword for keyword in node.keywords if keyword.arg is None]
        modes = node.args[1:2] or unpacked
    return any(spells_writing(mode) or not isinstance(mode, ast.Constant) for mode in modes)


def spells_writing(mode):
    if isinstance(mode, ast.IfExp):
        return spells_writing(mode.body) or spells_writing(mode.orelse)
    return isinstance(mode, ast.Constant) and isinstance(mode.value, str) and WRITING_MODE.fullmatch(mode.value)
