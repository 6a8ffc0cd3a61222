"""Finds the names inside f-strings, where Python 3.11's ast often gives the wrong position."""

import ast
import re

# A word that isn't an escape, a conversion such as `!r`, or a string's prefix.
WORD = re.compile(r"""(?<![\w\\!])\w+(?![\w'"])""")
MARKER = re.compile(r"_at_(\d+)_")


def locate_names(node, written, normalize):
    """Maps each Name in an f-string to its start and end in `written`, and whether `{x=}` prints it.

    It swaps each word that could be one of the names for a marker that says where it was, and parses
    the result. The markers that come back as names are the real ones.
    """
    names = name_nodes(node)
    wanted = {name.id for name in names}
    spans = {}

    def mark(word):
        if normalize(word[0]) not in wanted:
            return word[0]
        marker = f"_at_{word.start()}_"
        spans[marker] = word.span()
        return marker

    try:
        marked = ast.parse(f"({WORD.sub(mark, written)})", mode="eval")
    except SyntaxError:  # A marker has landed where no other word will do, as in `\N{...}`.
        return {}

    texts = [part.value for part in ast.walk(marked) if isinstance(part, ast.Constant) and isinstance(part.value, str)]
    printed = {marker[0] for text in texts for marker in MARKER.finditer(text)}
    return {
        name: (*spans[twin.id], twin.id in printed)
        for name, twin in zip(names, name_nodes(marked), strict=True)
        if twin.id in spans
    }


def name_nodes(node):
    """The Name nodes in a fixed order, which the literal text around them doesn't affect."""
    if isinstance(node, ast.Name):
        return [node]
    return [name for child in ast.iter_child_nodes(node) for name in name_nodes(child)]
