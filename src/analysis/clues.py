"""Collects the words near each variable that may say what it means. Stet turns them into names."""

import ast
import re
from collections import defaultdict

from analysis import calls, labels
from stet import Clue, ClueKind

DIRECTIVE = re.compile(r"^(!|-\*-|(coding|type|pylint|pragma|fmt|noqa|todo|fixme|xxx)\b)", re.IGNORECASE)
CODE = re.compile(r"\w[(\[]|=[^(\[]*[-+*/\d]")


def find(source):
    """Maps Name nodes to their clues."""
    clues = defaultdict(list)
    for node, kind, text in [*from_comments(source), *labels.find(source), *calls.find(source), *counters(source)]:
        # A string may hold half of a surrogate pair, which isn't text to Stet.
        clues[node].append(Clue(kind, text.encode(errors="replace").decode()))
    return clues


def counters(source):
    for node in source.nodes:
        match node:
            case ast.For(target=ast.Name() as name, iter=ast.Call(func=ast.Name(id="range"))):
                yield name, ClueKind.counter, "index"
            case ast.For(target=ast.Tuple(elts=[ast.Name() as name, _]), iter=ast.Call(func=ast.Name(id="enumerate"))):
                yield name, ClueKind.counter, "index"


def from_comments(source):
    for (first_line, last_line), names in assigned_by_lines(source).items():
        beside = [source.comments[line] for line in sorted({first_line, last_line}) if line in source.comments]
        above = comments_above(source, first_line)
        for name in names:
            definition = rf"\b{name.id}\s*(?:[=:]|\s(?:-+|is|holds|becomes)\s)\s*(\w[^,;]*)"
            for comment in beside + above:  # Compiling a pattern for each name is slow, so most are passed over.
                if name.id in comment and (found := re.search(definition, comment)) and not CODE.search(found[0]):
                    yield name, ClueKind.definition, found[1]

        for kind, comments in [(ClueKind.comment_beside, beside), (ClueKind.comment_above, above)]:
            comment = next(filter(is_prose, comments), None)
            if comment is None:
                continue
            parts = re.split("[,;]| and ", comment) if len(names) > 1 else [comment]
            if len(parts) == len(names):  # Otherwise there's no telling which name it's about.
                for name, part in zip(names, parts):
                    yield name, kind, part


def assigned_by_lines(source):
    """The names that statements assign, by the first and last line of the statement or the loop's header."""
    assigned = defaultdict(list)
    for node in source.nodes:
        match node:
            case ast.Assign(targets=targets):
                last_line = node.end_lineno
            case ast.AnnAssign(target=target):
                targets, last_line = [target], node.end_lineno
            case ast.For(target=target):
                targets, last_line = [target], node.iter.end_lineno
            case _:
                continue
        assigned[node.lineno, last_line] += [
            part
            for target in targets
            for part in ast.walk(target)
            if isinstance(part, ast.Name) and isinstance(part.ctx, ast.Store)
        ]
    return {lines: sorted(names, key=source.mention) for lines, names in assigned.items()}


def comments_above(source, line):
    """The run of comments that have lines of their own just above this one, nearest first."""
    comments = []
    while line - 1 in source.comments and source.lines[line - 2].lstrip().startswith("#"):
        line -= 1
        comments.append(source.comments[line])
    return comments


def is_prose(comment):
    return any(map(str.isalpha, comment)) and not DIRECTIVE.search(comment) and not CODE.search(comment)
