"""Checks that a list's names, and nothing else, were written into a script."""

import ast
import re


def words_in(text):
    """Maps the line and column of each word, even in a string or a comment, to that word."""
    lines = enumerate(text.splitlines(), 1)
    return {(number, word.start() + 1): word[0] for number, line in lines for word in re.finditer(r"\w+", line)}


def all_but_variables(text):
    """The text's layout, its comments, and its tree with no variable's name."""
    tree = ast.parse(text)
    for node in ast.walk(tree):
        if isinstance(node, ast.Name):
            node.id = ""
        elif isinstance(node, (ast.ExceptHandler, ast.MatchAs, ast.MatchStar)) and node.name:
            node.name = ""
        elif isinstance(node, (ast.Global, ast.Nonlocal)):
            node.names = []
    return re.split(r"\w+", text), re.findall("#.*", text), ast.dump(tree)


def check_text(before, after, entries):
    assert all_but_variables(after) == all_but_variables(before), "more than names changed"
    old_words = words_in(before)
    new_words = dict(zip(old_words, words_in(after).values(), strict=True))
    for entry in entries:
        assert new_words[entry.line, entry.column] == entry.name, f"{entry} wasn't written"
    changes = {(old, new) for old, new in zip(old_words.values(), new_words.values()) if old != new}
    assert changes <= {(entry.variable, entry.name) for entry in entries}, "a name isn't from the list"
