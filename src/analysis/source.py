"""Parses a script, and finds the bytes of the file that spell each name."""

import ast
import bisect
import codecs
import functools
import io
import itertools
import re
import symtable
import sys
import tokenize
import unicodedata
from collections import defaultdict
from typing import NamedTuple

from analysis import fstrings
from stet import Pin, Place, Span

FUNCTIONS = (ast.FunctionDef, ast.AsyncFunctionDef)
NAME_BYTES = re.compile(rb"[\w\x80-\xff]+")

# Python's usual recursion limit, with room for our own calls, keeps its compiler from overflowing the
# stack. That still allows a sum of some 3,000 terms, and our walks take several calls for each term.
COMPILING_DEPTH = 1_100
WALKING_DEPTH = 30_000


class Mention(NamedTuple):
    """Where a name is in the decoded text. Lines count from 1, and characters from 0."""

    line: int
    start: int
    end: int
    pin: Pin | None = None


class Source:
    def __init__(self, raw):
        self.raw = raw
        raw_lines = raw.splitlines(keepends=True)
        self.encoding, _ = tokenize.detect_encoding(iter(raw_lines).__next__)
        mark_size = 0
        if self.encoding == "utf-8-sig":
            self.encoding, mark_size = "utf-8", len(codecs.BOM_UTF8)
            raw_lines[0] = raw_lines[0][mark_size:]

        self.line_offsets = list(itertools.accumulate(map(len, raw_lines), initial=mark_size))
        self.lines = [self.decode(number, line) for number, line in enumerate(raw_lines, 1)]
        self.known_offsets = {}
        self.text = "".join(line + "\n" for line in self.lines)

        # Only the compiler refuses some mistakes, such as a `break` outside a loop.
        sys.setrecursionlimit(COMPILING_DEPTH)
        compile(self.text, "script", "exec", dont_inherit=True)
        sys.setrecursionlimit(WALKING_DEPTH)
        self.tree = ast.parse(self.text)
        self.nodes = list(ast.walk(self.tree))
        self.table = symtable.symtable(self.text, "script", "exec")
        self.tables = list(with_descendants(self.table))
        tokens = list(tokenize.generate_tokens(io.StringIO(self.text).readline))
        words = [token for token in tokens if token.type == tokenize.NAME or token.string.isidentifier()]
        self.words = [Mention(*token.start, token.end[1]) for token in words]
        self.comments = {
            token.start[0]: token.string.lstrip("# \t") for token in tokens if token.type == tokenize.COMMENT
        }
        self.bound_names = {
            symbol.get_name()
            for table in self.tables
            for symbol in table.get_symbols()
            if symbol.is_assigned() or symbol.is_imported() or symbol.is_parameter()
        }
        self.imports = imports_in(self.nodes)
        self.fstring_mentions = {}
        for node in self.nodes:  # This meets an f-string before any that are nested in it.
            if isinstance(node, ast.JoinedStr):
                self.locate_in_fstring(node)

    @functools.cached_property
    def assigned_attributes(self):
        return {node.attr for node in self.nodes if isinstance(node, ast.Attribute) and isinstance(node.ctx, ast.Store)}

    def may_add_builtins(self):
        for node in self.nodes:
            match node:
                case ast.Import() if any(alias.name == "builtins" for alias in node.names):
                    return True
                case ast.Name(id="__builtins__") | ast.Attribute(attr="__builtins__"):
                    return True
        return False

    def meanings(self, node):
        """The dotted names that an expression may stand for, going by all of the script's imports."""
        match node:
            case ast.Name(id=name):
                starred = (f"{module}.{name}" for module in self.imports.get("*", ()))
                return {name, *self.imports.get(name, ()), *starred}
            case ast.Attribute(attr=name):
                return {f"{outer}.{name}" for outer in self.meanings(node.value) or [""]}
        return set()

    def is_one_of(self, node, names):
        """Whether an expression stands for something whose own name is one of these, whatever it was imported as."""
        return any(each.rpartition(".")[2] in names for each in self.meanings(node))

    def is_call_of(self, node, names):
        return isinstance(node, ast.Call) and self.is_one_of(node.func, names)

    def locate_in_fstring(self, node):
        names = fstrings.name_nodes(node)
        if not names or names[0] in self.fstring_mentions:
            return

        first = self.column(node.lineno, node.col_offset)
        lines = self.lines[node.lineno - 1 : node.end_lineno]
        lines[-1] = lines[-1][: self.column(node.end_lineno, node.end_col_offset)]
        lines[0] = lines[0][first:]
        line_starts = list(itertools.accumulate((len(line) + 1 for line in lines), initial=0))

        for name in names:
            self.fstring_mentions[name] = Mention(node.lineno, first, first, Pin.unlocated)
        for name, (start, end, is_printed) in fstrings.locate_names(node, "\n".join(lines), normalize).items():
            row = bisect.bisect_right(line_starts, start) - 1
            shift = first if row == 0 else -line_starts[row]
            pin = Pin.printed if is_printed else None
            self.fstring_mentions[name] = Mention(node.lineno + row, start + shift, end + shift, pin)

    def decode(self, number, raw_line):
        try:
            return raw_line.rstrip(b"\r\n").decode(self.encoding)
        except UnicodeError:
            message = f"this isn't valid {self.encoding}, so the script needs the right coding line"
            raise SyntaxError(message, ("script", number, 0, "")) from None

    def column(self, line, offset):
        """Converts one of ast's columns, which count UTF-8 bytes, to a count of characters."""
        return bisect.bisect_left(self.byte_offsets(line, "utf-8"), offset)

    def byte_offsets(self, line, encoding):
        """Where each of a line's characters starts in an encoding, and then where the line ends."""
        if (line, encoding) not in self.known_offsets:
            text = self.lines[line - 1]
            if len(text.encode(encoding)) == len(text):
                offsets = range(len(text) + 1)
            else:
                sizes = map(len, map(codecs.getincrementalencoder(encoding)().encode, text))
                offsets = list(itertools.accumulate(sizes, initial=0))
            self.known_offsets[line, encoding] = offsets
        return self.known_offsets[line, encoding]

    def mention(self, node):
        """Where the name is that a node reads or assigns. For other nodes, it's where they start."""
        match node:
            case ast.Name() if node in self.fstring_mentions:
                return self.fstring_mentions[node]
            case ast.Module():
                return Mention(0, 0, 0)
            case ast.ExceptHandler():
                return self.words[self.count_words_through(node.type) + 1]  # This skips `as`.
            case ast.MatchAs() | ast.MatchStar() | ast.MatchMapping():
                return self.words[self.count_words_through(node) - 1]
        start = self.column(node.lineno, node.col_offset)
        end = self.column(node.lineno, node.end_col_offset) if isinstance(node, ast.Name) else start
        return Mention(node.lineno, start, end)

    def count_words_through(self, node):
        return bisect.bisect_left(self.words, (node.end_lineno, self.column(node.end_lineno, node.end_col_offset)))

    def place(self, name, mention):
        """The bytes at a mention, provided that they really spell the name."""
        if mention.pin:
            return Place.pinned(mention.pin)
        start = self.line_offsets[mention.line - 1] + self.byte_offsets(mention.line, self.encoding)[mention.start]
        written = self.lines[mention.line - 1][mention.start : mention.end]
        spelling = written.encode(self.encoding)
        end = start + len(spelling)
        if normalize(written) == name and self.raw[start:end] == spelling and NAME_BYTES.fullmatch(spelling):
            return Place.movable(Span(start, end))
        return Place.pinned(Pin.unlocated)


def imports_in(nodes):
    """Maps each name to what's imported under it, and `*` to the modules that are imported whole."""
    imports = defaultdict(set)
    for node in nodes:
        if isinstance(node, (ast.Import, ast.ImportFrom)):
            prefix = f"{node.module}." if isinstance(node, ast.ImportFrom) else ""
            for alias in node.names:
                imports[alias.asname or alias.name].add((prefix + alias.name).removesuffix(".*"))
    return imports


def with_descendants(table):
    yield table
    for child in table.get_children():
        yield from with_descendants(child)


def normalize(name):
    """The name as Python reads it, where the micro sign is the same letter as the Greek mu."""
    return unicodedata.normalize("NFKC", name)


def bound_name(node):
    """The name that a node gives a value, if any. A parameter isn't counted."""
    match node:
        case ast.Name(id=name, ctx=ast.Store()) | ast.alias(asname=str(name)) | ast.MatchMapping(rest=str(name)):
            return name
        case ast.AST(name=str(name)):  # This is a def, a class, an import, a handler or a pattern.
            return name.partition(".")[0]
    return None


def last_name(node):
    """The `c` of `a.b.c`, or of `c`."""
    match node:
        case ast.Name(id=name) | ast.Attribute(attr=name):
            return name
    return None


def called_name(call):
    return last_name(call.func)


def is_super(node):
    return isinstance(node, ast.Call) and isinstance(node.func, ast.Name) and node.func.id == "super"


def own_nodes(scope):
    """The nodes in a scope, apart from the bodies of the functions that it defines."""
    nodes = list(scope.body)
    for node in nodes:
        skipped = set(node.body) if isinstance(node, FUNCTIONS) else ()
        nodes.extend(child for child in ast.iter_child_nodes(node) if child not in skipped)
    return nodes


def names_in(node):
    return {part.id for part in ast.walk(node) if isinstance(part, ast.Name)}


def parameters(arguments):
    listed = [*arguments.posonlyargs, *arguments.args, arguments.vararg, *arguments.kwonlyargs, arguments.kwarg]
    return [parameter for parameter in listed if parameter]


@functools.cache
def defaults(function):
    """Maps each parameter that has a default to it, in the order that Python works them out."""
    listed = function.args
    positional = listed.posonlyargs + listed.args
    optional = positional[len(positional) - len(listed.defaults) :] + listed.kwonlyargs
    return {each.arg: value for each, value in zip(optional, listed.defaults + listed.kw_defaults) if value}


@functools.cache
def attributes(definition):
    """The names that a class's body assigns for the class."""
    nodes = own_nodes(definition)
    shared = {name for node in nodes if isinstance(node, (ast.Global, ast.Nonlocal)) for name in node.names}
    return sorted(set(filter(None, map(bound_name, nodes))) - shared)
