"""Decides which variables are held, since their names or their reassignments matter in ways that a flow doesn't show.

Every Hold is decided here, apart from `released`. That needs the lives, so reuse.stet gives it, and only to a
variable that has no other.
"""

import ast
import functools
import re
from collections import defaultdict

from analysis import ranges
from analysis.call_graph import CallGraph
from analysis.files.search import reassigned_while_open
from analysis.lookups import Lookups
from analysis.source import FUNCTIONS, names_in, normalize, own_nodes, parameters
from analysis.strings import Strings
from analysis.tables import captured_globals, captured_locals
from stet import Hold

# These libraries' calls use variables that a string mentions. pandas reads x in `query("a > @x")`, and
# sympy assigns it in `var("x")`.
STRING_RUNNERS = {"eval", "evaluate", "query", "repeat", "run", "timeit", "Timer", "var"}


class Holds:
    def __init__(self, source, local_names):
        self.source, self.local_names = source, local_names
        self.lookups = Lookups(source, local_names).uses
        self.reads_frames = reads_frames(source)
        self.left_open = reassigned_while_open(source, lambda: self.graph)

    # Most scripts need neither of these, so each is built when it's first called for.

    @functools.cached_property
    def graph(self):
        return CallGraph(self.source, self.local_names)

    @functools.cached_property
    def strings(self):
        return Strings(self.graph)

    def against_splitting(self, scope, table, variables):
        """Maps each name that can't be split in a scope to the reason."""
        captured = captured_globals(table) if scope is self.source.tree else captured_locals(table)
        return self.best_reasons(scope, variables, captured, self.left_open[scope] & variables)

    def against_renaming(self, blocks, variables):
        """Maps the block of each scope to the reasons why its variables can't be renamed even as a whole.

        A variable gets the reason of its own scope, or else of the first function that mentions it or encloses a
        mention, or else that a class assigns its name. `blocks` has each block before those inside it.
        """
        held, owners = defaultdict(dict), owners_by_scope(variables)
        for block in filter(owners.__contains__, blocks.values()):
            found = self.best_reasons(block.node, set(owners[block]))
            for name in found.keys() & owners[block].keys():
                for owner in owners[block][name]:
                    held[owner].setdefault(name, found[name])

        # A class reads the top level's variable until it has assigned its own, so one place may mean either.
        for block in blocks.values():
            for name in block.assigned if isinstance(block.node, ast.ClassDef) else ():
                held[blocks[self.source.tree]].setdefault(name, Hold.in_a_class)
        return held

    def best_reasons(self, scope, variables, captured=(), left_open=()):
        """Maps each name that's held in a scope to the reason that the list gives, which is the first one here."""
        source, nodes = self.source, own_nodes(scope)
        is_top_level = scope is source.tree
        in_reach = source.nodes if is_top_level else nodes  # A string anywhere may be evaluated at the top level.
        ranked = [
            (Hold.looked_up, variables if self.reads_frames else ()),
            (Hold.captured, captured),
            (Hold.looked_up, variables if self.is_exposed(nodes, is_top_level) else ()),
            (Hold.open_file, left_open),
            (Hold.exported, exported_names(nodes) if is_top_level and "__all__" in source.text else ()),
            (Hold.quoted, self.quoted_names(in_reach, variables)),
            (Hold.annotated, annotated_names(in_reach) | declared_names(nodes)),
            (Hold.receiver, read_by_super(scope, nodes)),
            (Hold.special, filter(is_special, variables)),
            (Hold.recorded, recorded_names(source) if is_top_level else ()),
        ]
        found = {}
        for hold, names in ranked:
            for name in names:
                found.setdefault(name, hold)
        return found

    def is_exposed(self, nodes, is_top_level):
        """Whether a scope looks its variables up by name. Any code can do that to the top level's."""
        if any(self.lookups[node] != {"globals"} for node in nodes if node in self.lookups):
            return True
        return is_top_level and any(reads_globals(self.source, node, self.lookups) for node in self.source.nodes)

    def quoted_names(self, nodes, variables):
        calls = [node for node in nodes if self.source.is_call_of(node, STRING_RUNNERS)]
        declared = self.with_given([call for call in calls if self.source.is_call_of(call, {"var"})])
        names = ranges.expand({text for node in declared for text in strings_in(node)}, variables)
        return set(filter(str.isidentifier, names)).union(*map(words_in_strings, self.with_given(calls)))

    def with_given(self, calls):
        """The calls, and the strings that may reach them."""
        arguments = [argument for call in calls for argument in [*call.args, *call.keywords]]
        return calls + (self.strings.reaching(arguments) if arguments else [])


def owners_by_scope(variables):
    """For the block of each def and the top level: whose variable each name is that it has or uses."""
    owners = defaultdict(dict)
    for owner, uses_by_name in variables.items():
        for name, uses in uses_by_name.items():
            nested = {block for use in uses for block in use.block.nested_in(owner)}
            for block in [owner, *(block for block in nested if isinstance(block.node, FUNCTIONS))]:
                owners[block].setdefault(name, []).append(owner)
    return owners


def reads_frames(source):
    """Whether the script can look up any scope's variables, from wherever that scope has called."""
    return any(
        (isinstance(node, ast.Attribute) and node.attr == "f_locals") or source.is_call_of(node, {"getargvalues"})
        for node in source.nodes
    )


def is_special(name):
    """Whether it's the throwaway name, or one that Python may use itself, or change inside a class."""
    return name == "_" or (name.startswith("_") and "__" in name)


def read_by_super(scope, nodes):
    """`super()` works on whatever the first parameter holds by then, without naming it."""
    if isinstance(scope, FUNCTIONS) and any(isinstance(node, ast.Name) and node.id == "super" for node in nodes):
        return [parameter.arg for parameter in parameters(scope.args)[:1]]
    return []


def reads_globals(source, node, lookups):
    match node:
        case ast.Attribute(attr="f_globals" | "__globals__"):
            return True
        case ast.Name() | ast.Attribute() if "sys.modules" in source.meanings(node):
            return True
        case ast.alias(name="__main__") | ast.ImportFrom(module="__main__"):
            return True
        case ast.Call(args=[ast.Name(id="__name__") | ast.Constant(value="__main__"), *_]):
            if source.is_call_of(node, {"__import__", "import_module"}):
                return True
    return not {"eval", "exec", "globals"}.isdisjoint(lookups.get(node, ()))


def strings_in(node):
    return [part.value for part in ast.walk(node) if isinstance(part, ast.Constant) and isinstance(part.value, str)]


def words_in_strings(node):
    """A name may have characters that aren't letters, and Python reads some letters as others."""
    text = " ".join(strings_in(node))
    words = {*re.findall(r"\w+", text), *re.findall(r"[\w\x80-\ud7ff\ue000-\U0010ffff]+", text)}
    return words.union(map(normalize, words))


def annotated_names(nodes):
    """An annotation may be evaluated at once, later or never."""
    names = set()
    for node in nodes:
        if annotation := getattr(node, "annotation", None) or getattr(node, "returns", None):
            names |= names_in(annotation) | words_in_strings(annotation)
    return names


def declared_names(nodes):
    """A bare `x: int` belongs to no one life."""
    targets = [node.target for node in nodes if isinstance(node, ast.AnnAssign) and not node.value]
    return {target.id for target in targets if isinstance(target, ast.Name)}


def recorded_names(source):
    """Python keeps the name of each annotated top-level variable in `__annotations__`."""
    names = {symbol.get_name() for symbol in source.table.get_symbols() if symbol.is_annotated()}
    return names if names and any(map(mentions_annotations, source.nodes)) else ()


def mentions_annotations(node):
    match node:
        case ast.Name(id=text) | ast.Attribute(attr=text) | ast.alias(name=text) | ast.Constant(value=str(text)):
            return "__annotations__" in text
    return False


def exported_names(nodes):
    statements = [node for node in nodes if isinstance(node, (ast.Assign, ast.AugAssign, ast.AnnAssign, ast.Expr))]
    return set().union(*(words_in_strings(node) for node in statements if "__all__" in names_in(node)))
