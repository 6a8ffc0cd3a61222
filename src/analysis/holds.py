"""Finds variables whose names, or whose reassignments, matter in ways that a flow doesn't show."""

import ast
import re

from analysis import ranges
from analysis.source import FUNCTIONS, names_in, normalize, own_nodes, parameters
from stet import Hold

# These libraries' calls use variables that a string mentions. pandas reads x in `query("a > @x")`, and
# sympy assigns it in `var("x")`.
STRING_RUNNERS = {"eval", "evaluate", "query", "repeat", "run", "timeit", "Timer", "var"}


def find(source, scope, variables, reassigned_while_open, strings, lookups):
    """Maps each name that has to be left as it is in this scope to the reason."""
    nodes = own_nodes(scope)
    is_top_level = scope is source.tree
    in_reach = source.nodes if is_top_level else nodes  # A string anywhere may be evaluated at the top level.
    is_exposed = any(lookups[node] != {"globals"} for node in nodes if node in lookups) or (
        is_top_level and any(reads_globals(source, node, lookups) for node in source.nodes)
    )
    found = {
        Hold.recorded: recorded_names(source) if is_top_level else (),
        Hold.special: set(filter(is_special, variables)),
        Hold.receiver: read_by_super(scope, nodes),
        Hold.annotated: annotated_names(in_reach) | declared_names(nodes),
        Hold.quoted: quoted_names(source, in_reach, strings, variables),
        Hold.exported: exported_names(nodes) if is_top_level and "__all__" in source.text else (),
        Hold.open_file: reassigned_while_open & variables,
        Hold.looked_up: variables if is_exposed else (),
    }
    return {name: hold for hold, names in found.items() for name in names}


def reads_frames(source):
    """Whether the script can look up any scope's variables, from wherever that scope has called."""
    return any(
        (isinstance(node, ast.Attribute) and node.attr == "f_locals") or source.is_call_of(node, {"getargvalues"})
        for node in source.nodes
    )


def is_special(name):
    """Whether it's the throwaway name, or one that Python may use itself, or change inside a class."""
    return name == "_" or (name.startswith("_") and "__" in name)


def read_by_super(scope, nodes):
    """`super()` works on whatever the first parameter holds by then, without naming it."""
    if isinstance(scope, FUNCTIONS) and any(isinstance(node, ast.Name) and node.id == "super" for node in nodes):
        return [parameter.arg for parameter in parameters(scope.args)[:1]]
    return []


def reads_globals(source, node, lookups):
    match node:
        case ast.Attribute(attr="f_globals" | "__globals__"):
            return True
        case ast.Name() | ast.Attribute() if "sys.modules" in source.meanings(node):
            return True
        case ast.alias(name="__main__") | ast.ImportFrom(module="__main__"):
            return True
        case ast.Call(args=[ast.Name(id="__name__") | ast.Constant(value="__main__"), *_]):
            if source.is_call_of(node, {"__import__", "import_module"}):
                return True
    return not {"eval", "exec", "globals"}.isdisjoint(lookups.get(node, ()))


def strings_in(node):
    return [part.value for part in ast.walk(node) if isinstance(part, ast.Constant) and isinstance(part.value, str)]


def words_in_strings(node):
    """A name may have characters that aren't letters, and Python reads some letters as others."""
    text = " ".join(strings_in(node))
    words = {*re.findall(r"\w+", text), *re.findall(r"[\w\x80-\ud7ff\ue000-\U0010ffff]+", text)}
    return words.union(map(normalize, words))


def annotated_names(nodes):
    """An annotation may be evaluated at once, later or never."""
    names = set()
    for node in nodes:
        if annotation := getattr(node, "annotation", None) or getattr(node, "returns", None):
            names |= names_in(annotation) | words_in_strings(annotation)
    return names


def declared_names(nodes):
    """A bare `x: int` belongs to no one life."""
    targets = [node.target for node in nodes if isinstance(node, ast.AnnAssign) and not node.value]
    return {target.id for target in targets if isinstance(target, ast.Name)}


def recorded_names(source):
    """Python keeps the name of each annotated top-level variable in `__annotations__`."""
    names = {symbol.get_name() for symbol in source.table.get_symbols() if symbol.is_annotated()}
    return names if names and any(map(mentions_annotations, source.nodes)) else ()


def mentions_annotations(node):
    match node:
        case ast.Name(id=text) | ast.Attribute(attr=text) | ast.alias(name=text) | ast.Constant(value=str(text)):
            return "__annotations__" in text
    return False


def quoted_names(source, nodes, strings, variables):
    calls = [node for node in nodes if source.is_call_of(node, STRING_RUNNERS)]
    declared = with_given([call for call in calls if source.is_call_of(call, {"var"})], strings)
    names = ranges.expand({text for node in declared for text in strings_in(node)}, variables)
    return set(filter(str.isidentifier, names)).union(*map(words_in_strings, with_given(calls, strings)))


def with_given(calls, strings):
    """The calls, and the strings that may reach them."""
    arguments = [argument for call in calls for argument in [*call.args, *call.keywords]]
    return calls + (strings().reaching(arguments) if arguments else [])


def exported_names(nodes):
    statements = [node for node in nodes if isinstance(node, (ast.Assign, ast.AugAssign, ast.AnnAssign, ast.Expr))]
    return set().union(*(words_in_strings(node) for node in statements if "__all__" in names_in(node)))
