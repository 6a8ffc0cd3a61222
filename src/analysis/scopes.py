"""Finds a script's scopes, and asks symtable which variables belong to each."""

import builtins
import functools

from analysis import clues, holds, wholes
from analysis.call_graph import CallGraph
from analysis.files.search import reassigned_while_open
from analysis.flow import FlowBuilder
from analysis.lookups import Lookups
from analysis.source import FUNCTIONS
from analysis.strings import Strings
from stet import Flow, Hold, Scope

# The site module adds some builtins, and this interpreter may have started without it.
BUILTINS = set(dir(builtins)) | {"copyright", "credits", "exit", "help", "license", "quit"}


def describe_all(source, with_wholes):
    """The top level, and then each function. A class's variables are attributes, so it has no scope."""
    tables = {
        (table.get_name(), table.get_lineno()): table
        for table in source.tables
        if table.get_type() == "function" and not is_comprehension(table)
    }
    functions = [node for node in source.nodes if isinstance(node, FUNCTIONS)]
    functions.sort(key=lambda node: node.lineno)

    found = clues.find(source)
    local_names = {node: locals_of(tables[node.name, node.lineno]) for node in functions}
    lookups = Lookups(source, local_names).uses

    # Most scripts need neither of these, so each is built when it's first called for.
    graph = functools.cache(lambda: CallGraph(source, local_names))
    strings = functools.cache(lambda: Strings(graph()))

    reassigned = reassigned_while_open(source, graph)
    titled = [("the top level", source.tree, source.table)]
    titled += [(f"{node.name}()", node, tables[node.name, node.lineno]) for node in functions]
    scopes = [
        describe(source, found, title, node, table, reassigned[node], strings, lookups) for title, node, table in titled
    ]
    if holds.reads_frames(source):
        for scope in scopes:
            scope.holds.update((site.name, Hold.looked_up) for site in scope.sites)
    if with_wholes:
        by_node = {node: scope for (_, node, _), scope in zip(titled, scopes)}
        return wholes.add_to(by_node, source, found, strings, lookups, BUILTINS)
    return scopes


def describe(source, found_clues, title, node, table, reassigned, strings, lookups):
    if isinstance(node, FUNCTIONS):
        builder = FlowBuilder(source, found_clues, locals_of(table))
        builder.receive(node.args)
        captured = captured_locals(table)
    else:
        builder = FlowBuilder(source, found_clues, source.bound_names & set(table.get_identifiers()))
        builder.inherit(node, BUILTINS)
        captured = captured_globals(table)
    builder.visit_all(node.body)

    held = holds.find(source, node, builder.variables, reassigned, strings, lookups)
    held |= dict.fromkeys(captured, Hold.captured)
    flow = Flow(len(builder.sites), builder.steps)
    return Scope(title, flow, builder.sites, held, used_names(table) | held.keys(), set(), {})


def locals_of(table):
    # symtable takes a function that's called `top` for the top level, and says that all it assigns is
    # both local and global.
    return {
        symbol.get_name()
        for symbol in table.get_symbols()
        if symbol.is_local() and not symbol.is_declared_global() and not symbol.is_nonlocal()
    }


def captured_locals(table):
    """The names that functions and classes inside a function take from it, or from further out."""
    names = set()
    for child in table.get_children():
        names |= captured_locals(child) - locals_of(child) if runs_on_the_spot(child) else free_names(child)
    return names


def free_names(table):
    inner = set().union(*map(free_names, table.get_children()))
    if table.get_type() != "class":  # A class's own variables are invisible to its methods.
        inner -= locals_of(table)
    return inner | {symbol.get_name() for symbol in table.get_symbols() if symbol.is_free()}


def captured_globals(table):
    names = set()
    for child in table.get_children():
        names |= captured_globals(child) if runs_on_the_spot(child) else global_names(child)
    return names


def global_names(table):
    """The names that a scope, or one inside it, may look up at the top level."""
    if table.get_type() == "class":  # A class looks there for its own, until it assigns them.
        own = set(table.get_identifiers())
    else:
        own = {symbol.get_name() for symbol in table.get_symbols() if symbol.is_global()} - locals_of(table)
    return own.union(*map(global_names, table.get_children()))


def used_names(table):
    names = set(table.get_identifiers())
    for child in table.get_children():
        names |= used_names(child) if runs_on_the_spot(child) else free_names(child) | global_names(child)
    return names


def runs_on_the_spot(table):
    return is_comprehension(table) and table.get_name() != "genexpr"


def is_comprehension(table):
    """Whether it's a comprehension or a generator expression, whose hidden parameter is `.0`."""
    return ".0" in table.get_identifiers()
