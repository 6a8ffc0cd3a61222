"""Finds a script's scopes, and describes each one."""

import builtins

from analysis import clues, wholes
from analysis.flow import FlowBuilder
from analysis.holds import Holds
from analysis.source import FUNCTIONS
from analysis.tables import is_comprehension, locals_of, used_names
from stet import Flow, Scope

# The site module adds some builtins, and this interpreter may have started without it.
BUILTINS = set(dir(builtins)) | {"copyright", "credits", "exit", "help", "license", "quit"}


def describe_all(source, with_wholes):
    """The top level, and then each function. A class's variables are attributes, so it has no scope."""
    tables = function_tables(source)
    found_clues = clues.find(source)
    holds = Holds(source, {node: locals_of(table) for node, table in tables.items()})
    scopes = {
        node: describe(source, node, table, found_clues, holds)
        for node, table in [(source.tree, source.table), *tables.items()]
    }
    return wholes.add_to(scopes, source, found_clues, holds, BUILTINS) if with_wholes else list(scopes.values())


def function_tables(source):
    """Maps each def to its table, in the order of the text."""
    tables = {
        (table.get_name(), table.get_lineno()): table
        for table in source.tables
        if table.get_type() == "function" and not is_comprehension(table)
    }
    functions = [node for node in source.nodes if isinstance(node, FUNCTIONS)]
    return {node: tables[node.name, node.lineno] for node in sorted(functions, key=lambda node: node.lineno)}


def describe(source, node, table, found_clues, holds):
    if isinstance(node, FUNCTIONS):
        title = f"{node.name}()"
        builder = FlowBuilder(source, found_clues, locals_of(table))
        builder.receive(node.args)
    else:
        title = "the top level"
        builder = FlowBuilder(source, found_clues, source.bound_names & set(table.get_identifiers()))
        builder.inherit(node, BUILTINS)
    builder.visit_all(node.body)

    held = holds.against_splitting(node, table, builder.variables)
    flow = Flow(len(builder.sites), builder.steps)
    return Scope(title, flow, builder.sites, held, used_names(table) | held.keys(), set(), {})
