"""Finds a script's scopes, and asks symtable which variables belong to each."""

import ast

from analysis.flow import FlowBuilder
from stet import Flow, Scope

FUNCTIONS = (ast.FunctionDef, ast.AsyncFunctionDef)


def describe_all(source):
    """The top level, and then each function. A class's variables are attributes, so it has no scope."""
    tables = {
        (table.get_name(), table.get_lineno()): table
        for table in source.tables
        if table.get_type() == "function" and not is_comprehension(table)
    }
    functions = [node for node in ast.walk(source.tree) if isinstance(node, FUNCTIONS)]
    functions.sort(key=lambda node: node.lineno)

    scopes = [describe(source, "the top level", source.tree, source.table)]
    for node in functions:
        scopes.append(describe(source, f"{node.name}()", node, tables[node.name, node.lineno]))
    return scopes


def describe(source, title, node, table):
    builder = FlowBuilder(source, variables_of(table))
    if isinstance(node, FUNCTIONS):
        builder.receive(node.args)
    builder.visit_all(node.body)
    return Scope(title, Flow(len(builder.sites), builder.steps), builder.sites)


def variables_of(table):
    if table.get_type() == "module":
        return set(table.get_identifiers())
    return {symbol.get_name() for symbol in table.get_symbols() if symbol.is_local()}


def is_comprehension(table):
    """Whether it's a comprehension or a generator expression, whose hidden parameter is `.0`."""
    return ".0" in table.get_identifiers()
