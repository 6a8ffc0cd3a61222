"""Adds to the scopes what it takes to rename a variable as a whole."""

import ast
from collections import defaultdict

from analysis import fallbacks
from analysis.uses import Finder
from stet import Flow, Nesting, Pin, Place, Scope, Site

# A variable that includes one of these is never offered.
LEFT_OUT = {Pin.parameter, Pin.imported, Pin.defined}


def add_to(scopes, source, clues, holds, builtins):
    """Takes the scope of each def and the top level by its node. Returns those, and then any others that are needed."""
    finder = Finder(source)
    variables = find_variables(finder, scopes)
    held = holds.against_renaming(finder.blocks, variables)
    numbers = {node: number for number, node in enumerate(scopes)}

    def number_of(block):
        if block.node not in scopes:
            numbers[block.node] = len(scopes)
            scopes[block.node] = Scope(title_of(block.node), Flow(0, []), [], {}, block.names, set(), {})
        return numbers[block.node]

    for owner, uses_by_name in variables.items():
        scope = scopes[owner.node]
        pins = {} if owner.parent else fallbacks.find(source, owner, uses_by_name, builtins)
        in_flow = {(site.name, site.line, site.column) for site in scope.sites}
        for name, uses in uses_by_name.items():
            for use in uses:
                mention = source.mention(use.node)
                at = name, mention.line, mention.start + 1
                nested = use.block.nested_in(owner)
                if nested or at not in in_flow:
                    place = Place.pinned(pins[name]) if name in pins else source.place(name, mention)
                    nesting = Nesting(list(map(number_of, nested)), use.is_read, use.is_assigned)
                    scope.sites.append(Site(*at, place, False, clues.get(use.node, []), nesting))

        flow = Flow(len(scope.sites), scope.flow.steps)
        used_names = scope.used_names.union(uses_by_name)  # symtable has another name for a method's `__x`.
        scopes[owner.node] = Scope(
            scope.title, flow, scope.sites, scope.holds, used_names, set(uses_by_name), held[owner]
        )
    return list(scopes.values())


def find_variables(finder, scopes):
    """Maps the block of each scope to the uses of each of its variables that may be offered."""
    found = defaultdict(list)
    for use in finder.uses.values():
        found[use.block.owner(use.name), use.name].append(use)

    variables = defaultdict(dict)
    for (owner, name), uses in found.items():
        if owner.node in scopes and any(use.is_assigned for use in uses) and not LEFT_OUT & {use.pin for use in uses}:
            variables[owner][name] = uses
    return variables


def title_of(node):
    if isinstance(node, ast.ClassDef):
        return f"class {node.name}"
    return f"the {'lambda' if isinstance(node, ast.Lambda) else 'generator expression'} on line {node.lineno}"
