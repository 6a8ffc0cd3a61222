"""Adds to the scopes what it takes to rename a variable as a whole."""

import ast
from collections import defaultdict

from analysis import fallbacks, holds
from analysis.source import FUNCTIONS
from analysis.uses import Finder
from stet import Flow, Hold, Nesting, Pin, Place, Scope, Site

# A variable that includes one of these is never offered.
LEFT_OUT = {Pin.parameter, Pin.imported, Pin.defined}


def add_to(scopes, source, clues, strings, lookups, builtins):
    """Takes the scope of each def and the top level by its node. Returns those, and then any others that are needed."""
    finder = Finder(source)
    variables = find_variables(finder, scopes)
    held = find_holds(finder, variables, source, strings, lookups)
    numbers = {node: number for number, node in enumerate(scopes)}

    def number_of(block):
        if block.node not in scopes:
            numbers[block.node] = len(scopes)
            scopes[block.node] = Scope(title_of(block.node), Flow(0, []), [], {}, block.names, set(), {})
        return numbers[block.node]

    for owner, uses_by_name in variables.items():
        scope = scopes[owner.node]
        pins = {} if owner.parent else fallbacks.find(source, owner, uses_by_name, builtins)
        in_flow = {(site.name, site.line, site.column) for site in scope.sites}
        for name, uses in uses_by_name.items():
            for use in uses:
                mention = source.mention(use.node)
                at = name, mention.line, mention.start + 1
                nested = use.block.nested_in(owner)
                if nested or at not in in_flow:
                    place = Place.pinned(pins[name]) if name in pins else source.place(name, mention)
                    nesting = Nesting(list(map(number_of, nested)), use.is_read, use.is_assigned)
                    scope.sites.append(Site(*at, place, False, clues.get(use.node, []), nesting))

        flow = Flow(len(scope.sites), scope.flow.steps)
        used_names = scope.used_names.union(uses_by_name)  # symtable has another name for a method's `__x`.
        scopes[owner.node] = Scope(
            scope.title, flow, scope.sites, scope.holds, used_names, set(uses_by_name), held[owner]
        )
    return list(scopes.values())


def find_variables(finder, scopes):
    """Maps the block of each scope to the uses of each of its variables that may be offered."""
    found = defaultdict(list)
    for use in finder.uses.values():
        found[use.block.owner(use.name), use.name].append(use)

    variables = defaultdict(dict)
    for (owner, name), uses in found.items():
        if owner.node in scopes and any(use.is_assigned for use in uses) and not LEFT_OUT & {use.pin for use in uses}:
            variables[owner][name] = uses
    return variables


def find_holds(finder, variables, source, strings, lookups):
    """Maps the block of each scope to the reasons why its variables can't be renamed even as a whole."""
    owners = defaultdict(dict)  # For each def and the top level: whose variable each name is that it has or uses.
    for owner, uses_by_name in variables.items():
        for name, uses in uses_by_name.items():
            nested = {block for use in uses for block in use.block.nested_in(owner)}
            for block in [owner, *(block for block in nested if isinstance(block.node, FUNCTIONS))]:
                owners[block].setdefault(name, []).append(owner)

    held = defaultdict(dict)
    for block in finder.blocks.values():  # This is a fixed order, so the same reason is given each time.
        if block in owners:
            found = holds.find(source, block.node, set(owners[block]), set(), strings, lookups)
            for name in found.keys() & owners[block].keys():
                for owner in owners[block][name]:
                    held[owner].setdefault(name, found[name])

    # A class reads the top level's variable until it has assigned its own, so one place may mean either.
    top = finder.blocks[source.tree]
    for block in finder.blocks.values():
        if isinstance(block.node, ast.ClassDef):
            for name in block.assigned:
                held[top].setdefault(name, Hold.in_a_class)

    if holds.reads_frames(source):
        held.update((owner, dict.fromkeys(names, Hold.looked_up)) for owner, names in variables.items())
    return held


def title_of(node):
    if isinstance(node, ast.ClassDef):
        return f"class {node.name}"
    return f"the {'lambda' if isinstance(node, ast.Lambda) else 'generator expression'} on line {node.lineno}"
