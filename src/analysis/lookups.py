"""Finds the uses of the builtins that look variables up by name, and tells them from the script's own variables."""

import ast
from collections import defaultdict

from analysis import reaching
from analysis.source import FUNCTIONS, attributes, bound_name, defaults, own_nodes, parameters

IF_GIVEN_NOTHING = {"dir", "vars"}  # Given an argument, these look in that instead.
BUILTINS = {"eval", "exec", "globals", "locals", *IF_GIVEN_NOTHING}


class Lookups:
    """`uses` maps each node that calls some of them, or takes one that may be called later, to their names."""

    def __init__(self, source, local_names):
        self.source = source
        self.reused = BUILTINS & source.bound_names  # The script has variables of these names too.
        self.possible, self.sure = set(), set()  # The reads of those that may find the builtin, and that must.
        for name in self.reused:
            self.sort_reads(name, local_names)

        self.assigned = defaultdict(set)  # The builtins that are assigned straight to each name, in any scope.
        for name, value in named_values(source.nodes):
            self.assigned[name] |= self.builtins_at(value, self.possible)

        called = {node.func for node in source.nodes if isinstance(node, ast.Call)}
        self.uses = {node: names for node in source.nodes if (names := self.used_by(node, node in called))}

    def used_by(self, node, is_called):
        match node:
            case ast.Call(func=ast.Name(id="map"), args=[function, *given]) | ast.Call(func=function, args=given):
                names = self.builtins_at(function, self.possible) | self.assigned[getattr(function, "id", None)]
                if not all(isinstance(argument, ast.Starred) for argument in given):
                    names -= IF_GIVEN_NOTHING

                # A call of eval or the like counts even if that's the name of the script's own function.
                return names | (builtins_among(self.source.meanings(function)) - IF_GIVEN_NOTHING)
            case ast.Name(ctx=ast.Load()) | ast.Attribute(ctx=ast.Load()) if not is_called:
                return self.builtins_at(node, self.sure)
        return set()

    def builtins_at(self, node, reads):
        """The builtins that an expression may be. A reused name only counts if it's among the reads, or imported."""
        if isinstance(node, ast.Name) and node.id in self.reused and node not in reads:
            return builtins_among(self.source.imports.get(node.id, set()) - {node.id})
        return builtins_among(self.source.meanings(node))

    def sort_reads(self, name, local_names):
        top = self.source.tree
        symbols = [(table, table.lookup(name)) for table in self.source.tables if name in table.get_identifiers()]
        assigners = [(table, symbol) for table, symbol in symbols if symbol.is_assigned() or symbol.is_imported()]
        is_shared = any(symbol.is_declared_global() for _, symbol in assigners)
        is_global = is_shared or any(table is self.source.table for table, _ in assigners)

        def leaves_no_value(node):
            return node is top or isinstance(node, ast.ExceptHandler) or isinstance(getattr(node, "ctx", None), ast.Del)

        unassigned = reaching.reached(self.source, top, {name}, leaves_no_value)
        assigned = reaching.reached(self.source, top, {name}, lambda node: bound_name(node) == name)
        classes = [node for node in self.source.nodes if isinstance(node, ast.ClassDef) and name in attributes(node)]
        in_classes = {node for each in classes for node in own_nodes(each)}

        # A read that isn't the top level's own may run at any time.
        for node in global_reads(top, name, local_names):
            if unassigned.get(node, True):
                self.possible.add(node)
                if not (assigned.get(node, is_global) or is_shared or node in in_classes):
                    self.sure.add(node)


def builtins_among(meanings):
    return {meaning.removeprefix("builtins.").removeprefix("__builtins__.") for meaning in meanings} & BUILTINS


def named_values(nodes):
    """Yields each name that's assigned a whole expression or has a default, and that value."""
    for node in nodes:
        match node:
            case ast.Assign():
                yield from ((target.id, node.value) for target in node.targets if isinstance(target, ast.Name))
            case ast.AnnAssign(target=ast.Name()) | ast.NamedExpr():
                yield node.target.id, node.value
            case ast.FunctionDef() | ast.AsyncFunctionDef() | ast.Lambda():
                yield from defaults(node).items()


def global_reads(top, name, local_names):
    """Yields each mention of a name that no variable of a function, a lambda or a comprehension hides."""
    nodes = [top]
    for node in nodes:
        if isinstance(node, ast.Name) and node.id == name:
            yield node
        elif isinstance(node, FUNCTIONS) and name in local_names[node]:
            nodes += set(ast.iter_child_nodes(node)) - set(node.body)
        elif isinstance(node, ast.Lambda) and any(parameter.arg == name for parameter in parameters(node.args)):
            nodes.append(node.args)
        elif any(name in map(bound_name, ast.walk(each.target)) for each in getattr(node, "generators", ())):
            nodes.append(node.generators[0].iter)
        else:
            nodes += ast.iter_child_nodes(node)
