"""Follows the script's strings to wherever they may end up.

It ignores the order in which things run, and tells attributes apart by name alone. So it may find a
string that can't get there. A *holder* is a variable, as its scope and name, or an attribute's name.
"""

import ast
from collections import defaultdict

from analysis.call_graph import passed
from analysis.file_flow import STORE, defaults
from analysis.source import called_name

# The results of these don't hold their arguments' text.
DROP_TEXT = {"bool", "float", "input", "int", "len", "open"}
RESULTS = (ast.Return, ast.Yield, ast.YieldFrom)


class Strings:
    def __init__(self, graph):
        self.graph = graph
        self.scopes = {node: scope for scope, nodes in graph.nodes.items() for node in nodes}
        self.values = defaultdict(list)  # The expressions that each holder is given.
        for node, scope in self.scopes.items():
            self.note_values(scope, node)
        for function in graph.nodes.keys() - {graph.top}:
            for name, default in defaults(function).items():
                self.values[function, name].append(default)

    def note_values(self, scope, node):
        match node:
            case ast.Assign():
                self.give(node.targets, [node.value])
            case ast.AnnAssign() | ast.AugAssign() | ast.NamedExpr():
                self.give([node.target], [node.value])
            case ast.For() | ast.AsyncFor() | ast.comprehension():
                self.give([node.target], [node.iter])
            case ast.withitem():
                self.give([node.optional_vars], [node.context_expr])
            case ast.Match():
                self.give([part for case in node.cases for part in ast.walk(case.pattern)], [node.subject])
            case ast.Subscript(ctx=ast.Store()):
                self.give([node], [node.slice])
            case ast.FunctionDef() | ast.AsyncFunctionDef():
                self.give([node], [part for part in self.graph.nodes[node] if isinstance(part, RESULTS)])
            case ast.Lambda():
                for name, default in defaults(node).items():
                    self.values[self.graph.variable(scope, name)].append(default)
            case ast.Call():
                self.note_arguments(scope, node)

    def note_arguments(self, scope, call):
        if isinstance(call.func, ast.Attribute) and call.func.attr in STORE:
            self.give([call.func.value], [*call.args, *call.keywords])
        for function, receiver in self.graph.targets(scope, call):
            for name, argument, _ in passed(function, receiver, call.args, call.keywords):
                self.values[function, name].append(argument)

    def give(self, targets, values):
        for target in targets:
            for holder in self.holders(target):
                self.values[holder] += filter(None, values)

    def holders(self, node):
        """What a name, an attribute or any other target stands for."""
        match node:
            case ast.Attribute():
                return [node.attr]
            case ast.Subscript() | ast.Starred():
                return self.holders(node.value)
            case ast.Tuple() | ast.List():
                return [holder for part in node.elts for holder in self.holders(part)]
            case ast.Name(id=name) | ast.AST(name=str(name)) | ast.MatchMapping(rest=str(name)):
                variable = self.graph.variable(self.scopes[node], name)
                return [variable, name] if self.graph.owners.get(node) else [variable]
        return []

    def reaching(self, expressions):
        """The strings that the values of the expressions may be made from."""
        reached = list(expressions)
        seen = set(reached)
        for item in reached:
            new = [part for part in self.made_from(item) if part not in seen]
            seen.update(new)
            reached += new
        return [item for item in reached if isinstance(item, ast.Constant) and isinstance(item.value, str)]

    def made_from(self, item):
        """An item is an expression or a holder."""
        match item:
            case str() | tuple():
                return self.values.get(item, ())
            case ast.Name():
                return self.holders(item)
            case ast.Attribute():
                return [item.value, item.attr]
            case ast.Subscript():
                return [item.value]
            case ast.Call() if called_name(item) in DROP_TEXT:
                return [item.func]
        return ast.iter_child_nodes(item)
