"""Follows the script's strings to wherever they may end up.

It ignores the order in which things run, and tells attributes apart by name alone. So it may find a
string that can't get there. A *holder* is a variable, as its scope and name, or an attribute's name.
"""

import ast
from collections import defaultdict
from typing import NamedTuple

from analysis.call_graph import passed
from analysis.library import PICK, STORE
from analysis.source import FUNCTIONS, called_name, defaults, parameters

# The results of these don't hold their arguments' text.
DROP_TEXT = {"bool", "float", "input", "int", "len", "open"}
RESULTS = (ast.Return, ast.Yield, ast.YieldFrom)

# These hand back the very items that they're given.
KEEP_ITEMS = {"enumerate", "items", "iter", "list", "reversed", "sorted", "tuple", "values", "zip", *PICK}
COLLECTIONS = (ast.List, ast.Set, ast.Dict, ast.Tuple, ast.ListComp, ast.SetComp, ast.DictComp)

CALLBACKS = "()"  # A holder for the arguments of every call of a function that's kept in a variable.


class Filled(NamedTuple):
    """A holder for what's put in a collection that an expression or another holder may have, under any name."""

    item: object


class Strings:
    def __init__(self, graph):
        self.graph = graph
        self.scopes = {node: scope for scope, nodes in graph.nodes.items() for node in nodes}
        self.values = defaultdict(list)  # The expressions that each holder is given.
        self.called = {node.func for node in self.scopes if isinstance(node, ast.Call)}
        self.stored, self.taken_apart = set(), set()  # Expressions that become items, and those that give theirs.
        for node, scope in self.scopes.items():
            self.note_values(scope, node)
        for function in graph.nodes.keys() - {graph.top}:
            for name, default in defaults(function).items():
                self.values[function, name].append(default)

        self.spread_fillings()

    def spread_fillings(self):
        """What's put in a collection only reaches its items if it may have been taken out of it."""
        reached = [(holder.item, False) for holder in self.values if isinstance(holder, Filled)]
        seen = set(reached)
        for item, is_part in reached:
            is_part = is_part or item in self.taken_apart or isinstance(item, (ast.Subscript, ast.Starred))
            is_part = is_part or (isinstance(item, ast.Call) and called_name(item) in KEEP_ITEMS)
            for other in self.shared_with(item) if is_part or not isinstance(item, COLLECTIONS) else ():
                if is_part or other not in self.stored:
                    self.values[Filled(other)].append(Filled(item))
                    if (other, is_part) not in seen:
                        seen.add((other, is_part))
                        reached.append((other, is_part))

    def note_values(self, scope, node):
        match node:
            case ast.Assign():
                self.give(node.targets, [node.value])
            case ast.AnnAssign() | ast.AugAssign() | ast.NamedExpr():
                self.give([node.target], [node.value])
                if isinstance(node, ast.AugAssign) and isinstance(node.value, COLLECTIONS):
                    self.fill(node.target, [node.value])
            case ast.Name(ctx=ast.Load()) if node not in self.called:
                self.give_to_parameters(scope, node, [CALLBACKS])
            case ast.For() | ast.AsyncFor() | ast.comprehension():
                self.give([node.target], [node.iter])
                self.taken_apart.add(node.iter)
            case ast.withitem():
                self.give([node.optional_vars], [node.context_expr])
            case ast.Match():
                self.give([part for case in node.cases for part in ast.walk(case.pattern)], [node.subject])
            case ast.Subscript(ctx=ast.Store()):
                self.give([node], [node.slice])
            case ast.FunctionDef() | ast.AsyncFunctionDef():
                self.give([node], [part for part in self.graph.nodes[node] if isinstance(part, RESULTS)])
            case ast.Lambda():
                for name, default in defaults(node).items():
                    self.values[self.graph.variable(scope, name)].append(default)
            case ast.Call():
                self.note_arguments(scope, node)

    def note_arguments(self, scope, call):
        if isinstance(call.func, ast.Attribute) and call.func.attr in STORE:
            self.give([call.func.value], [*call.args, *call.keywords])
            self.fill(call.func.value, [*call.args, *call.keywords])
        arguments = [*call.args, *(keyword.value for keyword in call.keywords)]
        for argument in arguments:  # It may be a function that's called with the others, as by `map`.
            self.give_to_parameters(scope, argument, arguments)
        is_named = self.graph.defined(scope, call.func) or isinstance(call.func, ast.Attribute)
        if not is_named and not self.graph.is_from_elsewhere(scope, call.func):
            self.values[CALLBACKS] += arguments
        for function, receiver in self.graph.targets(scope, call):
            for name, argument, _ in passed(function, receiver, call.args, call.keywords):
                self.values[function, name].append(argument)

    def give_to_parameters(self, scope, node, values):
        for function in self.graph.defined(scope, node):
            for parameter in parameters(function.args) if isinstance(function, FUNCTIONS) else ():
                self.values[function, parameter.arg] += [value for value in values if value is not node]

    def fill(self, collection, values):
        self.values[Filled(collection)] += values
        self.stored.update(values)

    def give(self, targets, values):
        for target in targets:
            if isinstance(target, ast.Subscript):
                self.fill(target.value, list(filter(None, values)))
            elif isinstance(target, (ast.Tuple, ast.List, ast.pattern)):
                self.taken_apart.update(values)
            for holder in self.holders(target):
                self.values[holder] += filter(None, values)

    def holders(self, node):
        """What a name, an attribute or any other target stands for."""
        match node:
            case ast.Attribute():
                return [node.attr]
            case ast.Subscript() | ast.Starred():
                return self.holders(node.value)
            case ast.Tuple() | ast.List():
                return [holder for part in node.elts for holder in self.holders(part)]
            case ast.Name(id=name) | ast.AST(name=str(name)) | ast.MatchMapping(rest=str(name)):
                variable = self.graph.variable(self.scopes[node], name)
                return [variable, name] if self.graph.owners.get(node) else [variable]
        return []

    def reaching(self, expressions):
        """The strings that the values of the expressions may be made from."""
        reached = list(expressions)
        seen = set(reached)
        for item in reached:
            parts = [*self.made_from(item), *self.values.get(Filled(item), ())]
            new = [part for part in parts if part not in seen]
            seen.update(new)
            reached += new
        return [item for item in reached if isinstance(item, ast.Constant) and isinstance(item.value, str)]

    def made_from(self, item):
        """An item is an expression or a holder."""
        match item:
            case str() | tuple():
                return self.values.get(item, ())
            case ast.Name():
                return self.holders(item)
            case ast.Attribute():
                return [item.value, item.attr]
            case ast.Subscript():
                return [item.value]
            case ast.Call() if called_name(item) in DROP_TEXT:
                return [item.func]
        return ast.iter_child_nodes(item)

    def shared_with(self, item):
        """What an item may be the same collection as, or be inside, or have inside it."""
        match item:
            case ast.Attribute():
                return [item.attr]
            case ast.Call(func=ast.Attribute(value=subject)) if called_name(item) in KEEP_ITEMS:
                return [subject, *item.args[1:]]
            case ast.Call():
                return item.args if called_name(item) in KEEP_ITEMS else [item.func]
            case ast.BinOp() | ast.Compare() | ast.JoinedStr():
                return []
        parts = self.made_from(item)
        return [part for part in parts if not isinstance(part, (ast.Constant, ast.expr_context, ast.boolop))]
