"""Follows the script's strings to wherever they may end up.

It goes by names alone, whatever the scope or the order, and takes a variable, an attribute and a
function's result to be one place if they have one name. So it may find a string that can't get there.
"""

import ast
from collections import defaultdict

from analysis.call_graph import passed
from analysis.file_flow import STORE, defaults
from analysis.source import FUNCTIONS, called_name, own_nodes

# The results of these don't hold their arguments' text.
DROP_TEXT = {"bool", "float", "input", "int", "len", "open"}


class Strings:
    def __init__(self, source):
        self.values = defaultdict(list)  # The expressions that each name is given.
        self.functions = defaultdict(list)  # What a call of each name may run, and whether it has a `self`.
        for node in source.nodes:
            self.note_definition(node)
        for node in source.nodes:
            self.note_values(node)

    def note_definition(self, node):
        match node:
            case ast.FunctionDef() | ast.AsyncFunctionDef():
                self.functions[node.name].append((node, False))
            case ast.Assign(targets=[target, *_], value=ast.Lambda()):
                for name in holders(target):
                    self.functions[name].append((node.value, False))
            case ast.ClassDef():
                for method in own_nodes(node):
                    if isinstance(method, FUNCTIONS):
                        self.functions[node.name if method.name == "__init__" else method.name].append((method, True))

    def note_values(self, node):
        match node:
            case ast.Assign():
                self.give(node.targets, [node.value])
            case ast.AnnAssign() | ast.AugAssign() | ast.NamedExpr():
                self.give([node.target], [node.value])
            case ast.For() | ast.AsyncFor() | ast.comprehension():
                self.give([node.target], [node.iter])
            case ast.withitem():
                self.give([node.optional_vars], [node.context_expr])
            case ast.Match():
                self.give([part for case in node.cases for part in ast.walk(case.pattern)], [node.subject])
            case ast.Subscript(ctx=ast.Store()):
                self.give([node], [node.slice])
            case ast.Call():
                self.note_arguments(node)
            case ast.FunctionDef() | ast.AsyncFunctionDef():
                results = (ast.Return, ast.Yield, ast.YieldFrom)
                self.values[node.name] += [part for part in own_nodes(node) if isinstance(part, results)]
        if isinstance(node, (*FUNCTIONS, ast.Lambda)):
            for name, default in defaults(node).items():
                self.values[name].append(default)

    def note_arguments(self, call):
        if isinstance(call.func, ast.Attribute) and call.func.attr in STORE:
            self.give([call.func.value], [*call.args, *call.keywords])
        for function, has_self in self.functions.get(called_name(call), ()):
            for name, argument, _ in passed(function, ast.expr() if has_self else None, call.args, call.keywords):
                self.values[name].append(argument)

    def give(self, targets, values):
        for target in targets:
            for name in holders(target):
                self.values[name] += filter(None, values)

    def reaching(self, expressions):
        """The strings that the values of the expressions may be made from."""
        reached = list(expressions)
        seen = set(reached)
        for item in reached:
            new = [part for part in self.made_from(item) if part not in seen]
            seen.update(new)
            reached += new
        return [item for item in reached if isinstance(item, ast.Constant) and isinstance(item.value, str)]

    def made_from(self, item):
        """An item is an expression, or a name."""
        match item:
            case str():
                return self.values.get(item, ())
            case ast.Name():
                return [item.id]
            case ast.Attribute():
                return [item.value, item.attr]
            case ast.Subscript():
                return [item.value]
            case ast.Call() if called_name(item) in DROP_TEXT:
                return [item.func]
        return ast.iter_child_nodes(item)


def holders(target):
    """The names that hold whatever is stored in a target."""
    match target:
        case ast.Name(id=name) | ast.Attribute(attr=name):
            return [name]
        case ast.MatchAs(name=str(name)) | ast.MatchStar(name=str(name)) | ast.MatchMapping(rest=str(name)):
            return [name]
        case ast.Subscript() | ast.Starred():
            return holders(target.value)
        case ast.Tuple() | ast.List():
            return [name for part in target.elts for name in holders(part)]
    return []
