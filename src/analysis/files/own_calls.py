"""Describes a scope's calls of the script's own functions."""

import ast
from collections import defaultdict
from dataclasses import dataclass
from typing import NamedTuple

from analysis.files.namespace import Namespace
from analysis.files.paths import DEEP, RESULT, Made, is_variable
from analysis.source import defaults


class Callee(NamedTuple):
    """A function that a call may run. `bound` has what call_graph's `passed` yields for it."""

    function: ast.AST
    bound: list


@dataclass(eq=False)
class Call:
    namespace: Namespace  # The caller's.
    node: ast.expr  # The root of the result.
    callees: list
    places: dict  # The path by which the caller reaches each argument.
    is_caught: bool

    def paths_here(self, callee, path):
        """What one of a callee's paths may be in this call of it."""
        (function, bound), (root, *keys) = callee, path
        if root == RESULT or isinstance(root, Made):
            return [(self.node if root == RESULT else Made(self.node, root.variable), *keys)]
        owner, parameter = root
        if owner is not function:
            return [(self.namespace.root_of(root), *keys)]
        found = [(each, *keys) if is_sure else (each, DEEP) for name, each, is_sure in bound if name == parameter]
        default = defaults(function).get(parameter)
        has_object = default and not isinstance(default, ast.Constant)
        return found + [((self.namespace.graph.parents[function], default), *keys)] if has_object else found


class HandOverSteps:
    """An index of a flow's HandOver steps, so that a Tracker only works out the moves of those that matter."""

    def __init__(self, namespace):
        self.graph, self.scope = namespace.graph, namespace.scope
        self.by_callee = defaultdict(list)
        self.by_part = defaultdict(list)  # By the call's node, and by each argument's.

    def add(self, call, steps):
        for callee in call.callees:
            self.by_callee[callee.function] += steps
        for part in {call.node, *call.places}:
            self.by_part[part] += steps

    def touching(self, root):
        """Those whose moves may start or end at a root."""
        if not isinstance(root, str) and not is_variable(root):
            return self.by_part.get(root, ())
        users = self.graph.indirect_users(self.graph.variable(self.scope, root) if isinstance(root, str) else root)
        return sorted(step for function in self.by_callee.keys() & users for step in self.by_callee[function])
