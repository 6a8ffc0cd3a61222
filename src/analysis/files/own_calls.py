"""Describes a scope's calls of the script's own functions."""

import ast
from dataclasses import dataclass
from typing import NamedTuple

from analysis.files.namespace import Namespace
from analysis.files.paths import DEEP, RESULT, Made
from analysis.source import defaults


class Callee(NamedTuple):
    """A function that a call may run. `bound` has what call_graph's `passed` yields for it."""

    function: ast.AST
    bound: list


@dataclass(eq=False)
class Call:
    namespace: Namespace  # The caller's.
    node: ast.expr  # The root of the result.
    callees: list
    places: dict  # The path by which the caller reaches each argument.
    is_caught: bool

    def paths_here(self, callee, path):
        """What one of a callee's paths may be in this call of it."""
        (function, bound), (root, *keys) = callee, path
        if root == RESULT or isinstance(root, Made):
            return [(self.node if root == RESULT else Made(self.node, root.variable), *keys)]
        owner, parameter = root
        if owner is not function:
            return [(self.namespace.root_of(root), *keys)]
        found = [(each, *keys) if is_sure else (each, DEEP) for name, each, is_sure in bound if name == parameter]
        default = defaults(function).get(parameter)
        has_object = default and not isinstance(default, ast.Constant)
        return found + [((self.namespace.graph.parents[function], default), *keys)] if has_object else found
