"""Adds the steps for a call of the script's own functions."""

import ast
from collections import defaultdict
from dataclasses import dataclass
from typing import NamedTuple

from analysis.call_graph import passed
from analysis.files.effects import FailCall, HandOver, Move, Moves, RunCall, Wrap
from analysis.files.namespace import Namespace
from analysis.files.paths import DEEP, RESULT, WRAPPED, Made, Temporary, is_variable
from analysis.source import defaults


class Callee(NamedTuple):
    """A function that a call may run. `bound` has what call_graph's `passed` yields for it."""

    function: ast.AST
    bound: list


@dataclass(eq=False)
class Call:
    namespace: Namespace  # The caller's.
    node: ast.expr  # The root of the result.
    callees: list
    places: dict  # The path by which the caller reaches each argument.
    is_caught: bool

    def paths_here(self, callee, path):
        """What one of a callee's paths may be in this call of it."""
        (function, bound), (root, *keys) = callee, path
        if root == RESULT or isinstance(root, Made):
            return [(self.node if root == RESULT else Made(self.node, root.variable), *keys)]
        owner, parameter = root
        if owner is not function:
            return [(self.namespace.root_of(root), *keys)]
        found = [(each, *keys) if is_sure else (each, DEEP) for name, each, is_sure in bound if name == parameter]
        default = defaults(function).get(parameter)
        has_object = default and not isinstance(default, ast.Constant)
        return found + [((self.namespace.graph.parents[function], default), *keys)] if has_object else found


def add_steps(flow, node, targets, arguments=(), keywords=(), called=None):
    """`targets` are as CallGraph gives them. `called` is the node of the function, unless that's a method."""
    callees = []
    for function, receiver in targets:
        named = [*keywords, *(pass_defaults(flow, called, function) if called else ())]
        callees.append(Callee(function, list(passed(function, receiver, arguments, named))))
    if not callees:
        return

    call = hand_over(flow, node, callees)
    flow.do(Moves([Move((node, WRAPPED), (argument,)) for argument in call.places if argument is not node]))
    step = flow.add_step()
    flow.written.update(place[0] for place in call.places.values())
    if call.is_caught or flow.scope is not flow.graph.top:
        flow.do(FailCall(call, step))
        flow.may_raise()
        flow.ends = [step]
    flow.do(RunCall(call, step))


def read_property(flow, node, getters):
    """Objects are followed through a property, but files aren't."""
    hand_over(flow, node, [Callee(getter, list(passed(getter, node.value, [], []))) for getter in getters])


def pass_defaults(flow, called, function):
    """Returns keyword arguments that stand for the defaults which the called value keeps."""
    keywords = [ast.keyword(name, Temporary()) for name in defaults(function)]
    for keyword in keywords:
        flow.do(Wrap((keyword.value,), (called, keyword.arg)))
    return keywords


def hand_over(flow, node, callees):
    places = {argument: flow.place(argument) for callee in callees for _, argument, _ in callee.bound}
    call = Call(flow.namespace, node, callees, places, is_caught=len(flow.catchers) > 1)
    steps = [flow.do(HandOver(call, is_result=False)), flow.do(HandOver(call, is_result=True))]
    flow.hand_over_steps.add(call, steps)
    return call


class HandOverSteps:
    """An index of a flow's HandOver steps, so that a Tracker only works out the moves of those that matter."""

    def __init__(self, namespace):
        self.graph, self.scope = namespace.graph, namespace.scope
        self.by_callee = defaultdict(list)
        self.by_part = defaultdict(list)  # By the call's node, and by each argument's.

    def add(self, call, steps):
        for callee in call.callees:
            self.by_callee[callee.function] += steps
        for part in {call.node, *call.places}:
            self.by_part[part] += steps

    def touching(self, root):
        """Those whose moves may start or end at a root."""
        if not isinstance(root, str) and not is_variable(root):
            return self.by_part.get(root, ())
        users = self.graph.indirect_users(self.graph.variable(self.scope, root) if isinstance(root, str) else root)
        return sorted(step for function in self.by_callee.keys() & users for step in self.by_callee[function])
