"""Finds the top-level variables for which nested code may find a builtin, or a name from `import *`."""

import ast
from collections import defaultdict
from typing import NamedTuple

from analysis import routes
from analysis.flow import FlowBuilder
from stet import Pin


def find(source, top, variables, builtins):
    """Takes the block of the top level, and the uses of each of its variables. Maps some of their names to a pin."""
    with_builtin = set(variables) if source.may_add_builtins() else variables.keys() & builtins
    at_risk = variables if "*" in source.imports else with_builtin
    bits = {name: 1 << number for number, name in enumerate(at_risk)}

    pins, readers = {}, defaultdict(int)
    for name in at_risk:
        for use in variables[name]:
            for outermost in use.block.nested_in(top)[-1:]:
                if use.is_read:
                    readers[outermost.node] |= bits[name]
                if name in with_builtin and is_deletion(use.node):
                    pins[name] = Pin.builtin

    if readers:
        found = Definitions(source, bits, builtins, readers).fallbacks()
        pins |= {name: pin for pin, names in found.items() for name, bit in bits.items() if names & bit}
    return pins


def is_deletion(node):
    return isinstance(node, ast.ExceptHandler) or isinstance(getattr(node, "ctx", None), ast.Del)


class State(NamedTuple):
    """Each field has a bit for each variable, since copying sets at every step would take quadratic time."""

    read: int = 0  # Some code that reads it has been defined, and may run at any moment.
    builtin: int = 0
    starred: int = 0

    def merge(self, other):
        merged = State(*(mine | theirs for mine, theirs in zip(self, other)))
        return self if merged == self else merged


class Definitions(FlowBuilder):
    """The top level's flow, with a step for the definition of each of the readers."""

    def __init__(self, source, bits, builtins, readers):
        super().__init__(source, {}, set(bits))
        self.bits, self.readers = bits, readers
        self.assignments, self.definitions = {}, {}
        self.inherit(source.tree, builtins)
        self.visit_all(source.tree.body)

    def assign(self, node, name, pin=None):
        if name in self.variables:
            self.assignments[len(self.steps)] = self.bits[name], pin
        super().assign(node, name, pin)

    def visit(self, node):
        super().visit(node)
        if node in self.readers:
            step = self.add_step()
            self.definitions[step] = self.readers[node]
            for catcher in self.catchers:
                catcher.append(step)

    def fallbacks(self):
        found = {Pin.builtin: 0, Pin.starred: 0}

        def run(step, state):
            bit, pin = self.assignments.get(step, (0, None))
            state = State(
                state.read | self.definitions.get(step, 0),
                state.builtin | bit if pin == Pin.builtin else state.builtin & ~bit,
                state.starred | bit if pin == Pin.starred else state.starred & ~bit,
            )
            found[Pin.builtin] |= state.read & state.builtin
            found[Pin.starred] |= state.read & state.starred
            return state

        routes.follow(self.steps, State(), run, State.merge)
        return found
