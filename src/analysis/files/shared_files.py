"""Carries files between the scopes that share a variable."""

from collections import defaultdict

from analysis.files import grips
from analysis.files.paths import Outer, is_exact


class SharedFiles:
    def __init__(self, graph, revisit):
        """`revisit` is given the scopes that have more to go on."""
        self.graph, self.revisit = graph, revisit
        self.put = defaultdict(set)  # For each variable: a scope that puts a file in it, where, and if directly.

    def note(self, flow, state):
        """Remembers the files that a scope's state has in shared variables."""
        namespace = flow.namespace
        for name in state.keys() & namespace.shared.keys():
            if namespace.is_outer_name(name) and name not in flow.written:
                continue  # It only shares an object with what got the file, so its owner hears from the summary.
            variable = namespace.shared[name]
            held = {(flow.scope, grip.holder, grip.is_direct) for grip in state[name]}
            if not held <= self.put[variable]:
                self.put[variable] |= held
                self.revisit(self.graph.users[variable] - ({flow.scope} & {variable[0]}))

    def read(self, namespace, state, node):
        """Other scopes may run at any time, so whatever they ever put in the variable may be there."""
        variable = namespace.shared[node.id]
        for scope, holder, is_direct in self.put[variable]:
            if not scope is namespace.scope is variable[0]:
                grip = grips.grip_at((node, *holder[1:]), is_direct, [holder] if is_direct else [])
                state = grips.add({node.id: set()} | state, [grip])
        return state

    def closable_by(self, namespace):
        """Yields the files that a function could close by naming another scope's variable."""
        for owner, name in namespace.shared.values():
            for _, holder, is_direct in self.put[owner, name] if owner is not namespace.scope else ():
                if is_direct and is_exact(holder):
                    yield Outer(owner, holder)
