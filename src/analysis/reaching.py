"""Asks what may reach the reads of a few variables, where the answer is needed before lives are found."""

from analysis import routes
from analysis.flow import FlowBuilder
from analysis.source import FUNCTIONS


def reached(source, scope, names, matters):
    """Maps each of the scope's own reads of the names to whether an assignment that matters can reach it.

    `matters` is given the node that assigns, or the scope itself for the start, when there's no value yet.
    """
    flow = Mentions(source, scope, names)
    found = {node: False for node, _ in flow.reads.values()}

    def run(step, state):
        if step in flow.reads:
            node, name = flow.reads[step]
            found[node] |= name in state
        elif step in flow.assignments:
            node, name = flow.assignments[step]
            return state | {name} if matters(node) else state - {name}
        return state

    start = set(names) if matters(scope) else set()
    routes.follow(flow.steps, start, run, lambda known, new: known if new <= known else known | new)
    return found


class Mentions(FlowBuilder):
    """A flow that remembers the node and the name of each step."""

    def __init__(self, source, scope, names):
        super().__init__(source, {}, set(names))
        self.reads, self.assignments = {}, {}
        if isinstance(scope, FUNCTIONS):
            self.receive(scope.args)
        self.visit_all(scope.body)

    def read(self, node, name, pin=None):
        if name in self.variables:
            self.reads[len(self.steps)] = node, name
        super().read(node, name, pin)

    def assign(self, node, name, pin=None):
        if name in self.variables:
            self.assignments[len(self.steps)] = node, name
        super().assign(node, name, pin)
