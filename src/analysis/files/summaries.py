"""Sums up what a function does with files, so that a call needn't follow its body again."""

from collections import Counter
from dataclasses import dataclass, field

from analysis.files import grips
from analysis.files.grips import Grip
from analysis.files.paths import DEEP, INPUT, RESULT, Argument, Outer, Reached

# If a function gives files to more objects than this in one variable, they're no longer told apart, so that
# recursion soon adds no more.
MOST_REACHED = 4


@dataclass
class Summary:
    arguments: set = field(default_factory=set)  # Each Argument that some caller passes.
    closed: set = field(default_factory=set)  # Each Argument and Outer that's closed whenever it returns.
    left: dict = field(default_factory=dict)  # A state, of the files that it puts in its result and others' objects.
    raised: dict = field(default_factory=dict)  # The same, for when it raises an exception.

    def outers_closed(self, caller):
        """Takes the caller's namespace, and leaves out a variable whose name means another one there."""
        outers = [each for each in self.closed if isinstance(each, Outer)]
        return [outer for outer in outers if caller.graph.variable(caller.scope, outer.holder[0])[0] is outer.owner]


class Summarizer:
    """Keeps one scope's summary up to date as the scope is followed, from `begin` to `finish`."""

    def __init__(self, search, flow):
        self.search, self.flow, self.namespace = search, flow, flow.namespace
        self.summary = search.summaries[flow.scope]
        self.given = set()  # Each Argument and Outer that it began with.
        self.open_at_returns = []

    def begin(self):
        """Returns the state as a call begins."""
        outers = set(self.outer_files()) if self.flow.runs_at_once else set()
        self.given, self.open_at_returns = self.summary.arguments | outers, []
        start = []
        for argument in self.summary.arguments:
            grip = grips.grip_at(argument.holder, argument.is_direct, [(argument,)])
            start += [grip, Grip((argument,), grip.aliases)]
        start += [Grip((outer,), frozenset([outer.holder])) for outer in outers]
        return grips.add({outer.holder[0]: set() for outer in outers}, start)

    def outer_files(self):
        """Yields the files in other scopes' variables that a call of this function might close."""
        yield from self.search.shared_files.closable_by(self.namespace)
        for callee in self.search.graph.callees[self.flow.scope]:
            closed = self.search.summaries[callee].outers_closed(self.namespace)
            yield from (outer for outer in closed if outer.owner is not self.flow.scope)

    def finish(self):
        if self.flow.runs_at_once and self.open_at_returns:
            if closed := self.given.difference(*self.open_at_returns) - self.summary.closed:
                self.summary.closed |= closed
                self.search.reconsider_callers(self.flow.scope)

    def note_return(self, state):
        self.open_at_returns.append({root for root in state if state[root]})
        self.summary.left = self.extended(self.summary.left, state, has_result=True)
        return state

    def note_yield(self, state):
        """A generator that's waiting holds all that its function does."""
        for root in state:
            state = grips.wrap(state, (RESULT, INPUT), (root,))
        self.summary.left = self.extended(self.summary.left, state, has_result=True)
        return state

    def note_raise(self, state):
        # A context manager has handed over its result by the time that its cleanup fails.
        self.summary.raised = self.extended(self.summary.raised, state, has_result=self.flow.is_manager)
        return state

    def extended(self, known, state, has_result):
        """Adds the state's grips that outlast the call to those known. If any is new, callers are followed again."""
        left = [*(state.get(RESULT, ()) if has_result else ()), *self.put_in_parameters(state)]
        roots = {RESULT, *self.summary.arguments, *self.namespace.parameters} - self.namespace.assigned
        left = [grips.known_by(grip, roots.__contains__) for grip in left]
        both = grips.add(known, [*left, *self.put_in_outer_objects(state, known, roots)])
        if both is not known:
            self.search.revisit(self.search.graph.callers[self.flow.scope])
        return both

    def put_in_parameters(self, state):
        """Yields the grips of the parameters that still have their arguments, apart from those that they came with."""
        for name in set(self.namespace.parameters) - self.namespace.assigned:
            for grip in state.get(name, ()):
                if not any(isinstance(root, Argument) and root.holder == grip.holder for root, *_ in grip.aliases):
                    yield grip

    def put_in_outer_objects(self, state, known, roots):
        """Yields the grips of the objects that came from outside, with the aliases that a caller can use."""

        def is_known_outside(root):
            return root in roots or self.namespace.is_outer_name(root)

        counts = Counter(root.variable for root in {*state, *known} if isinstance(root, Reached))
        for root, held in state.items():
            for grip in held if isinstance(root, Reached) else ():
                if counts[root.variable] > MOST_REACHED:
                    grip = Grip((Reached(root.variable, (DEEP,)),), grip.aliases - {grip.holder})
                yield grips.known_by(grip, lambda other: other == root or is_known_outside(other))
