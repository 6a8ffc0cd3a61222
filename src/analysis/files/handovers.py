"""Finds where the script's own functions leave objects.

A *handover* is a Move that a call may make, of an object into its result, an argument or an outer variable.
Its paths start at RESULT, at a variable as the call began, or at something Made. To save time, what only
wraps an object is left out, and the caller takes the result to wrap each argument.
"""

import itertools
from collections import Counter, OrderedDict, defaultdict

from analysis.files import ties
from analysis.files.effects import Move
from analysis.files.paths import DEEP, RESULT, Entry, Made
from analysis.files.tracker import Tracker

# Each has the keys that a path may keep, and the most handovers that a function may then have. One that has
# more goes on to the next, so that recursion soon adds no more.
LIMITS = [(4, 16), (2, 24), (1, 64), (0, 0)]


class Handovers:
    def __init__(self, flow_of):
        self.flow_of = flow_of
        self.known = {}  # By function.
        self.at_calls = {}  # For each HandOver, its callees' handovers when it was last asked about, and its moves.

    def moves_at(self, call, is_result):
        """The moves of a HandOver. Each Tracker of its scope asks for them, and they only change in recursion."""
        of_callees = [self.of(callee.function) for callee in call.callees]
        made_from, moves = self.at_calls.get((call, is_result), (None, None))
        if made_from != of_callees:
            moves = ties.unique(in_callers_terms(call, is_result, of_callees))
            self.at_calls[call, is_result] = of_callees, moves
        return moves

    def of(self, function):
        if function not in self.known:
            self.find(function)
        return self.known[function]

    def find(self, function):
        """Finds those of all that it calls too. Each starts with none, and is followed until recursion adds no more."""
        self.known[function], order, callers = (), [function], defaultdict(list)
        for caller in order:
            for callee in self.flow_of(caller).hand_over_steps.by_callee:
                callers[callee].append(caller)
                if callee not in self.known:
                    self.known[callee] = ()
                    order.append(callee)

        pending, levels = OrderedDict.fromkeys(reversed(order)), Counter()
        while pending:
            scope, _ = pending.popitem(last=False)
            found = [*self.known[scope], *self.made_by(self.flow_of(scope))]
            for most_keys, most_handovers in LIMITS[levels[scope] :]:
                found = shortened(found, most_keys)
                if len(found) <= most_handovers or not most_keys:
                    break
                levels[scope] += 1
            if found != self.known[scope]:
                self.known[scope] = found
                pending.update(dict.fromkeys(callers[scope]))

    def made_by(self, flow):
        """One function's handovers, going by what's known so far of its callees'."""
        tracker, left = Tracker(flow, self, with_wrappers=False), {}

        def watch(step, state, moved):
            for root, new in moved.items():
                if name := name_outside(flow.namespace, root):
                    left[name] = ties.union(left.get(name, ties.NONE), new)

        leaving = [
            (move.source[0], *ties.joined(move.source[1:], (DEEP,)))
            for move in tracker.all_moves()
            if move.is_store or name_outside(flow.namespace, move.target[0])
        ]
        tracker.follow(leaving, watch)
        return as_moves(left, tracker)


def in_callers_terms(call, is_result, of_callees):
    for callee, handovers in zip(call.callees, of_callees):
        for handover in handovers:
            if (handover.target[0] == RESULT) == is_result:
                targets, sources = (call.paths_here(callee, path) for path in handover[:2])
                for target, source in itertools.product(targets, sources):
                    yield Move(target, source, is_store=not is_result and len(target) > 1)


def name_outside(namespace, root):
    """What a caller knows a root by, if anything. Assigning a parameter changes nothing for the caller."""
    if isinstance(root, Entry):
        return root.variable
    return root if root == RESULT else root not in namespace.parameters and namespace.outer_variable(root)


def as_moves(left, tracker):
    """Takes the ties that a function adds to each root that its caller knows."""
    moves, made = [], defaultdict(list)
    for name, known in left.items():
        for (where, keys), makers in known.items():
            for maker in tracker.makers_in(makers):
                if isinstance(maker, Entry):
                    moves.append(Move((name, *where), (maker.variable, *keys)))
                else:
                    made[maker].append(((name, *where), keys))
    for found in made.values():
        [first, *others] = {place for place, _ in found}
        if others:
            moves += [Move(place, (Made(None, None), *ties.cut(keys, 0))) for place, keys in found]
        elif len(first) == 1 and first[0] != RESULT:  # At any other place, it's known as a part of what holds it.
            moves.append(Move(first, (Made(None, first[0]),)))
    return moves


def shortened(moves, most_keys):
    return ties.unique(Move(*((path[0], *ties.cut(path[1:], most_keys)) for path in move[:2])) for move in moves)
