"""Changes a caller's grips as its callees' summaries say."""

import ast
from collections import defaultdict

from analysis.files import grips
from analysis.files.paths import RESULT, Argument, Reached, Temporary


class Caller:
    """Runs one scope's calls of the script's own functions. A call's `step` is the one at which it stores files."""

    def __init__(self, search, namespace, sharers):
        self.search, self.graph = search, search.graph
        self.namespace, self.sharers = namespace, sharers

    def run(self, state, call, step, is_raising=False):
        """Returns the state after the call."""
        arrivals, new, closed = Arrivals(call), [], []
        for callee in call.callees:
            given = self.give_arguments(state, callee)
            if left := self.left_by(callee.function, call, is_raising):
                inner = self.search.flow(callee.function).namespace
                new += translated(left, given, arrivals.roots_for(callee, inner, left))
            closed.append(self.closed_by(callee.function, call, given))
        if not state and not new:
            return state

        state = grips.merge(state, {alias[0]: set() for grip in new for alias in grip.aliases})
        state = grips.add(state, new)
        state = self.close(state, call, set.intersection(*closed))
        state = self.doubt(state, call, arrivals.waiting_roots())
        return arrivals.deliver(state, self.sharers, step)

    def run_failing(self, state, call, step):
        """The same, for when the call raises an exception. It's empty if that leaves no more open than a return."""
        summaries = [self.search.summaries[callee.function] for callee in call.callees]
        leaves_more = any(grips.merge(each.left, each.raised) is not each.left for each in summaries if each.raised)
        after = self.run(state, call, step, is_raising=True) if leaves_more else {}
        if call.is_caught:
            return after

        # The scope ends here, so all that matters is what it leaves in its callers' objects.
        parameters = self.namespace.parameters
        kept = {root: held for root, held in after.items() if isinstance(root, Reached) or root in parameters}
        return dict.fromkeys(after, set()) | kept

    def give_arguments(self, state, callee):
        """Maps each Argument that the function is given to the grips that it stands for."""
        summary, given = self.search.summaries[callee.function], defaultdict(list)
        for name, argument, is_sure in callee.bound:
            for grip, rest, is_direct in grips.inside(state, (argument,)):
                if name == "self" and is_direct and not rest:
                    continue  # A file's own methods aren't the script's.
                given[Argument((name, *rest), is_direct) if is_sure else Argument((name,), False)].append(grip)
        if not summary.arguments.issuperset(given):
            summary.arguments.update(given)
            self.search.revisit([callee.function])
        return given

    def left_by(self, function, call, is_raising):
        """The grips that a function leaves, in its own terms."""
        summary = self.search.summaries[function]
        left = set().union(*summary.left.values())
        for root, held in summary.raised.items():
            # A context manager's cleanup may fail before its close, which only matters if the script goes on.
            if call.is_caught if root == RESULT else is_raising or not self.search.flow(function).runs_at_once:
                left |= held
        return left

    def closed_by(self, function, call, given):
        """The caller's paths whose files a function is sure to close."""
        summary = self.search.summaries[function]
        closed = {grip.holder for argument in summary.closed for grip in given[argument]}
        if isinstance(call.node, ast.Call) and isinstance(call.node.func, ast.Name):
            closed.update(outer.holder for outer in summary.outers_closed(self.namespace))
        return closed

    def close(self, state, call, paths):
        for path in paths:
            if self.surely_calls_own(call.node, path):
                state = grips.close(state, path)
        return state

    def surely_calls_own(self, node, path):
        """Whether the file at this path was given to the script's own code, and not to something of the same name."""
        match node:
            case ast.Call(func=ast.Name()):
                return node.func not in self.graph.unsure_reads
            case ast.Call(func=ast.Attribute(value=subject)) if subject is not path[0]:
                return False
        return len(path) > 1 and path[1] in self.search.source.assigned_attributes - self.graph.outside_attributes

    def doubt(self, state, call, spared_roots):
        """An alias can't be trusted if the call may have replaced one of its attributes, or its variable."""
        changed = set().union(*(self.graph.changes(callee.function) for callee in call.callees))
        if not changed:
            return state
        return grips.doubt(state, lambda path: path[0] not in spared_roots and not changed.isdisjoint(path))


class Arrivals:
    """The files that one call leaves with its caller.

    Those for each destination wait at a root of their own, so that the call's closes and doubts come first.
    """

    def __init__(self, call):
        self.call = call
        self.for_places = defaultdict(Temporary, {(call.node,): call.node})
        self.for_containers = defaultdict(Temporary)  # By container, its place, and if `for_places` has them too.

    def roots_for(self, callee, inner, left):
        """Maps the roots of a callee's grips to those where they wait, and whether each is surely the same value.

        `inner` is the callee's namespace.
        """
        call, roots = self.call, defaultdict(list, {RESULT: [(self.call.node, True)]})
        for name, argument, is_sure in callee.bound:
            roots[name].append((self.for_places[call.places[argument]], is_sure))
        for root in {path[0] for grip in left for path in [grip.holder, *grip.aliases]}:
            if isinstance(root, Reached):
                owner, name = root.variable
                is_in_parameter = owner is callee.function and name not in inner.assigned
                for first, *keys in call.paths_here(callee, (root.variable, *root.keys)):
                    place = (*call.places.get(first, (first,)), *keys)
                    roots[root].append((self.for_containers[(first, *keys), place, is_in_parameter], True))
            elif inner.is_outer_name(root) and call.namespace.shared.get(root) == inner.shared[root]:
                roots[root].append((self.for_places[root,], True))
        return roots

    def waiting_roots(self):
        return {*self.for_places.values(), *self.for_containers.values()} - {self.call.node}

    def deliver(self, state, sharers, step):
        waiting = self.waiting_roots()
        state = self.fill_containers(state, sharers, step)
        for place, root in self.for_places.items():
            if root in waiting and root in state:
                state = grips.copy({place[0]: set()} | state, place, (root,))
        return grips.forget_roots(state, waiting)

    def fill_containers(self, state, sharers, step):
        served = defaultdict(set)  # The paths that have each lot of files, since containers' sharers overlap.
        for (container, place, is_in_parameter), root in self.for_containers.items():
            if files := frozenset((grip.holder[1:], grip.aliases, grip.is_direct) for grip in state.get(root, ())):
                for paths in sharers.of(step, container, place), set() if is_in_parameter else {place}:
                    state = grips.give(state, paths - served[files], [], (root,))
                    served[files] |= paths
        return state


def translated(left, given, roots):
    """Yields a function's grips in its caller's terms. `roots` says what its result and parameters may be there."""
    for grip in left:
        arguments = [root for root, *_ in grip.aliases if isinstance(root, Argument)]
        aliases = {(root, *alias[1:]) for alias in grip.aliases for root, is_sure in roots[alias[0]] if is_sure}
        for known in [each.aliases for each in given[arguments[0]]] if arguments else [set()]:
            for root, is_sure in roots[grip.holder[0]]:
                holder = (root, *grip.holder[1:]) if is_sure else (root,)
                yield grips.grip_at(holder, is_sure and grip.is_direct, aliases | known)
