"""Finds what else gets a file that's put in a list or an object, as `b` does in `b = a; a.append(f)`."""

import ast
from collections import defaultdict
from typing import NamedTuple

from analysis import grips, routes


class Former(NamedTuple):
    """A root for the values that a variable had before, which a split would keep under other names."""

    name: str


class Earlier(NamedTuple):
    """The objects that an expression made before its latest."""

    maker: ast.expr


def renew(state, maker):
    """An effect that moves no file, but says that an expression is about to make a new object."""
    return state


def link(state, target, source):
    """An effect that moves no file, but says that the target may reach the source."""
    return state


def find(flow, containers):
    """Given the expression that each of some steps stores into, returns the other roots that may reach it."""
    origins = origins_of(flow, containers.values())
    found = {step: set() for step in containers}

    # Here a state maps each root to the expressions and parameters whose values it may reach.
    def run(step, state):
        if step in containers:
            root = containers[step]
            own = state.get(root, ())
            found[step].update(other for other in state if other != root and not state[other].isdisjoint(own))
        match flow.effects.get(step):
            case effect, [[target, *_], [source, *_]] if effect in (grips.copy, grips.wrap, link):
                made = {source} if source in origins and isinstance(source, ast.expr) else set()
                if reached := made.union(state.get(source, ())):
                    return state | {target: reached.union(state.get(target, ()))}
            case effect, [maker] if effect is renew and maker in origins:
                holders = [root for root, reached in state.items() if maker in reached]
                return state | {root: state[root] - {maker} | {Earlier(maker)} for root in holders}
            case grips.forget, [[root]] if root in state:
                rest = {other: reached for other, reached in state.items() if other != root}
                return merge(rest, {Former(root): state[root]}) if isinstance(root, str) else rest
            case grips.drop_expressions, _:
                return {root: reached for root, reached in state.items() if not isinstance(root, ast.expr)}
        return state

    routes.follow(flow.steps, {name: {name} for name in flow.parameters if name in origins}, run, merge)
    return found


def merge(state, other):
    new = {root: reached for root, reached in other.items() if not reached <= state.get(root, set())}
    return state | {root: reached.union(state.get(root, ())) for root, reached in new.items()} if new else state


def origins_of(flow, containers):
    """The roots whose values the changed objects may be, or be part of."""
    copies = defaultdict(list)
    for effect, arguments in flow.effects.values():
        if effect is grips.copy:
            copies[arguments[0][0]].append(arguments)

    seen, pending = set(), [(container, False) for container in containers]
    while pending:
        root, is_part = entry = pending.pop()
        if entry not in seen:
            seen.add(entry)
            sources = [source for target, source in copies[root] if is_part or len(target) == 1]
            pending.extend((source[0], is_part or len(source) > 1) for source in sources)
    return {root for root, _ in seen}
