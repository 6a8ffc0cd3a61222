"""Finds what else gets a file that's put in a list or an object, as `b` does in `b = a; a.append(f)`.

Paths are as in grips.py, but may be vague. Here a state maps each root to its value's ties.
"""

import ast
from collections import Counter, defaultdict
from typing import NamedTuple

from analysis import grips, routes, ties
from analysis.ties import DEEP, ITSELF, WRAPPED

# The values of these are made elsewhere, or can't be given a file.
NOT_MAKERS = (ast.Name, ast.Attribute, ast.Constant, ast.JoinedStr, ast.withitem, ast.For, ast.AsyncFor, ast.Match)

MOST_PATHS = 32  # Past this many from one root, all of its parts are taken to matter.


class Former(NamedTuple):
    """A root for the values that a variable had before, which a split would keep under other names."""

    name: str


class Earlier(NamedTuple):
    """The maker of the objects that an expression made before its latest."""

    maker: ast.expr


class Move(NamedTuple):
    """The target may become the source's value. A store changes an object that others may hold too."""

    target: tuple
    source: tuple
    is_store: bool = False

    @property
    def container(self):
        return self.target if self.target[-1] == DEEP else self.target[: -2 if self.target[-1] == WRAPPED else -1]


def renew(state, maker):
    """An effect that moves no file, but says that an expression is about to make a new object."""
    return state


def link(state, *moves):
    """An effect that moves no file, but makes some moves at once."""
    return state


def find(flow, stores):
    """Takes pairs of a step and the path that it stores a file into. Maps each to the paths that may have that."""
    containers = defaultdict(list)
    for step, container in stores:
        containers[step].append(container)
    tracker = Tracker(flow, [container for _, container in stores])
    found = {store: set() for store in stores}

    def run(step, state):
        for container in containers.get(step, ()):
            found[step, container].update(tracker.sharers(state, container))
        return tracker.run(step, state)

    routes.follow(flow.steps, tracker.start(), run, merge)
    return found


class Tracker:
    """Follows the objects that some paths may lead to, and those that may hold them."""

    def __init__(self, flow, paths):
        self.flow = flow
        self.moves = {}
        for step, (effect, arguments) in flow.effects.items():
            if effect is grips.copy:
                self.moves[step] = [Move(*arguments)]
            elif effect is grips.wrap:
                self.moves[step] = [Move((*arguments[0], WRAPPED), arguments[1])]
            elif effect is link:
                self.moves[step] = arguments
        self.origins = origins_of([move for moves in self.moves.values() for move in moves], paths)

    def start(self):
        return {name: {name: ITSELF} for name in self.flow.parameters if name in self.origins}

    def ties_at(self, state, path):
        root = path[0]
        found = state.get(root, {})
        if root in self.origins and isinstance(root, ast.AST) and not isinstance(root, NOT_MAKERS):
            found = ties.union(found, {root: ITSELF})
        return found and ties.part(found, path[1:])

    def sharers(self, state, container):
        """Yields each path that may lead to the same object as this one."""
        wanted = ties.objects(self.ties_at(state, container))
        for root, known in state.items() if wanted else ():
            if not known.keys().isdisjoint(wanted.keys()):
                yield from ((root, *keys) for keys in ties.positions(known, wanted))

    def run(self, step, state):
        if step in self.moves:
            return self.make_moves(state, self.moves[step])
        match self.flow.effects.get(step):
            case effect, [maker] if effect is renew and maker in self.origins:
                return state | {root: aged(known, maker) for root, known in state.items() if maker in known}
            case grips.forget, [[root]] if root in state:
                rest = dict(state)
                known = rest.pop(root)
                return merge(rest, {Former(root): known}) if isinstance(root, str) else rest
            case grips.forget, [[root, *keys]] if root in state:
                return state | {root: ties.without(state[root], tuple(keys))}
            case grips.drop_expressions, _:
                return {root: known for root, known in state.items() if not isinstance(root, ast.expr)}
        return state

    def make_moves(self, state, moves):
        new = {}
        for move in moves:
            if not (moved := self.ties_at(state, move.source)):
                continue
            self.add(new, move.target[0], move.target[1:], moved)
            if move.is_store:
                keys = move.target[len(move.container) :] or (DEEP,)
                for root, *position in self.sharers(state, move.container):
                    self.add(new, root, ties.joined(tuple(position), keys), moved)
        return merge(state, new)

    def add(self, state, root, keys, moved):
        state[root] = ties.union(state.get(root, {}), ties.under(keys, moved))


def aged(known, maker):
    rest = dict(known)
    return ties.union(rest, {Earlier(maker): rest.pop(maker)})


def merge(state, other):
    changed = {}
    for root, new in other.items():
        known = state.get(root)
        if known is not new and (both := ties.union(known, new)) is not known:
            changed[root] = both
    return state | changed if changed else state


def origins_of(moves, paths):
    """The roots whose values the paths may lead to or into, and the same for any object that those are stored in."""
    into, out_of = defaultdict(list), defaultdict(list)
    for move in moves:
        into[move.target[0]].append(move)
        out_of[move.source[0]].append(move)

    counts, seen, holders, pending = Counter(), set(), set(), list(paths)
    while pending:
        path = pending.pop()
        root, keys = path[0], path[1:] if counts[path[0]] < MOST_PATHS else (DEEP,)
        if (root, keys) in seen:
            continue
        seen.add((root, keys))
        counts[root] += 1
        for target, source, _ in into[root]:
            if WRAPPED not in target and (rest := ties.way(target[1:], keys)) is not None:
                pending.append((source[0], *ties.joined(source[1:], rest)))
        for target, source, _ in out_of[root] if keys else ():  # A part may be stored under another name.
            if not ties.is_vague(target) and (rest := ties.way(source[1:], keys)):
                pending.append((target[0], *ties.joined(target[1:], rest)))

        reached = [root]
        for holder in reached:
            if holder not in holders:
                holders.add(holder)
                reached += [move.target[0] for move in out_of[holder]]
                pending += [move.container for move in out_of[holder] if move.is_store]
    return counts.keys()
