"""Carries ties along every route through one scope, to tell which of its roots have the same objects."""

import ast
import itertools
from collections import Counter, defaultdict
from typing import NamedTuple

from analysis import routes
from analysis.files import ties
from analysis.files.effects import Copy, DropExpressions, Forget, HandOver, Move, Moves, Renew, Wrap
from analysis.files.paths import DEEP, WRAPPED, Entry, Former, Made, is_vague

# The values of these are made elsewhere, or can't be given a file.
NOT_MAKERS = (ast.Name, ast.Attribute, ast.Constant, ast.JoinedStr, ast.withitem, ast.For, ast.AsyncFor, ast.Match)

# Past this many of a root's parts that matter, all of them are taken to, which saves time.
MOST_PATHS = 32


class Earlier(NamedTuple):
    """The maker of the objects that an expression made before its latest."""

    maker: ast.expr


class Tracker:
    """To save time, it leaves out the objects that can't matter to the paths that it's asked about."""

    def __init__(self, flow, handovers, with_wrappers):
        self.flow, self.handovers, self.with_wrappers = flow, handovers, with_wrappers
        self.bits = {}  # Each maker's.
        self.origins = Counter()  # The roots whose objects are followed, and by how many paths they matter.
        self.moves = {}  # By step.
        self.later = {}  # By step, each HandOver whose moves haven't been needed yet.
        self.into, self.out_of = defaultdict(list), defaultdict(list)
        for step, effect in flow.effects.items():
            match effect:
                case Copy(target, source):
                    self.add_moves(step, [Move(target, source)])
                case Wrap(target, source):
                    self.add_moves(step, [Move((*target, WRAPPED), source)])
                case Moves(moves):
                    self.add_moves(step, moves)
                case HandOver():
                    self.later[step] = effect

    def add_moves(self, step, moves):
        self.moves[step] = [move for move in moves if self.with_wrappers or WRAPPED not in move.target]
        for move in self.moves[step]:
            self.into[move.target[0]].append(move)
            self.out_of[move.source[0]].append(move)

    def find_later_moves(self, steps):
        for step in steps:
            if step in self.later:
                self.add_moves(step, self.handovers.moves_at(*self.later.pop(step)))

    def all_moves(self):
        self.find_later_moves(list(self.later))
        return itertools.chain(*self.moves.values())

    def find_origins(self, paths):
        """Finds the roots whose values the paths may lead to or into, and the same for what those are stored in."""
        seen, holders, pending = set(), set(), list(paths)
        while pending:
            path = pending.pop()
            root, keys = path[0], path[1:] if self.origins[path[0]] < MOST_PATHS else (DEEP,)
            if (root, keys) in seen:
                continue
            seen.add((root, keys))
            self.origins[root] += 1

            reached = [root]
            for holder in reached:
                if holder not in holders:
                    holders.add(holder)
                    self.find_later_moves(self.flow.hand_over_steps.touching(holder) if self.later else ())
                    reached += [move.target[0] for move in self.out_of[holder]]
                    pending += [move.target[:-1] for move in self.out_of[holder] if move.is_store]

            for target, source, _ in self.into[root]:
                if WRAPPED not in target and (rest := ties.way(target[1:], keys)) is not None:
                    pending.append((source[0], *ties.joined(source[1:], rest)))
            for target, source, _ in self.out_of[root] if keys else ():  # A part may be stored under another name.
                if not is_vague(target) and (rest := ties.way(source[1:], keys)):
                    pending.append((target[0], *ties.joined(target[1:], rest)))

    def follow(self, paths, watch):
        """Follows the objects that the paths may lead to. `watch` is given each step, its state and its `moved`."""

        def run(step, state):
            moved = self.moved(state, step) if step in self.moves else {}
            watch(step, state, moved)
            return state.add(moved) if moved else self.run(step, state)

        self.find_origins(paths)
        start = {}
        for root in self.origins:
            if variable := self.flow.namespace.outer_variable(root):
                start[root] = start[Entry(variable)] = ties.to(self.bit(Entry(variable)))
        if self.origins:
            routes.follow(self.flow.steps[: self.flow.raising_step], State(start, {}), run, State.merge)

    def bit(self, maker):
        return self.bits.get(maker) or self.bits.setdefault(maker, 1 << len(self.bits))

    def makers_in(self, bits):
        return [maker for maker, digit in zip(self.bits, reversed(f"{bits:b}")) if digit == "1"]

    def ties_at(self, state, path):
        root = path[0]
        found = state.get(root)
        if root in self.origins and isinstance(root, (ast.AST, Made)) and not isinstance(root, NOT_MAKERS):
            found = ties.union(found, ties.to(self.bit(root)))
        return found and ties.part(found, path[1:])

    def sharers(self, state, container):
        """Pairs each root that may have the object at a path with all the keys that may lead to it from there."""
        wanted = ties.objects(self.ties_at(state, container))
        return [(root, ties.positions(known, wanted)) for root, known in state.holders(wanted.makers)]

    def run(self, step, state):
        match self.flow.effects.get(step):
            case Renew(maker) if maker in self.bits:
                latest, earlier = self.bit(maker), self.bit(Earlier(maker))
                aged = {root: ties.renamed(known, latest, earlier) for root, known in state.holders(latest)}
                return state.replace(aged)
            case Forget([root, *keys]) if known := state.get(root):
                rest = state.replace({root: ties.without(known, tuple(keys))})
                return rest.add({Former(root): known}) if isinstance(root, str) and not keys else rest
            case DropExpressions():
                return State(state.lasting, {})
        return state

    def moved(self, state, step):
        """The ties that a step's moves add to each root."""
        new, stored, at_sources = {}, {}, {}

        def add(found, name, keys, more):
            found[name] = ties.union(found.get(name, ties.NONE), ties.under(keys, more))

        for move in self.moves[step]:
            if move.source not in at_sources:
                at_sources[move.source] = self.ties_at(state, move.source)
            if moved := at_sources[move.source]:
                add(new, move.target[0], move.target[1:], moved)
                if move.is_store:
                    add(stored, move.target[:-1], move.target[-1:], moved)
                if move.is_store and move.target[-1] == DEEP:  # Any part of the container may have it too.
                    add(stored, move.target, (DEEP,), moved)
        if not stored:
            return new

        # One step's containers are mostly the same objects, and adding the same ties again would change nothing.
        shared = [(sharer, more) for container, more in stored.items() for sharer in self.sharers(state, container)]
        given = ties.unique((root, keys, more) for (root, positions), more in ties.unique(shared) for keys in positions)
        for root, keys, more in given:
            if not is_vague(keys) or (isinstance(root, Entry) and WRAPPED not in keys):
                add(new, root, keys, more)
            elif self.with_wrappers:  # Letting all of these lead to it would soon tie everything together.
                add(new, root, (*keys[:-1], WRAPPED), more)
        return new


class State(NamedTuple):
    """Each root's ties. Those of expressions change at most steps, so they're kept apart from the many others."""

    lasting: dict
    passing: dict  # The expressions'.

    def get(self, root):
        return (self.passing if isinstance(root, ast.expr) else self.lasting).get(root, ties.NONE)

    def holders(self, makers):
        """Each root that's tied to one of the makers, with its ties."""
        roots = itertools.chain(self.lasting.items(), self.passing.items()) if makers else ()
        return [(root, known) for root, known in roots if makers & known.makers]

    def replace(self, changed):
        lasting, passing = {}, {}
        for root, known in changed.items():
            (passing if isinstance(root, ast.expr) else lasting)[root] = known
        return State(updated(self.lasting, lasting), updated(self.passing, passing)) if changed else self

    def add(self, new):
        """It returns the state itself if nothing is new."""
        unions = ((root, ties.union(self.get(root), more)) for root, more in new.items() if more)
        return self.replace({root: both for root, both in unions if both is not self.get(root)})

    def merge(self, other):
        return self.add(differences(self.lasting, other.lasting) | differences(self.passing, other.passing))


def updated(roots, changed):
    """Leaves out a root that's left with no ties."""
    roots = roots | changed if changed else roots
    for root, known in changed.items():
        if not known:
            del roots[root]
    return roots


def differences(roots, others):
    return {} if roots is others else {root: known for root, known in others.items() if roots.get(root) is not known}
