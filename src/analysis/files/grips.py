"""What may hold a written file that's still open, at one point in a scope.

A *state* maps each root to its grips. It may have a grip that no run has, but must never lack one.
Every alias's root is in the state too, so that work on any other root can be skipped. The functions
here return a new state, and leave the one that they're given as it was.
"""

import ast
from typing import NamedTuple

from analysis.files.paths import INEXACT, LONGEST_PATH, is_exact, is_vague, is_within, may_find_file

PLAIN_ATTRIBUTES = {"closed", "encoding", "mode", "name"}  # These parts of a file don't keep it open.

# Past this, a root's grips become one vague grip, so that following a loop comes to an end. None is ever dropped.
MOST_GRIPS = 32


class Grip(NamedTuple):
    """On some route, a file is at or inside `holder`, and on that route each of `aliases` is that very file."""

    holder: tuple
    aliases: frozenset

    @property
    def is_direct(self):
        return self.holder in self.aliases


def grip_at(holder, is_direct, aliases=frozenset()):
    aliases = frozenset(filter(is_exact, aliases))
    if len(holder) > LONGEST_PATH:
        return Grip(holder[:LONGEST_PATH], aliases)
    return Grip(holder, aliases | {holder} if is_direct else aliases)


def known_by(grip, is_kept):
    """The grip with only the aliases whose roots are kept."""
    return Grip(grip.holder, frozenset(alias for alias in grip.aliases if is_kept(alias[0])))


def add(state, grips):
    by_root = {}
    for grip in grips:
        by_root.setdefault(grip.holder[0], set()).add(grip)
    return merge(state, by_root)


def merge(state, other):
    """Allows the routes of both. It returns `state` itself if the other adds nothing."""
    changed = {}
    for root, grips in other.items():
        known = state.get(root)
        if known is not grips and known != grips and (both := simplest({*grips, *(known or ())})) != known:
            changed[root] = both
    return state | changed if changed else state


def simplest(grips):
    def covers(wider, grip):
        return wider is not grip and wider.aliases <= grip.aliases and is_within(grip.holder, wider.holder)

    needed = {grip for grip in grips if not any(covers(wider, grip) for wider in grips)}
    if len(needed) > MOST_GRIPS:
        holders, aliases = zip(*needed)
        return {Grip(holders[0][:1], frozenset.intersection(*aliases))}
    return needed


def with_aliases(state, matters, aliases_of):
    """Gives new aliases to each grip that has one that matters."""
    found = set(filter(matters, all_aliases(state)))
    if not found:
        return state
    roots = [root for root, grips in state.items() for grip in grips if not found.isdisjoint(grip.aliases)]
    return state | {root: {Grip(grip.holder, aliases_of(grip, found)) for grip in state[root]} for root in roots}


def all_aliases(state):
    return set().union(*[grip.aliases for grips in state.values() for grip in grips])


def inside(state, path):
    """Yields each grip that a value has, where in the value the file is, and whether that's the file itself."""
    for grip in state.get(path[0], ()):
        if not all(map(may_find_file, grip.holder, path)):
            continue
        if len(grip.holder) >= len(path):
            yield grip, grip.holder[len(path) :], grip.is_direct
        elif not grip.is_direct or not is_plain_part(path[len(grip.holder)]):
            yield grip, (), False


def is_plain_part(key):
    return key in INEXACT or isinstance(key, int) or key in PLAIN_ATTRIBUTES  # A file's items are its lines.


def copy(state, target, source):
    """The target becomes the same value as the source."""
    if source[0] not in state:
        return state

    def aliases_of(grip, found):
        new = (target + alias[len(source) :] for alias in grip.aliases & found)
        return grip.aliases.union(filter(is_exact, new))

    if is_exact(source):
        state = with_aliases(state, lambda alias: is_within(alias, source), aliases_of)
    return add(state, [grip_at(target + rest, direct, grip.aliases) for grip, rest, direct in inside(state, source)])


def wrap(state, target, source):
    """The target may keep the source's files open, but closing it doesn't close them."""
    return add(state, [grip_at(target, False, grip.aliases) for grip, _, _ in inside(state, source)])


def give(state, paths, keys, source):
    """The object at each path may get the source at these keys. Closing it there only counts for that path."""
    new = set()
    for grip, rest, is_direct in inside(state, source):
        for path in paths:
            holder, is_itself = (path[:-1], False) if is_vague(path) else ((*path, *keys, *rest), is_direct)
            new.add(grip_at(holder, is_itself, grip.aliases))
    return add(state, new)


def open_at(state, path):
    return add(state, [grip_at(path, True)])


def close(state, path):
    if path[0] not in state:
        return state
    state = {root: {grip for grip in grips if path not in grip.aliases} for root, grips in state.items()}
    aliased = {alias[0] for alias in all_aliases(state)}
    return {root: grips for root, grips in state.items() if grips or root in aliased}


def forget(state, path):
    """What was at the path is no longer there."""
    root = path[0]
    if root not in state:
        return state
    state = state | {root: {grip for grip in state[root] if not is_within(grip.holder, path)}}
    if len(path) == 1:
        del state[root]
    return with_aliases(state, lambda alias: is_within(alias, path), lambda grip, found: grip.aliases - found)


def forget_roots(state, roots):
    """The same for several roots, in one pass."""
    gone = state.keys() & roots
    if not gone:
        return state
    state = {root: grips for root, grips in state.items() if root not in gone}
    return with_aliases(state, lambda alias: alias[0] in gone, lambda grip, found: grip.aliases - found)


def drop_expressions(state):
    return forget_roots(state, [root for root in state if isinstance(root, ast.expr)])


def doubt(state, may_have_changed):
    """Some paths may have been assigned under another name, so they're no longer sure to be others' files."""
    return with_aliases(state, may_have_changed, lambda grip, found: grip.aliases - (found - {grip.holder}))


def doubt_attribute(state, name):
    return doubt(state, lambda path: len(path) > 1 if name is None else name in path[1:])
