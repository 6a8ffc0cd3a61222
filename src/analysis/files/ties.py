"""Which objects a value may be or hold, and where in it they are.

An object is named by its *maker*, such as the call that returned it, and the keys that lead to it from
what that made. A value's *ties* map a pair to a set of makers. The pair has the keys that lead from the
value to an object, and the object's own keys. The set has a bit for each maker, since real sets would take
quadratic time. The functions here leave their arguments as they were.
"""

import functools
import operator

from analysis.files.paths import DEEP, LONGEST_PATH, WRAPPED, is_vague, is_within, may_find_object

ITSELF = (), ()

# Past these, a value's pairs become as vague as can be, so that following a loop soon comes to an end.
MOST_PAIRS = 64
MOST_VAGUE_PAIRS = 12
MOST_POSITIONS = 8  # Past this many for one container, the keys that lead to it are vague.

# Where classes call each other, the same few ties meet again and again, at many roots and many steps.
remembered = functools.lru_cache(maxsize=1 << 12)


class Ties(dict):
    """These are never changed, and are compared by identity, so that they're quick to look up in a cache."""

    __slots__ = ["makers"]  # Those of all the pairs.
    __hash__, __eq__ = object.__hash__, object.__eq__

    def __init__(self, entries):
        super().__init__(entries)
        self.makers = functools.reduce(operator.or_, self.values()) if self else 0


@remembered
def made_of(*entries):
    """Equal ties are usually one object, but nothing relies on that except for speed."""
    return Ties(entries)


NONE = made_of()


def to(maker):
    """The ties of what a maker makes."""
    return made_of((ITSELF, maker))


@functools.cache
def joined(keys, more):
    """Vague keys go no further, and too many become vague."""
    both = keys + more
    if more and (is_vague(keys) or len(both) > LONGEST_PATH):
        exact = keys[:-1] if is_vague(keys) else both[: LONGEST_PATH - 1]
        return (*exact, WRAPPED if WRAPPED in both else DEEP)
    return both


def cut(keys, most):
    """At most so many of the keys, and a vague one for any others."""
    return keys if len(keys) <= most else (*keys[:most], WRAPPED if WRAPPED in keys else DEEP)


@functools.cache
def blurred(where):
    """The vaguest pair, which stands for any object of its makers that's at such keys."""
    return joined((DEEP,), where) if where else (), (DEEP,)


def gathered(entries):
    ties = {}
    for pair, makers in entries:
        ties[pair] = ties.get(pair, 0) | makers
    return made_of(*ties.items())


def only(ties, is_kept):
    return made_of(*((pair, makers) for pair, makers in ties.items() if is_kept(pair)))


@remembered
def union(ties, other):
    """It returns `ties` itself if the other adds nothing."""
    if not ties or ties is other:
        return simplest(other) if not ties else ties
    changed = {}
    for pair, makers in other.items():
        known = ties.get(pair, 0)
        if (new := makers & ~known) and adds(ties, pair, new):
            changed[pair] = known | makers
    return simplest(made_of(*(ties | changed).items())) if changed else ties


def simplest(ties):
    if len(ties) <= MOST_VAGUE_PAIRS:
        return ties
    vague = {pair for pair in ties if is_vague(pair[0] + pair[1])}
    if len(vague) > MOST_VAGUE_PAIRS:
        ties = gathered((blurred(pair[0]) if pair in vague else pair, makers) for pair, makers in ties.items())
        ties = only(ties, lambda pair: pair == blurred(pair[0]) or adds(ties, pair, ties[pair]))
    if len(ties) > MOST_PAIRS:
        return gathered((pair if pair == ITSELF else blurred(pair[0]), makers) for pair, makers in ties.items())
    return ties


def adds(ties, pair, makers):
    """Whether the pair says more of some of these makers than the vaguest one does."""
    return makers & ~ties.get(blurred(pair[0]), 0)


@remembered
def under(keys, ties):
    """The ties of a value that has this one at these keys."""
    return gathered(((joined(keys, where), own), makers) for (where, own), makers in ties.items()) if keys else ties


def without(ties, keys):
    """The ties of a value whose part at these keys has been replaced."""
    return only(ties, lambda pair: not is_within(pair[0], keys))


def renamed(ties, old, new):
    return gathered((pair, makers & ~old | new if makers & old else makers) for pair, makers in ties.items())


@remembered
def part(ties, keys):
    """The ties of what a value has at these keys."""
    for key in keys:
        ties = gathered((found, makers) for pair, makers in ties.items() for found in pairs_at(key, *pair))
    return ties


def pairs_at(key, where, own):
    if where == (WRAPPED,) or (key == DEEP and WRAPPED in where):
        yield (WRAPPED,), own
    elif not where:
        yield (), joined(own, (key,))
    elif DEEP in (key, where[0]):
        yield (), joined(own, (DEEP,)) if key == DEEP else own
        yield (DEEP,), own
    elif may_find_object(where[0], key):
        yield where[1:], own


@functools.cache
def way(outer, inner):
    """Given two lots of keys from one value, returns those that lead from the first to the second, if any may."""
    for one, other in zip(outer, inner):
        if DEEP in (one, other):
            return (DEEP,)
        if one != other and not may_find_object(one, other) and not may_find_object(other, one):
            return None
    if len(outer) <= len(inner):
        return inner[len(outer) :]
    return (DEEP,) if outer[len(inner)] == DEEP else None


@remembered
def objects(ties):
    """The ties to the objects that the value itself may be."""
    return only(ties, lambda pair: not pair[0])


@remembered
def positions(ties, wanted):
    """The keys at which a value may have one of the wanted objects."""
    found = unique(
        joined(where, rest)
        for (where, own), makers in ties.items()
        if makers & wanted.makers
        for (_, keys), others in wanted.items()
        if makers & others and (rest := way(own, keys)) is not None
    )
    return unique(keys and joined((DEEP,), keys) for keys in found) if len(found) > MOST_POSITIONS else found


def unique(items):
    """A set's order would differ between runs, and so might the point at which ties become vague."""
    return tuple(dict.fromkeys(items))
