"""Which objects a value may be or hold, and where in it they are.

An object is named by its *maker*, such as the call that returned it, and the keys that lead to it from
what that made. A value's *ties* map each maker to some pairs: the keys that lead from the value to an
object, and the object's own keys. The functions here leave the ties that they're given as they were.
"""

from analysis import grips
from analysis.grips import LONGEST_PATH

# Keys may end with one of these, and are then vague.
DEEP = "*"  # Any more keys. If they say where in a value an object is, there's at least one.
WRAPPED = "~"  # The value keeps the object alive, but no keys lead to it.

ITSELF = frozenset([((), ())])

# Past this many pairs, a value is tied to all of a maker's objects everywhere, so that a loop comes to an end.
MOST_PAIRS = 32
EVERYWHERE = frozenset([((), (DEEP,)), ((DEEP,), (DEEP,))])


def is_vague(keys):
    return DEEP in keys or WRAPPED in keys


def joined(keys, more):
    """Vague keys go no further, and too many become vague."""
    both = keys + more
    if more and (is_vague(keys) or len(both) > LONGEST_PATH):
        exact = keys[:-1] if is_vague(keys) else both[: LONGEST_PATH - 1]
        return (*exact, WRAPPED if WRAPPED in both else DEEP)
    return both


def union(ties, other):
    """It returns `ties` itself if the other adds nothing."""
    if not ties or ties is other:
        return other or ties
    if other.items() <= ties.items():
        return ties
    changed = {}
    for maker, pairs in other.items():
        known = ties.get(maker, frozenset())
        if known is not pairs and (both := simplest(known | pairs)) != known:
            changed[maker] = both
    return ties | changed if changed else ties


def simplest(pairs):
    return EVERYWHERE if len(pairs) > MOST_PAIRS or pairs >= EVERYWHERE else pairs


def under(keys, ties):
    """The ties of a value that has this one at these keys."""
    if not keys:
        return ties
    return {maker: frozenset((joined(keys, where), own) for where, own in pairs) for maker, pairs in ties.items()}


def part(ties, keys):
    """The ties of what a value has at these keys."""
    for key in keys:
        found = ((maker, frozenset(pairs_at(key, pairs))) for maker, pairs in ties.items())
        ties = {maker: simplest(pairs) for maker, pairs in found if pairs}
    return ties


def without(ties, keys):
    """The ties of a value whose part at these keys has been replaced."""
    kept = {maker: [pair for pair in pairs if not grips.is_within(pair[0], keys)] for maker, pairs in ties.items()}
    return {maker: frozenset(pairs) for maker, pairs in kept.items() if pairs}


def pairs_at(key, pairs):
    for where, own in pairs:
        if where == (WRAPPED,) or (key == DEEP and WRAPPED in where):
            yield (WRAPPED,), own
        elif not where:
            yield (), joined(own, (key,))
        elif DEEP in (key, where[0]):
            yield (), joined(own, (DEEP,)) if key == DEEP else own
            yield (DEEP,), own
        elif grips.may_be_same(where[0], key):
            yield where[1:], own


def way(outer, inner):
    """Given two lots of keys from one value, returns those that lead from the first to the second, if any may."""
    for one, other in zip(outer, inner):
        if DEEP in (one, other):
            return (DEEP,)
        if not grips.may_be_same(one, other) and not grips.may_be_same(other, one):
            return None
    if len(outer) <= len(inner):
        return inner[len(outer) :]
    return (DEEP,) if outer[len(inner)] == DEEP else None


def objects(ties):
    """Maps each maker to the keys of its objects that the value itself may be."""
    found = {maker: [own for where, own in pairs if not where] for maker, pairs in ties.items()}
    return {maker: keys for maker, keys in found.items() if keys}


def positions(ties, wanted):
    """Yields the keys at which a value may have one of the wanted objects."""
    for maker in ties.keys() & wanted.keys():
        for where, own in ties[maker]:
            yield from (joined(where, rest) for keys in wanted[maker] if (rest := way(own, keys)) is not None)
