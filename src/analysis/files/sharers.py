"""Finds what else gets a file that's put in a list or an object, as `b` does in `b = a; a.append(f)`."""

from collections import defaultdict

from analysis.files import grips, ties
from analysis.files.paths import DEEP, WRAPPED, Entry, Reached, is_vague
from analysis.files.tracker import Tracker

# Past this many keys, the objects inside one that came from outside aren't told apart, which saves time.
MOST_REACHED_KEYS = 2


class Sharers:
    """A *store* is a pair, of a step and the path of the container that it puts a file in."""

    def __init__(self, flow, handovers):
        self.flow, self.handovers = flow, handovers
        self.found = {}  # For each store, the paths that may have its container.
        self.missing = set()  # The stores that have been seen, but aren't among those yet.

    def store(self, state, step, container, place, keys, source):
        if not any(grips.inside(state, source)):
            return state
        return grips.give(state, self.of(step, container, place), keys, source)

    def of(self, step, container, place):
        """The paths that are known to have a store's container, other than at its own place."""
        if (step, container) not in self.found:
            self.missing.add((step, container))
            return set()
        blurring = {(*place[:size], key) for size in range(1, len(place) + 1) for key in (DEEP, WRAPPED)}
        return self.found[step, container] - {container, place} - blurring

    def find_missing(self):
        """Follows the containers of the new stores, and returns whether there were any."""
        stores, self.missing = sorted(self.missing, key=lambda store: (store[0], str(store[1][1:]))), set()
        if not stores:
            return False
        containers = defaultdict(list)
        for step, container in stores:
            containers[step].append(container)
            self.found[step, container] = set()
        tracker = Tracker(self.flow, self.handovers, with_wrappers=True)

        def watch(step, state, _):
            for container in containers.get(step, ()):
                for root, positions in tracker.sharers(state, container):
                    self.found[step, container].update(holder_at(root, keys) for keys in positions)

        tracker.follow([container for _, container in stores], watch)
        return True


def holder_at(root, keys):
    """A path into an object from outside gets a root of its own, for the caller to make sense of."""
    if not isinstance(root, Entry):
        return (root, *keys)
    keys = ties.cut(keys, MOST_REACHED_KEYS)
    reached = Reached(root.variable, keys[:-1] if WRAPPED in keys else keys)
    return (reached, WRAPPED) if is_vague(keys) else (reached,)
