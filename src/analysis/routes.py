"""Carries a state along every route of a flow, until no route adds anything."""

import heapq


def follow(steps, start, run, merge):
    """`run(index, state)` gives the state after a step. `merge(known, new)` gives `known` itself if it covers `new`."""
    following = [[] for _ in steps]
    for index, step in enumerate(steps):
        for earlier in step.previous:
            following[earlier].append(index)

    joined, pending, order = {}, {0: start}, [0]
    while order:
        index = heapq.heappop(order)
        state = run(index, pending.pop(index))
        for later in following[index]:
            if len(steps[later].previous) > 1:
                known = joined.get(later)
                joined[later] = state if known is None else merge(known, state)
                if joined[later] is known:
                    continue
            if later not in pending:
                heapq.heappush(order, later)
            pending[later] = joined.get(later, state)
