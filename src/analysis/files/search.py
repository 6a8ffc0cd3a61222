"""Follows each scope that a file reaches, and follows it again whenever it has more to go on."""

import heapq
from collections import defaultdict

from analysis.files.file_flow import FileFlow
from analysis.files.follower import Follower
from analysis.files.handovers import Handovers
from analysis.files.opening import has_opening
from analysis.files.shared_files import SharedFiles
from analysis.files.summaries import Summary


def reassigned_while_open(source, graph):
    """Maps each scope to the names that a split could leave holding an open file."""
    found = defaultdict(set)
    if has_opening(source, source.nodes):
        search = Search(source, graph())
        search.run()
        found.update((scope, follower.reassigned) for scope, follower in search.followers.items())
    return found


class Search:
    def __init__(self, source, graph):
        self.source = source
        self.graph = graph
        self.flows, self.followers = {}, {}
        self.summaries = defaultdict(Summary)
        self.handovers = Handovers(self.flow)
        self.shared_files = SharedFiles(graph, self.revisit)

        # Small scopes go first, so that a long top level isn't followed again for each of its helpers.
        self.scopes = sorted(graph.nodes, key=lambda scope: len(graph.nodes[scope]))
        self.ranks = {scope: rank for rank, scope in enumerate(self.scopes)}
        self.pending, self.order = set(), []

    def revisit(self, scopes):
        for scope in set(scopes) - self.pending:
            self.pending.add(scope)
            heapq.heappush(self.order, self.ranks[scope])

    def reconsider_callers(self, function):
        """It closes more than was known, so the files that its callers seemed to leave open may be closed."""
        self.revisit(self.graph.callers[function])
        for caller in self.graph.callers[function]:
            summary = self.summaries[caller]
            if summary.left or summary.raised:
                summary.left, summary.raised = {}, {}
                self.reconsider_callers(caller)

    def run(self):
        self.revisit(scope for scope, nodes in self.graph.nodes.items() if has_opening(self.source, nodes))
        while self.order:
            scope = self.scopes[heapq.heappop(self.order)]
            self.pending.remove(scope)
            if scope not in self.followers:
                self.followers[scope] = Follower(self, self.flow(scope))
            self.followers[scope].follow()

    def flow(self, scope):
        if scope not in self.flows:
            self.flows[scope] = FileFlow(self.source, self.graph, scope)
        return self.flows[scope]
