"""Follows written files between scopes: through calls of the script's own functions, and shared variables.

Only scopes that a file reaches are followed, and each is followed again whenever it has more to go on. If one
stores a file in an object, the functions that it calls are also asked where they leave objects.
"""

import ast
import heapq
from collections import defaultdict

from analysis.call_graph import passed
from analysis.files.effects import Copy, FailCall, Forget, HandOver, Move, Moves, Raise, ReadShared, Return, RunCall
from analysis.files.effects import Wrap, Yield
from analysis.files.file_flow import FileFlow
from analysis.files.follower import Follower
from analysis.files.handovers import Handovers
from analysis.files.library_calls import LibraryCall
from analysis.files.namespace import Namespace
from analysis.files.opening import has_opening
from analysis.files.own_calls import Call, Callee, HandOverSteps
from analysis.files.paths import ANY, ENTERED, ITEM, RESULT, WRAPPED
from analysis.files.shared_files import SharedFiles
from analysis.files.summaries import Summary
from analysis.source import FUNCTIONS, attributes, called_name, defaults, is_super, names_in

MANAGERS = {"contextmanager", "asynccontextmanager"}
CATCHING = (ast.Try, ast.TryStar, ast.With, ast.AsyncWith)


def reassigned_while_open(source, graph):
    """Maps each scope to the names that a split could leave holding an open file."""
    found = defaultdict(set)
    if has_opening(source, source.nodes):
        search = Search(source, graph())
        search.run()
        found.update((scope, follower.reassigned) for scope, follower in search.followers.items())
    return found


class Search:
    def __init__(self, source, graph):
        self.source = source
        self.graph = graph
        self.flows, self.followers = {}, {}
        self.summaries = defaultdict(Summary)
        self.handovers = Handovers(self.flow)
        self.shared_files = SharedFiles(graph, self.revisit)

        # Small scopes go first, so that a long top level isn't followed again for each of its helpers.
        self.scopes = sorted(graph.nodes, key=lambda scope: len(graph.nodes[scope]))
        self.ranks = {scope: rank for rank, scope in enumerate(self.scopes)}
        self.pending, self.order = set(), []

    def revisit(self, scopes):
        for scope in set(scopes) - self.pending:
            self.pending.add(scope)
            heapq.heappush(self.order, self.ranks[scope])

    def reconsider_callers(self, function):
        """It closes more than was known, so the files that its callers seemed to leave open may be closed."""
        self.revisit(self.graph.callers[function])
        for caller in self.graph.callers[function]:
            summary = self.summaries[caller]
            if summary.left or summary.raised:
                summary.left, summary.raised = {}, {}
                self.reconsider_callers(caller)

    def run(self):
        self.revisit(scope for scope, nodes in self.graph.nodes.items() if has_opening(self.source, nodes))
        while self.order:
            scope = self.scopes[heapq.heappop(self.order)]
            self.pending.remove(scope)
            if scope not in self.followers:
                self.followers[scope] = Follower(self, self.flow(scope))
            self.followers[scope].follow()

    def flow(self, scope):
        if scope not in self.flows:
            self.flows[scope] = LinkedFlow(self.source, self.graph, scope)
        return self.flows[scope]


class LinkedFlow(FileFlow):
    def __init__(self, source, graph, scope):
        self.graph = graph
        nodes = self.graph.nodes[scope]
        self.closures = [node for node in nodes if isinstance(node, FUNCTIONS)]
        self.runs_at_once = isinstance(scope, ast.FunctionDef) and not scope.decorator_list  # Unless it yields.
        self.is_manager = is_manager(source, scope)
        self.returns = []  # The steps from which a `return` leaves the innermost block with a cleanup.
        namespace = Namespace(graph, scope)
        self.hand_over_steps = HandOverSteps(namespace)
        super().__init__(source, namespace)
        self.visit(ast.Return(None))
        self.join(self.returns)
        self.do(Return())
        self.raising_step = len(self.steps)
        if scope is not self.graph.top:
            self.join(self.catchers.pop())
            self.do(Raise())

    # Results

    def visit_Return(self, node):
        if not self.is_manager:
            self.do(Forget((RESULT,)))
        if node.value:
            for function in self.closures:  # It may have been defined before its file was opened.
                self.enclose((function.name,), names_in(function) - self.graph.local_names[function])
            self.visit(node.value)
            self.move((RESULT,), node.value)
        self.returns += self.ends
        self.may_raise()  # Like an exception, it leaves by way of each cleanup.
        self.ends = []

    def run_with_cleanup(self, run, clean_up):
        """Returns get a copy of the cleanup to themselves too, which shows what's closed if nothing is raised."""
        outer, inner = self.returns, []

        def run_inside():
            self.returns = inner
            run()
            self.returns = outer

        super().run_with_cleanup(run_inside, clean_up)
        if inner:
            finished = self.ends
            self.join(inner)
            clean_up()
            self.returns += self.ends
            self.ends = finished

    def visit_Yield(self, node):
        self.runs_at_once = False
        self.generic_visit(node)
        if self.is_manager:  # A `with` gets this value, and then runs the rest, which may close it.
            self.move((RESULT, ENTERED), node.value)
            self.returns += self.ends  # If the `with` is cut short, only the cleanups run.
            self.may_raise()
            return
        ends = self.ends
        self.do(Copy((RESULT, ITEM), (node.value,) if isinstance(node, ast.Yield) else (node.value, ITEM)))
        self.do(Yield())
        self.ends = ends

    visit_YieldFrom = visit_Yield

    # Calls

    def visit_Attribute(self, node):
        super().visit_Attribute(node)
        is_method = node.attr in self.graph.methods and node.attr not in self.graph.properties
        if is_method and self.is_stored(node) and not self.graph.classes(self.scope, node.value):
            self.do(Wrap((node,), (node.value,)))  # Another class's attribute may only share its name.
        if keepers := self.graph.keepers.get(node.attr):
            self.do(Moves([Move((node,), (self.root_of(variable), node.attr)) for variable in keepers]))
        if getters := self.graph.properties.get(node.attr):
            self.hand_over(node, [Callee(getter, list(passed(getter, node.value, [], []))) for getter in getters])

    def root_of(self, variable):
        owner, name = variable
        is_hidden = owner is self.scope and name not in self.variables  # A comprehension's target has its name.
        return variable if is_hidden else self.namespace.root_of(variable)

    def call(self, node, subject, arguments):
        targets = list(self.graph.targets(self.scope, node))
        classes = self.graph.classes(self.scope, node.func)
        if called_name(node) == "__init__":
            self.initialize(subject, arguments, targets)
        is_made_elsewhere = any(each.bases or not self.graph.methods_of([each], "__init__") for each in classes)
        is_unsure = subject is not node.func or subject in self.graph.unsure_reads
        if not targets or is_made_elsewhere or is_unsure:  # Another module's code may run.
            LibraryCall(self, node, subject, arguments).add_steps()
        elif classes:  # An object reaches its class's attributes.
            self.do(Wrap((node,), (subject,)))
        if targets:
            self.call_own(node, targets, node.args, node.keywords, subject if subject is node.func else None)
        if finishers := self.graph.finishers(self.scope, node):
            self.call_own(node, finishers, [], [])

    def initialize(self, subject, arguments, targets):
        """Another module's base class may keep whatever its `__init__` is given."""
        is_own = targets if is_super(subject) else self.graph.classes(self.scope, subject)
        parts = [subject, *arguments] if is_super(subject) else arguments
        for part in [] if is_own else parts[1:]:
            self.store(parts[0], [ANY], (part,))

    def makes_new_object(self, node):
        if isinstance(node, ast.Call) and (classes := self.graph.classes(self.scope, node.func)):
            return not self.graph.methods_of(classes, "__new__")  # That may hand back an old one.
        return super().makes_new_object(node)

    def is_stored(self, attribute):
        classes = self.graph.classes(self.scope, attribute.value)
        return any(attribute.attr in attributes(each) for each in classes) or super().is_stored(attribute)

    def pass_defaults(self, subject, function):
        """Returns keyword arguments that stand for the defaults which the called value keeps."""
        keywords = [ast.keyword(name, ast.expr()) for name in defaults(function)] if subject else []
        for keyword in keywords:
            self.do(Wrap((keyword.value,), (subject, keyword.arg)))
        return keywords

    def may_swallow_exceptions(self, manager):
        """The script's own function can only do so by a `try` or a `with` of its own."""
        is_sure = isinstance(manager, ast.Call) and manager.func not in self.graph.unsure_reads
        own = self.graph.defined(self.scope, manager.func) if is_sure else []
        if own and all(is_manager(self.source, each) and len(each.decorator_list) == 1 for each in own):
            return any(isinstance(node, CATCHING) for each in own for node in self.graph.nodes[each])
        return super().may_swallow_exceptions(manager)

    def exit(self, item):
        self.call_own(ast.expr(), self.graph.targets(self.scope, item), [], [])
        super().exit(item)

    def call_own(self, node, targets, arguments, keywords, called=None):
        callees = [
            Callee(each, list(passed(each, receiver, arguments, keywords + self.pass_defaults(called, each))))
            for each, receiver in targets
        ]
        if not callees:
            return
        call = self.hand_over(node, callees)
        self.do(Moves([Move((node, WRAPPED), (argument,)) for argument in call.places if argument is not node]))
        step = self.add_step()
        self.written.update(place[0] for place in call.places.values())
        if call.is_caught or self.scope is not self.graph.top:
            self.do(FailCall(call, step))
            self.may_raise()
            self.ends = [step]
        self.do(RunCall(call, step))

    def hand_over(self, node, callees):
        places = {argument: self.place(argument) for callee in callees for _, argument, _ in callee.bound}
        call = Call(self.namespace, node, callees, places, is_caught=len(self.catchers) > 1)
        steps = len(self.steps), len(self.steps) + 1
        self.do(HandOver(call, is_result=False))
        self.do(HandOver(call, is_result=True))
        self.hand_over_steps.add(call, steps)
        return call

    # Shared variables

    def visit_Name(self, node):
        super().visit_Name(node)
        if node.id in self.namespace.shared and node.id in self.variables:
            self.do(ReadShared(node))


def is_manager(source, scope):
    marks = scope.decorator_list if isinstance(scope, FUNCTIONS) else ()
    return any(source.is_call_of(ast.Call(mark), MANAGERS) for mark in marks)
