"""Follows written files between scopes: through calls of the script's own functions, and shared variables.

Only scopes that a file reaches are followed, and each is followed again whenever it has more to go on.
"""

import ast
import heapq
from collections import defaultdict
from dataclasses import dataclass, field
from typing import NamedTuple

from analysis import grips, sharing, ties
from analysis.call_graph import assigned_names, passed
from analysis.file_flow import FileFlow, attributes, defaults, has_opening
from analysis.grips import ENTERED, INPUT, ITEM, Grip
from analysis.source import FUNCTIONS, called_name, is_super, names_in

RESULT = "return"  # The root of a function's result, which no variable can be called.
MANAGERS = {"contextmanager", "asynccontextmanager"}
CATCHING = (ast.Try, ast.TryStar, ast.With, ast.AsyncWith)


def reassigned_while_open(source, graph):
    """Maps each scope to the names that a split could leave holding an open file."""
    found = defaultdict(set)
    if has_opening(source, source.nodes):
        search = Search(source, graph())
        search.run()
        found.update((scope, flow.reassigned) for scope, flow in search.flows.items())
    return found


class Argument(NamedTuple):
    """A file that some caller passes. It's a root too, so that aliases show which grips are of that file."""

    holder: tuple
    is_direct: bool


class Outer(NamedTuple):
    """The file that another scope's variable has as a call begins. Like an Argument, it's a root too."""

    owner: ast.AST
    holder: tuple


@dataclass
class Summary:
    arguments: set = field(default_factory=set)
    closed: set = field(default_factory=set)  # Each Argument and Outer that's closed whenever it returns.
    left: dict = field(default_factory=dict)  # A state, of the files that it puts in its result and parameters.
    raised: dict = field(default_factory=dict)  # The same, for when it raises an exception.


class Search:
    def __init__(self, source, graph):
        self.source = source
        self.graph = graph
        self.flows = {}
        self.summaries = defaultdict(Summary)
        self.shared = defaultdict(set)  # For each variable: a scope that puts a file in it, where, and if directly.

        # Small scopes go first, so that a long top level isn't followed again for each of its helpers.
        self.scopes = sorted(graph.nodes, key=lambda scope: len(graph.nodes[scope]))
        self.ranks = {scope: rank for rank, scope in enumerate(self.scopes)}
        self.pending, self.order = set(), []

    def revisit(self, scopes):
        for scope in set(scopes) - self.pending:
            self.pending.add(scope)
            heapq.heappush(self.order, self.ranks[scope])

    def reconsider_callers(self, function):
        """It closes more than was known, so the files that its callers seemed to leave open may be closed."""
        self.revisit(self.graph.callers[function])
        for caller in self.graph.callers[function]:
            summary = self.summaries[caller]
            if summary.left or summary.raised:
                summary.left, summary.raised = {}, {}
                self.reconsider_callers(caller)

    def run(self):
        self.revisit(scope for scope, nodes in self.graph.nodes.items() if has_opening(self.source, nodes))
        while self.order:
            scope = self.scopes[heapq.heappop(self.order)]
            self.pending.remove(scope)
            if scope not in self.flows:
                self.flows[scope] = LinkedFlow(self, scope)
            self.flows[scope].update()


class LinkedFlow(FileFlow):
    def __init__(self, search, scope):
        self.search, self.graph, self.scope = search, search.graph, scope
        self.summary = search.summaries[scope]
        nodes = self.graph.nodes[scope]
        variables = [self.graph.variable(scope, name) for name in names_in(scope)]
        self.shared = {name: (owner, name) for owner, name in variables if not self.graph.users[owner, name] <= {owner}}
        self.assigned = assigned_names(nodes)
        self.closures = [node for node in nodes if isinstance(node, FUNCTIONS)]
        self.runs_at_once = isinstance(scope, ast.FunctionDef) and not scope.decorator_list  # Unless it yields.
        self.is_manager = is_manager(search.source, scope)
        self.returns = []  # The steps from which a `return` leaves the innermost block with a cleanup.
        self.open_at_returns = []
        super().__init__(search.source, scope)
        self.visit(ast.Return(None))
        self.join(self.returns)
        self.do(self.note_open)
        self.do(self.leave)
        self.join(self.catchers.pop())
        self.do(self.leave, True)

    def update(self):
        start = []
        for argument in self.summary.arguments:
            grip = grips.grip_at(argument.holder, argument.is_direct, [(argument,)])
            start += [grip, Grip((argument,), grip.aliases)]
        outers = set(self.outer_files()) if self.runs_at_once else set()
        start += [Grip((outer,), frozenset([outer.holder])) for outer in outers]
        self.open_at_returns, known = [], self.summary.arguments | outers
        self.follow(grips.add({outer.holder[0]: set() for outer in outers}, start))
        if self.runs_at_once and self.open_at_returns:
            if closed := known.difference(*self.open_at_returns) - self.summary.closed:
                self.summary.closed |= closed
                self.search.reconsider_callers(self.scope)

    # Results

    def visit_Return(self, node):
        if not self.is_manager:
            self.do(grips.forget, (RESULT,))
        if node.value:
            for function in self.closures:  # It may have been defined before its file was opened.
                self.enclose((function.name,), names_in(function) - self.graph.local_names[function])
            self.visit(node.value)
            self.move((RESULT,), node.value)
        self.returns += self.ends
        self.may_raise()  # Like an exception, it leaves by way of each cleanup.
        self.ends = []

    def run_with_cleanup(self, run, clean_up):
        """Returns get a copy of the cleanup to themselves too, which shows what's closed if nothing is raised."""
        outer, inner = self.returns, []

        def run_inside():
            self.returns = inner
            run()
            self.returns = outer

        super().run_with_cleanup(run_inside, clean_up)
        if inner:
            finished = self.ends
            self.join(inner)
            clean_up()
            self.returns += self.ends
            self.ends = finished

    def visit_Yield(self, node):
        self.runs_at_once = False
        self.generic_visit(node)
        if self.is_manager:  # A `with` gets this value, and then runs the rest, which may close it.
            self.move((RESULT, ENTERED), node.value)
            self.returns += self.ends  # If the `with` is cut short, only the cleanups run.
            self.may_raise()
            return
        ends = self.ends
        self.do(grips.copy, (RESULT, ITEM), (node.value,) if isinstance(node, ast.Yield) else (node.value, ITEM))
        self.do(self.suspend)
        self.ends = ends

    visit_YieldFrom = visit_Yield

    def note_open(self, state):
        self.open_at_returns.append({root for root in state if state[root]})
        return state

    def suspend(self, state):
        for root in state:
            state = grips.wrap(state, (RESULT, INPUT), (root,))
        return self.leave(state)

    def leave(self, state, is_raising=False):
        left = list(state.get(RESULT, ())) if self.is_manager or not is_raising else []
        for name in self.parameters:
            for grip in state.get(name, ()):
                was_passed = any(isinstance(root, Argument) and root.holder == grip.holder for root, *_ in grip.aliases)
                if not was_passed and (name not in self.assigned or len(grip.holder) > 1):
                    left.append(grip)

        roots = {RESULT, *self.summary.arguments, *self.parameters} - self.assigned
        left = [Grip(holder, frozenset(alias for alias in aliases if alias[0] in roots)) for holder, aliases in left]
        kind = "raised" if is_raising else "left"
        known = getattr(self.summary, kind)
        setattr(self.summary, kind, grips.add(known, left))
        if getattr(self.summary, kind) is not known:
            self.search.revisit(self.graph.callers[self.scope])
        return state

    # Calls

    def call(self, node, subject, arguments):
        targets = list(self.graph.targets(self.scope, node))
        classes = self.graph.classes(self.scope, node.func)
        if called_name(node) == "__init__":
            self.initialize(subject, arguments, targets)
        is_made_elsewhere = any(each.bases or not self.graph.methods_of([each], "__init__") for each in classes)
        is_unsure = subject is not node.func or subject in self.graph.unsure_reads
        if not targets or is_made_elsewhere or is_unsure:  # Another module's code may run.
            super().call(node, subject, arguments)
        elif classes:  # An object reaches its class's attributes.
            self.do(grips.wrap, (node,), (subject,))
        if targets:
            self.call_own(node, targets, node.args, node.keywords, subject if subject is node.func else None)
        if finishers := self.graph.finishers(self.scope, node):
            self.call_own(node, finishers, [], [])

    def initialize(self, subject, arguments, targets):
        """Another module's base class may keep whatever its `__init__` is given."""
        is_own = targets if is_super(subject) else self.graph.classes(self.scope, subject)
        parts = [subject, *arguments] if is_super(subject) else arguments
        for part in [] if is_own else parts[1:]:
            self.store(parts[0], [ITEM], (part,))

    def is_foreign(self, call):
        return not any(self.graph.targets(self.scope, call))

    def makes_new_object(self, node):
        if isinstance(node, ast.Call) and (classes := self.graph.classes(self.scope, node.func)):
            return not self.graph.methods_of(classes, "__new__")  # That may hand back an old one.
        return super().makes_new_object(node)

    def is_stored(self, attribute):
        classes = self.graph.classes(self.scope, attribute.value)
        return any(attribute.attr in attributes(each) for each in classes) or super().is_stored(attribute)

    def pass_defaults(self, subject, function):
        """Returns keyword arguments that stand for the defaults which the called value keeps."""
        keywords = [ast.keyword(name, ast.expr()) for name in defaults(function)] if subject else []
        for keyword in keywords:
            self.do(grips.wrap, (keyword.value,), (subject, keyword.arg))
        return keywords

    def wrappable(self, call, part):
        # The script's own method says for itself which of its object's attributes it returns.
        match call.func:
            case ast.Attribute(value=subject, attr=name) if subject is part and name in self.graph.methods:
                return part, name
        return (part,)

    def may_swallow_exceptions(self, manager):
        """The script's own function can only do so by a `try` or a `with` of its own."""
        is_sure = isinstance(manager, ast.Call) and manager.func not in self.graph.unsure_reads
        own = self.graph.defined(self.scope, manager.func) if is_sure else []
        if own and all(is_manager(self.source, each) and len(each.decorator_list) == 1 for each in own):
            return any(isinstance(node, CATCHING) for each in own for node in self.graph.nodes[each])
        return super().may_swallow_exceptions(manager)

    def exit(self, item):
        self.call_own(ast.expr(), self.graph.targets(self.scope, item), [], [])
        super().exit(item)

    def call_own(self, node, targets, arguments, keywords, called=None):
        calls = [
            (function, list(passed(function, receiver, arguments, keywords + self.pass_defaults(called, function))))
            for function, receiver in targets
        ]

        # What the call puts in each argument is gathered at a root of its own, and stored from there.
        gains = {argument: ast.expr() for _, bound in calls for _, argument, _ in bound if argument is not node}
        is_caught = len(self.catchers) > 1
        self.do(self.run_calls, node, calls, gains | {node: node}, is_caught)  # A new object is its own `self`.
        for argument, gained in gains.items():
            self.do(sharing.link, sharing.Move((node, ties.WRAPPED), (argument,)))
            self.store(argument, [], (gained,))
            self.do(grips.forget, (gained,))

    def run_calls(self, state, node, calls, gains, is_caught):
        new, closed = [], []
        for function, bound in calls:
            summary = self.search.summaries[function]
            given, roots = defaultdict(list), defaultdict(list, {RESULT: [(node, True)]})
            for name, argument, is_sure in bound:
                roots[name].append((gains[argument], is_sure))
                for grip, rest, is_direct in grips.inside(state, (argument,)):
                    if name == "self" and is_direct and not rest:
                        continue  # A file's own methods aren't the script's.
                    given[Argument((name, *rest), is_direct) if is_sure else Argument((name,), False)].append(grip)
            if not summary.arguments.issuperset(given):
                summary.arguments.update(given)
                self.search.revisit([function])

            # A context manager's cleanup may fail before its close, which only matters if the script goes on.
            raised = [held for root, held in summary.raised.items() if is_caught or root != RESULT]
            new += left_by(set().union(*summary.left.values(), *raised), given, roots)
            closed.append({grip.holder for argument in summary.closed for grip in given[argument]})
            if isinstance(node, ast.Call) and isinstance(node.func, ast.Name):
                closed[-1].update(outer.holder for outer in self.outers_closed_by(function))
        if not state and not new:
            return state

        state = grips.merge(state, {alias[0]: set() for grip in new for alias in grip.aliases})
        state = grips.add(state, new)
        for path in set.intersection(*closed) if closed else ():
            if self.surely_calls_own(node, path):
                state = grips.close(state, path)
        changed = set().union(*(self.graph.changes(function) for function, _ in calls))
        return grips.doubt(state, lambda path: not changed.isdisjoint(path)) if changed else state

    def surely_calls_own(self, node, path):
        """Whether the file at this path was given to the script's own code, and not to something of the same name."""
        match node:
            case ast.Call(func=ast.Name()):
                return node.func not in self.graph.unsure_reads
            case ast.Call(func=ast.Attribute(value=subject)) if subject is not path[0]:
                return False
        return len(path) > 1 and path[1] in self.source.assigned_attributes - self.graph.outside_attributes

    # Shared variables

    def outer_files(self):
        """Yields the files in other scopes' variables that a call of this function might close."""
        for owner, name in self.shared.values():
            for _, holder, is_direct in self.search.shared[owner, name] if owner is not self.scope else ():
                if is_direct and grips.is_exact(holder):
                    yield Outer(owner, holder)
        for callee in self.graph.callees[self.scope]:
            yield from (outer for outer in self.outers_closed_by(callee) if outer.owner is not self.scope)

    def outers_closed_by(self, function):
        """Leaves out a variable whose name means another one here."""
        outers = [each for each in self.search.summaries[function].closed if isinstance(each, Outer)]
        return [outer for outer in outers if self.graph.variable(self.scope, outer.holder[0])[0] is outer.owner]

    def note_change(self, state):
        super().note_change(state)
        for name in state.keys() & self.shared.keys():
            variable = self.shared[name]
            held = {(self.scope, grip.holder, grip.is_direct) for grip in state[name]}
            if not held <= self.search.shared[variable]:
                self.search.shared[variable] |= held
                self.search.revisit(self.graph.users[variable] - ({self.scope} & {variable[0]}))

    def visit_Name(self, node):
        super().visit_Name(node)
        if node.id in self.shared and node.id in self.variables:
            self.do(self.read_shared, node, self.shared[node.id])

    def read_shared(self, state, node, variable):
        """Other scopes may run at any time, so whatever they ever put in the variable may be there."""
        for scope, holder, is_direct in self.search.shared[variable]:
            if not scope is self.scope is variable[0]:
                grip = grips.grip_at((node, *holder[1:]), is_direct, [holder] if is_direct else [])
                state = grips.add({node.id: set()} | state, [grip])
        return state


def is_manager(source, scope):
    marks = scope.decorator_list if isinstance(scope, FUNCTIONS) else ()
    return any(source.is_call_of(ast.Call(mark), MANAGERS) for mark in marks)


def left_by(left, given, roots):
    """Yields a function's grips in its caller's terms. `roots` says what its result and parameters may be there."""
    for grip in left:
        arguments = [root for root, *_ in grip.aliases if isinstance(root, Argument)]
        aliases = {(root, *alias[1:]) for alias in grip.aliases for root, is_sure in roots[alias[0]] if is_sure}
        for known in [each.aliases for each in given[arguments[0]]] if arguments else [set()]:
            for root, is_sure in roots[grip.holder[0]]:
                holder = (root, *grip.holder[1:]) if is_sure else (root,)
                yield grips.grip_at(holder, is_sure and grip.is_direct, aliases | known)
