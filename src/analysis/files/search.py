"""Follows written files between scopes: through calls of the script's own functions, and shared variables.

Only scopes that a file reaches are followed, and each is followed again whenever it has more to go on. If one
stores a file in an object, the functions that it calls are also asked where they leave objects.
"""

import ast
import functools
import heapq
import itertools
from collections import Counter, OrderedDict, defaultdict
from typing import NamedTuple

from analysis.call_graph import passed
from analysis.files import grips, sharing
from analysis.files.file_flow import FileFlow, give
from analysis.files.namespace import Namespace
from analysis.files.opening import has_opening
from analysis.files.paths import ANY, DEEP, ENTERED, ITEM, RESULT, WRAPPED, is_variable
from analysis.files.paths import Argument, Made, Reached
from analysis.files.shared_files import SharedFiles
from analysis.files.sharing import Move
from analysis.files.summaries import Summarizer, Summary
from analysis.source import FUNCTIONS, attributes, called_name, defaults, is_super, names_in

MANAGERS = {"contextmanager", "asynccontextmanager"}
CATCHING = (ast.Try, ast.TryStar, ast.With, ast.AsyncWith)

# Past these, what's known of a function becomes vaguer, so that recursion soon adds no more.
LINK_LIMITS = [(4, 16), (2, 24), (1, 64), (0, 0)]  # Each has the keys that a path may keep, and the most links.


def reassigned_while_open(source, graph):
    """Maps each scope to the names that a split could leave holding an open file."""
    found = defaultdict(set)
    if has_opening(source, source.nodes):
        search = Search(source, graph())
        search.run()
        found.update((scope, flow.reassigned) for scope, flow in search.flows.items())
    return found


class Call(NamedTuple):
    """A call of the script's own functions. Each of its `targets` comes with what `passed` yields for it."""

    node: ast.expr
    targets: list
    places: dict  # Each argument's.
    step: int  # The sharers of what it stores into are found here.
    is_caught: bool


class Search:
    def __init__(self, source, graph):
        self.source = source
        self.graph = graph
        self.flows = {}
        self.summaries = defaultdict(Summary)
        self.links = {}  # Each function's moves, as `sharing.links_left` gives them.
        self.shared_files = SharedFiles(graph, self.revisit)

        # Small scopes go first, so that a long top level isn't followed again for each of its helpers.
        self.scopes = sorted(graph.nodes, key=lambda scope: len(graph.nodes[scope]))
        self.ranks = {scope: rank for rank, scope in enumerate(self.scopes)}
        self.pending, self.order = set(), []

    def revisit(self, scopes):
        for scope in set(scopes) - self.pending:
            self.pending.add(scope)
            heapq.heappush(self.order, self.ranks[scope])

    def reconsider_callers(self, function):
        """It closes more than was known, so the files that its callers seemed to leave open may be closed."""
        self.revisit(self.graph.callers[function])
        for caller in self.graph.callers[function]:
            summary = self.summaries[caller]
            if summary.left or summary.raised:
                summary.left, summary.raised = {}, {}
                self.reconsider_callers(caller)

    def run(self):
        self.revisit(scope for scope, nodes in self.graph.nodes.items() if has_opening(self.source, nodes))
        while self.order:
            scope = self.scopes[heapq.heappop(self.order)]
            self.pending.remove(scope)
            self.flow(scope).update()

    def flow(self, scope):
        if scope not in self.flows:
            self.flows[scope] = LinkedFlow(self, scope)
        return self.flows[scope]

    def links_of(self, function):
        """Finds those of all that it calls too, until recursion adds no more."""
        if function in self.links:
            return self.links[function]
        self.links[function], order, callers = [], [function], defaultdict(list)
        for caller in order:
            for callee in self.flow(caller).callees:
                callers[callee].append(caller)
                if callee not in self.links:
                    self.links[callee] = []
                    order.append(callee)

        pending, levels = OrderedDict.fromkeys(reversed(order)), Counter()
        while pending:
            scope, _ = pending.popitem(last=False)
            links = self.links[scope] + sharing.links_left(self.flow(scope))
            for most_keys, most_links in LINK_LIMITS[levels[scope] :]:
                links = sharing.shortened(links, most_keys)
                if len(links) <= most_links or not most_keys:
                    break
                levels[scope] += 1
            if links != self.links[scope]:
                self.links[scope] = links
                pending.update(dict.fromkeys(callers[scope]))
        return self.links[function]


class LinkedFlow(FileFlow):
    def __init__(self, search, scope):
        self.search, self.graph = search, search.graph
        nodes = self.graph.nodes[scope]
        self.closures = [node for node in nodes if isinstance(node, FUNCTIONS)]
        self.runs_at_once = isinstance(scope, ast.FunctionDef) and not scope.decorator_list  # Unless it yields.
        self.is_manager = is_manager(search.source, scope)
        self.returns = []  # The steps from which a `return` leaves the innermost block with a cleanup.
        self.callees = defaultdict(list)  # The steps at which each of these functions may leave objects somewhere.
        self.call_parts = defaultdict(list)  # The same steps, by the call's node and by each argument's.
        self.namespace, self.scope = Namespace(self.graph, scope), scope
        self.summarizer = Summarizer(search, self)
        super().__init__(search.source, self.namespace)
        self.visit(ast.Return(None))
        self.join(self.returns)
        self.do(self.summarizer.note_return)
        self.raising_step = len(self.steps)
        if scope is not self.graph.top:
            self.join(self.catchers.pop())
            self.do(self.summarizer.note_raise)

    def update(self):
        self.follow(self.summarizer.begin())
        self.summarizer.finish()

    # Results

    def visit_Return(self, node):
        if not self.is_manager:
            self.do(grips.forget, (RESULT,))
        if node.value:
            for function in self.closures:  # It may have been defined before its file was opened.
                self.enclose((function.name,), names_in(function) - self.graph.local_names[function])
            self.visit(node.value)
            self.move((RESULT,), node.value)
        self.returns += self.ends
        self.may_raise()  # Like an exception, it leaves by way of each cleanup.
        self.ends = []

    def run_with_cleanup(self, run, clean_up):
        """Returns get a copy of the cleanup to themselves too, which shows what's closed if nothing is raised."""
        outer, inner = self.returns, []

        def run_inside():
            self.returns = inner
            run()
            self.returns = outer

        super().run_with_cleanup(run_inside, clean_up)
        if inner:
            finished = self.ends
            self.join(inner)
            clean_up()
            self.returns += self.ends
            self.ends = finished

    def visit_Yield(self, node):
        self.runs_at_once = False
        self.generic_visit(node)
        if self.is_manager:  # A `with` gets this value, and then runs the rest, which may close it.
            self.move((RESULT, ENTERED), node.value)
            self.returns += self.ends  # If the `with` is cut short, only the cleanups run.
            self.may_raise()
            return
        ends = self.ends
        self.do(grips.copy, (RESULT, ITEM), (node.value,) if isinstance(node, ast.Yield) else (node.value, ITEM))
        self.do(self.summarizer.note_yield)
        self.ends = ends

    visit_YieldFrom = visit_Yield

    # Calls

    def visit_Attribute(self, node):
        super().visit_Attribute(node)
        is_method = node.attr in self.graph.methods and node.attr not in self.graph.properties
        if is_method and self.is_stored(node) and not self.graph.classes(self.scope, node.value):
            self.do(grips.wrap, (node,), (node.value,))  # Another class's attribute may only share its name.
        if keepers := self.graph.keepers.get(node.attr):
            self.do(sharing.link, *(Move((node,), (self.root_of(variable), node.attr)) for variable in keepers))
        if getters := self.graph.properties.get(node.attr):
            self.link_calls(node, [(getter, list(passed(getter, node.value, [], []))) for getter in getters])

    def root_of(self, variable):
        owner, name = variable
        is_hidden = owner is self.scope and name not in self.variables  # A comprehension's target has its name.
        return variable if is_hidden else self.namespace.root_of(variable)

    def call(self, node, subject, arguments):
        targets = list(self.graph.targets(self.scope, node))
        classes = self.graph.classes(self.scope, node.func)
        if called_name(node) == "__init__":
            self.initialize(subject, arguments, targets)
        is_made_elsewhere = any(each.bases or not self.graph.methods_of([each], "__init__") for each in classes)
        is_unsure = subject is not node.func or subject in self.graph.unsure_reads
        if not targets or is_made_elsewhere or is_unsure:  # Another module's code may run.
            super().call(node, subject, arguments)
        elif classes:  # An object reaches its class's attributes.
            self.do(grips.wrap, (node,), (subject,))
        if targets:
            self.call_own(node, targets, node.args, node.keywords, subject if subject is node.func else None)
        if finishers := self.graph.finishers(self.scope, node):
            self.call_own(node, finishers, [], [])

    def initialize(self, subject, arguments, targets):
        """Another module's base class may keep whatever its `__init__` is given."""
        is_own = targets if is_super(subject) else self.graph.classes(self.scope, subject)
        parts = [subject, *arguments] if is_super(subject) else arguments
        for part in [] if is_own else parts[1:]:
            self.store(parts[0], [ANY], (part,))

    def may_hold_parts(self, call):
        is_class = self.graph.classes(self.scope, call.func) or super().may_hold_parts(call)
        return is_class and not any(self.graph.targets(self.scope, call))

    def makes_new_object(self, node):
        if isinstance(node, ast.Call) and (classes := self.graph.classes(self.scope, node.func)):
            return not self.graph.methods_of(classes, "__new__")  # That may hand back an old one.
        return super().makes_new_object(node)

    def is_stored(self, attribute):
        classes = self.graph.classes(self.scope, attribute.value)
        return any(attribute.attr in attributes(each) for each in classes) or super().is_stored(attribute)

    def pass_defaults(self, subject, function):
        """Returns keyword arguments that stand for the defaults which the called value keeps."""
        keywords = [ast.keyword(name, ast.expr()) for name in defaults(function)] if subject else []
        for keyword in keywords:
            self.do(grips.wrap, (keyword.value,), (subject, keyword.arg))
        return keywords

    def wrappable(self, call, part):
        # The script's own method says for itself which of its object's attributes it returns.
        match call.func:
            case ast.Attribute(value=subject, attr=name) if subject is part and name in self.graph.methods:
                return part, name
        return (part,)

    def may_swallow_exceptions(self, manager):
        """The script's own function can only do so by a `try` or a `with` of its own."""
        is_sure = isinstance(manager, ast.Call) and manager.func not in self.graph.unsure_reads
        own = self.graph.defined(self.scope, manager.func) if is_sure else []
        if own and all(is_manager(self.source, each) and len(each.decorator_list) == 1 for each in own):
            return any(isinstance(node, CATCHING) for each in own for node in self.graph.nodes[each])
        return super().may_swallow_exceptions(manager)

    def exit(self, item):
        self.call_own(ast.expr(), self.graph.targets(self.scope, item), [], [])
        super().exit(item)

    def call_own(self, node, targets, arguments, keywords, called=None):
        calls = [
            (function, list(passed(function, receiver, arguments, keywords + self.pass_defaults(called, function))))
            for function, receiver in targets
        ]
        if not calls:
            return
        self.link_calls(node, calls)
        places = {argument: self.place(argument) for _, bound in calls for _, argument, _ in bound}
        self.do(sharing.link, *(Move((node, WRAPPED), (argument,)) for argument in places if argument is not node))
        step = self.add_step()
        self.written.update(place[0] for place in places.values())
        call = Call(node, calls, places, step, is_caught=len(self.catchers) > 1)
        if call.is_caught or self.scope is not self.graph.top:
            self.do(self.run_failing_call, call)
            self.may_raise()
            self.ends = [step]
        self.do(self.run_call, call)

    def link_calls(self, node, calls):
        def moves(is_result):
            for function, bound in calls:
                for link in self.search.links_of(function):
                    if (link.target[0] == RESULT) == is_result:
                        targets, sources = (self.paths_here(node, function, bound, path) for path in link[:2])
                        for target, source in itertools.product(targets, sources):
                            yield Move(target, source, is_store=not is_result and len(target) > 1)

        steps = len(self.steps), len(self.steps) + 1
        self.do(sharing.link_later, lambda: moves(is_result=False))
        self.do(sharing.link_later, lambda: moves(is_result=True))
        for function, _ in calls:
            self.callees[function] += steps
        for part in {node, *(argument for _, bound in calls for _, argument, _ in bound)}:
            self.call_parts[part] += steps

    def steps_linking(self, root):
        """Those of `link_calls` whose moves may start or end at a root."""
        if not isinstance(root, str) and not is_variable(root):
            return self.call_parts.get(root, ())
        users = self.graph.indirect_users(self.graph.variable(self.scope, root) if isinstance(root, str) else root)
        return sorted(step for function in self.callees.keys() & users for step in self.callees[function])

    def paths_here(self, node, function, bound, path):
        """What one of a function's paths may be in this call of it."""
        root, *keys = path
        if root == RESULT or isinstance(root, Made):
            return [(node if root == RESULT else Made(node, root.variable), *keys)]
        if root[0] is not function:
            return [(self.namespace.root_of(root), *keys)]
        found = [(each, *keys) if is_sure else (each, DEEP) for name, each, is_sure in bound if name == root[1]]
        default = defaults(function).get(root[1])
        has_object = default and not isinstance(default, ast.Constant)
        return found + [((self.graph.parents[function], default), *keys)] if has_object else found

    def run_failing_call(self, state, call):
        summaries = [self.search.summaries[function] for function, _ in call.targets]
        leaves_more = any(grips.merge(each.left, each.raised) is not each.left for each in summaries if each.raised)
        after = self.run_call(state, call, is_raising=True) if leaves_more else {}
        if call.is_caught:
            return after

        # The scope ends here, so all that matters is what it leaves in its callers' objects.
        parameters = self.namespace.parameters
        kept = {root: held for root, held in after.items() if isinstance(root, Reached) or root in parameters}
        return dict.fromkeys(after, set()) | kept

    def left_by(self, function, call, is_raising):
        """The grips that a function leaves, in its own terms."""
        summary = self.search.summaries[function]
        left = set().union(*summary.left.values())
        for root, held in summary.raised.items():
            # A context manager's cleanup may fail before its close, which only matters if the script goes on.
            if call.is_caught if root == RESULT else is_raising or not self.search.flows[function].runs_at_once:
                left |= held
        return left

    def run_call(self, state, call, is_raising=False):
        # What's put at each place, and in each container, is gathered at a root of its own, and stored from there.
        gains, stores = defaultdict(ast.expr, {(call.node,): call.node}), defaultdict(ast.expr)
        new, closed = [], []
        for function, bound in call.targets:
            summary, given = self.search.summaries[function], self.give_arguments(state, function, bound)
            if left := self.left_by(function, call, is_raising):
                new += translated(left, given, self.roots_here(call, function, bound, left, gains, stores))
            closed.append({grip.holder for argument in summary.closed for grip in given[argument]})
            if isinstance(call.node, ast.Call) and isinstance(call.node.func, ast.Name):
                closed[-1].update(outer.holder for outer in summary.outers_closed(self.namespace))
        if not state and not new:
            return state

        state = grips.merge(state, {alias[0]: set() for grip in new for alias in grip.aliases})
        state = grips.add(state, new)
        for path in set.intersection(*closed):
            if self.surely_calls_own(call.node, path):
                state = grips.close(state, path)
        gathered = {*gains.values(), *stores.values()} - {call.node}
        if changed := set().union(*(self.graph.changes(function) for function, _ in call.targets)):
            state = grips.doubt(state, lambda path: path[0] not in gathered and not changed.isdisjoint(path))

        for (container, place, is_gained), root in stores.items():
            state = self.give_to_sharers(state, call.step, container, place, [], (root,))
            state = state if is_gained else give(state, [place], [], (root,))
        for place, root in gains.items():
            if root in gathered and root in state:
                state = grips.copy({place[0]: set()} | state, place, (root,))
        for root in gathered:
            state = grips.forget(state, (root,))
        return state

    def give_arguments(self, state, function, bound):
        """Maps each Argument that the function is given to the grips that it stands for."""
        summary, given = self.search.summaries[function], defaultdict(list)
        for name, argument, is_sure in bound:
            for grip, rest, is_direct in grips.inside(state, (argument,)):
                if name == "self" and is_direct and not rest:
                    continue  # A file's own methods aren't the script's.
                given[Argument((name, *rest), is_direct) if is_sure else Argument((name,), False)].append(grip)
        if not summary.arguments.issuperset(given):
            summary.arguments.update(given)
            self.search.revisit([function])
        return given

    def roots_here(self, call, function, bound, left, gains, stores):
        """Maps the roots in a function's grips to those that gather for them, and whether each is surely the same."""
        inner = self.search.flows[function].namespace
        roots = defaultdict(list, {RESULT: [(call.node, True)]})
        for name, argument, is_sure in bound:
            roots[name].append((gains[call.places[argument]], is_sure))
        for root in {path[0] for grip in left for path in [grip.holder, *grip.aliases]}:
            if isinstance(root, Reached):
                owner, name = root.variable
                is_gained = owner is function and name not in inner.assigned  # The parameter has these files too.
                for first, *keys in self.paths_here(call.node, function, bound, (root.variable, *root.keys)):
                    place = (*call.places.get(first, (first,)), *keys)
                    roots[root].append((stores[(first, *keys), place, is_gained], True))
            elif inner.is_outer_name(root) and self.namespace.shared.get(root) == inner.shared[root]:
                roots[root].append((gains[root,], True))
        return roots

    def surely_calls_own(self, node, path):
        """Whether the file at this path was given to the script's own code, and not to something of the same name."""
        match node:
            case ast.Call(func=ast.Name()):
                return node.func not in self.graph.unsure_reads
            case ast.Call(func=ast.Attribute(value=subject)) if subject is not path[0]:
                return False
        return len(path) > 1 and path[1] in self.source.assigned_attributes - self.graph.outside_attributes

    # Shared variables

    def note_change(self, state):
        super().note_change(state)
        self.search.shared_files.note(self, state)

    def visit_Name(self, node):
        super().visit_Name(node)
        if node.id in self.namespace.shared and node.id in self.variables:
            self.do(functools.partial(self.search.shared_files.read, self.namespace), node)


def is_manager(source, scope):
    marks = scope.decorator_list if isinstance(scope, FUNCTIONS) else ()
    return any(source.is_call_of(ast.Call(mark), MANAGERS) for mark in marks)


def translated(left, given, roots):
    """Yields a function's grips in its caller's terms. `roots` says what its result and parameters may be there."""
    for grip in left:
        arguments = [root for root, *_ in grip.aliases if isinstance(root, Argument)]
        aliases = {(root, *alias[1:]) for alias in grip.aliases for root, is_sure in roots[alias[0]] if is_sure}
        for known in [each.aliases for each in given[arguments[0]]] if arguments else [set()]:
            for root, is_sure in roots[grip.holder[0]]:
                holder = (root, *grip.holder[1:]) if is_sure else (root,)
                yield grips.grip_at(holder, is_sure and grip.is_direct, aliases | known)
