"""Turns one scope's code into steps, and says what each does to the values that it handles."""

import ast

from analysis.files import own_calls
from analysis.files.closing import closed_by_loop, file_guard
from analysis.files.effects import Close, Copy, DropExpressions, Forget, Move, Moves, Raise, ReadShared, Reassign
from analysis.files.effects import Renew, ReplaceAttribute, Return, Store, Wrap, Yield
from analysis.files.grips import PLAIN_ATTRIBUTES
from analysis.files.library_calls import LibraryCall, keep_in_base_class
from analysis.files.namespace import Namespace
from analysis.files.paths import ANY, ENTERED, INPUT, ITEM, KEY, RESULT, Temporary, is_exact, keys_of
from analysis.flow import FlowBuilder
from analysis.source import FUNCTIONS, attributes, called_name, defaults, is_super, names_in, parameters

MANAGERS = {"contextmanager", "asynccontextmanager"}
CATCHING = (ast.Try, ast.TryStar, ast.With, ast.AsyncWith)


class FileFlow(FlowBuilder):
    """A flow whose steps have effects. Each expression leaves its value at the path `(node,)`."""

    def __init__(self, source, graph, scope):
        self.graph, self.scope, self.namespace = graph, scope, Namespace(graph, scope)
        super().__init__(source, {}, set(self.namespace.names))
        self.effects = {}  # By step.
        self.hand_over_steps = own_calls.HandOverSteps(self.namespace)
        self.written = set()  # The roots that are assigned or stored into.
        self.runs_at_once = isinstance(scope, ast.FunctionDef) and not scope.decorator_list  # Unless it yields.
        self.is_manager = is_manager(source, scope)

        # These are only needed while the steps are added.
        self.sources = {}  # The path of the value that each target is given.
        self.kept_at = {}  # A value that outlasts its line is kept at the statement that uses it.
        self.class_variables = {}  # In a class's body, the path of each attribute that it assigns.
        self.closures = [node for node in graph.nodes[scope] if isinstance(node, FUNCTIONS)]
        self.returns = []  # The steps from which a `return` leaves the innermost block with a cleanup.
        self.cleanups = [0]  # The catchers that an exception can't skip.

        self.catchers.append([])
        self.visit_all([*scope.body, ast.Return(None)])  # To run off the end is to return.
        self.join(self.returns)
        self.do(Return())
        self.raising_step = len(self.steps)  # The steps from here on only run after an exception.
        if scope is not graph.top:
            self.join(self.catchers.pop())
            self.do(Raise())

    def do(self, effect):
        step = self.add_step()
        self.effects[step] = effect
        return step

    def visit(self, node):
        if isinstance(node, ast.stmt):
            self.do(DropExpressions())
            if can_fail(node):
                self.catch_here()
        if isinstance(getattr(node, "ctx", None), (ast.Store, ast.Del)):
            self.bind(node, self.sources.get(node))
        else:
            if self.makes_new_object(node):
                self.do(Renew(node))
            super().visit(node)
        if node in self.kept_at:
            self.do(Forget((self.kept_at[node],)))
            self.do(Copy((self.kept_at[node],), (node,)))

    def makes_new_object(self, node):
        if isinstance(node, ast.Call) and (classes := self.graph.classes(self.scope, node.func)):
            return not self.graph.methods_of(classes, "__new__")  # That may hand back an old one.
        return isinstance(node, (ast.List, ast.Set, ast.Dict, ast.ListComp, ast.SetComp, ast.DictComp))

    # Assignments

    def variable(self, name):
        if name not in self.variables:  # A comprehension's target is another variable, so no name is its root.
            return ("." + name,)
        return self.class_variables.get(name, (name,))

    def place(self, node):
        """The path by which a variable reaches an expression's value, if any does."""
        match node:
            case ast.Name():
                return self.variable(node.id)
            case ast.Attribute():
                return (*self.place(node.value), node.attr)
            case ast.Subscript():
                return (*self.place(node.value), ITEM)
        return self.behind_super(node) or (node,)

    def behind_super(self, node):
        """For a call of `super`, the path of the object that it stands for."""
        if is_super(node) and len(node.args) == 2:
            return self.place(node.args[1])
        own = self.namespace.parameters
        return self.variable(own[0]) if is_super(node) and own else None

    def reassign(self, variable, source):
        self.written.add(variable[0])
        self.do(Reassign(variable[0]))
        self.do(Forget(variable))
        if source:
            self.do(Copy(variable, source))

    def store(self, container, keys, source):
        if isinstance(container, ast.Attribute) and container.attr == "__dict__":
            container, keys = container.value, [ANY]
        place = self.place(container)
        self.written.add(place[0])
        self.do(Store(len(self.steps), (container,), place, keys, source))
        self.do(Moves([Move((container, *keys), source, is_store=True)]))
        self.do(Copy((*place, *keys), source))

    def assign(self, node, name, pin=None):
        self.reassign(self.class_variables.get(name, (name,)), self.sources.get(node))

    def bind(self, target, source):
        match target:
            case ast.Name():
                self.reassign(self.variable(target.id), source)
            case ast.Tuple(elts=parts) | ast.List(elts=parts):
                for key, part in zip(keys_of(parts), parts):
                    self.bind(part, source and (*source, key))
            case ast.Starred():
                self.do(Copy((target, ITEM), source))
                self.bind(target.value, (target,))
            case _:
                self.generic_visit(target)
                self.may_raise()
                place = self.place(target)
                if isinstance(target, ast.Attribute):
                    self.do(ReplaceAttribute(target.attr))
                if is_exact(place):
                    self.do(Forget(place))
                if source:
                    self.store(target.value, place[-1:], source)
                if isinstance(target, ast.Subscript):  # A dict holds its keys too.
                    self.store(target.value, [KEY], (target.slice,))

    def visit_Assign(self, node):
        self.sources.update(dict.fromkeys(node.targets, (node.value,)))
        super().visit_Assign(node)

    def visit_AnnAssign(self, node):
        self.sources[node.target] = (node.value,)
        if node.value:
            super().visit_AnnAssign(node)

    def visit_AugAssign(self, node):
        super().visit(node.target)  # This reads it.
        self.visit(node.value)
        for key in item_keys(node.op):
            self.store(node.target, [key], (node.value, key))

    def visit_NamedExpr(self, node):
        self.visit(node.value)
        self.bind(node.target, (node.value,))
        self.may_raise()
        self.move((node,), node.value)

    def visit_For(self, node):
        self.kept_at[node.iter] = node
        self.visit(node.iter)
        head = self.add_step()
        self.may_raise()
        if closed := closed_by_loop(self.source, node):
            collection, keys = closed
            for key in keys:
                self.do(Close((*self.place(collection), key)))
        self.do(Forget((node,)))
        finished, self.ends = self.ends, [head]
        self.bind(node.target, (node, ITEM))
        self.finish_loop(node, head, finished)

    visit_AsyncFor = visit_For

    def visit_Match(self, node):
        self.kept_at[node.subject] = node
        for case in node.cases:
            self.sources.update(dict.fromkeys(ast.walk(case.pattern), (node, ITEM)))
            self.sources[case.pattern] = (node,)
        super().visit_Match(node)

    # Values

    def move(self, target, part, effect=Copy):
        self.do(effect(target, (part,)))
        self.do(Forget((part,)))

    def visit_Name(self, node):
        self.do(Forget((node,)))
        self.do(Copy((node,), self.variable(node.id)))
        if node.id in self.namespace.shared and node.id in self.variables:
            self.do(ReadShared(node))

    def visit_Attribute(self, node):
        self.visit(node.value)
        if self.is_stored(node):
            self.do(Copy((node,), (node.value, node.attr)))
            is_method = node.attr in self.graph.methods and node.attr not in self.graph.properties
            if is_method and not self.graph.classes(self.scope, node.value):
                self.do(Wrap((node,), (node.value,)))  # Another class's attribute may only share its name.
        else:  # It may be a method, which holds its whole object.
            self.do(Wrap((node,), (node.value,)))
            self.do(Moves([Move((node,), (node.value, node.attr))]))
        if classes := self.graph.classes_with.get(node.attr):
            self.do(Moves([Move((node,), (self.root_of(variable), node.attr)) for variable in classes]))
        if getters := self.graph.properties.get(node.attr):
            own_calls.read_property(self, node, getters)

    def is_stored(self, attribute):
        name = attribute.attr
        if name in self.source.assigned_attributes or name in PLAIN_ATTRIBUTES:
            return True
        return any(name in attributes(each) for each in self.graph.classes(self.scope, attribute.value))

    def root_of(self, variable):
        owner, name = variable
        is_hidden = owner is self.scope and name not in self.variables  # A comprehension's target has its name.
        return variable if is_hidden else self.namespace.root_of(variable)

    def visit_Subscript(self, node):
        self.generic_visit(node)
        self.do(Copy((node, ITEM) if isinstance(node.slice, ast.Slice) else (node,), (node.value, ITEM)))

    def visit_Starred(self, node):
        self.visit(node.value)
        self.do(Copy((node,), (node.value, ITEM)))

    def visit_Await(self, node):
        self.visit(node.value)
        self.move((node,), node.value)

    def visit_Tuple(self, node):
        for key, part in zip(keys_of(node.elts), node.elts):
            self.visit(part)
            self.move((node, key if isinstance(node, ast.Tuple) else ITEM), part)

    visit_List = visit_Set = visit_Tuple

    def visit_Dict(self, node):
        super().visit_Dict(node)
        for key, value in zip(node.keys, node.values):
            if key:
                self.move((node, KEY), key)
                self.move((node, ITEM), value)
            else:
                self.do(Copy((node, KEY), (value, KEY)))
                self.do(Copy((node, ITEM), (value, ITEM)))

    def visit_BinOp(self, node):
        for part in node.left, node.right:
            self.visit(part)
            if isinstance(node.op, (ast.Add, ast.Mult, ast.Sub, ast.BitAnd, ast.BitOr, ast.BitXor)):
                for key in item_keys(node.op):
                    self.do(Copy((node, key), (part, key)))
            self.do(Forget((part,)))

    def visit_IfExp(self, node):
        super().visit_IfExp(node)
        self.move((node,), node.body)
        self.move((node,), node.orelse)

    def visit_BoolOp(self, node):
        super().visit_BoolOp(node)
        self.take_operand(node, node, Copy)

    def take_operand(self, node, part, effect):
        if not isinstance(part, ast.BoolOp):
            self.move((node,), part, effect)
            return
        for operand in part.values:  # A file is true, so `f and x` is never f itself.
            is_passed_over = isinstance(part.op, ast.And) and operand is not part.values[-1]
            self.take_operand(node, operand, Wrap if is_passed_over else effect)

    def visit_ListComp(self, node):
        results = {KEY: node.key, ITEM: node.value} if isinstance(node, ast.DictComp) else {ITEM: node.elt}
        self.sources.update((generator.target, (generator.iter, ITEM)) for generator in node.generators)
        self.comprehend(node.generators, results.values())
        for key, part in results.items():
            self.move((node, key), part)

    visit_SetComp = visit_DictComp = visit_ListComp

    def visit_GeneratorExp(self, node):
        self.visit_ListComp(node)
        self.move((node, INPUT), node.generators[0].iter, Wrap)
        self.enclose((node, INPUT), names_in(node))

    def visit_Lambda(self, node):
        self.keep_defaults(node)
        self.enclose((node, INPUT), names_in(node) - {parameter.arg for parameter in parameters(node.args)})

    def keep_defaults(self, function):
        for name, default in defaults(function).items():
            self.visit(default)
            self.do(Moves([Move(((self.scope, default),), (default,))]))  # It's kept as if in a variable.
            self.move((function, name), default, Wrap)

    def visit_FunctionDef(self, node):
        self.visit_all(node.decorator_list)
        if node.name in self.class_variables:  # What a method mentions is found when it's called.
            self.keep_defaults(node)
        else:
            self.visit_Lambda(node)
        self.define(node)

    visit_AsyncFunctionDef = visit_FunctionDef

    def visit_ClassDef(self, node):
        self.visit_all([*node.decorator_list, *node.bases, *node.keywords])
        for base in node.bases:
            self.move((node,), base, Wrap)
        outer, self.class_variables = self.class_variables, {name: (node, name) for name in attributes(node)}
        for name, path in self.class_variables.items():  # Until the body assigns a name, it reads the one outside.
            self.do(Copy(path, (name,)))
        self.visit_all(node.body)
        self.class_variables = outer
        self.define(node)

    def define(self, node):
        self.sources[node] = (node,)
        self.assign(node, node.name)
        self.do(Forget((node,)))

    def enclose(self, target, names):
        for name in sorted(names):
            self.do(Wrap(target, self.variable(name)))

    # Calls and results

    def visit_Call(self, node):
        if place := self.behind_super(node):
            self.visit_all(node.args)
            self.do(Forget((node,)))
            self.do(Copy((node,), place))
            return
        subject = node.func.value if isinstance(node.func, ast.Attribute) else node.func
        arguments = [*node.args, *(keyword.value for keyword in node.keywords)]
        self.visit_all([subject, *arguments])
        self.call(node, subject, arguments)
        for part in subject, *arguments:
            self.do(Forget((part,)))
        self.may_raise()

    def call(self, node, subject, arguments):
        """A call may run the script's own code, another module's, or both."""
        targets = list(self.graph.targets(self.scope, node))
        classes = self.graph.classes(self.scope, node.func)
        if called_name(node) == "__init__":
            keep_in_base_class(self, subject, arguments, targets)
        is_made_elsewhere = any(each.bases or not self.graph.methods_of([each], "__init__") for each in classes)
        is_unsure = subject is not node.func or subject in self.graph.unsure_reads
        if not targets or is_made_elsewhere or is_unsure:
            LibraryCall(self, node, subject, arguments).add_steps()
        elif classes:  # An object reaches its class's attributes.
            self.do(Wrap((node,), (subject,)))
        if targets:
            called = subject if subject is node.func else None
            own_calls.add_steps(self, node, targets, node.args, node.keywords, called)
        if finishers := self.graph.finishers(self.scope, node):
            own_calls.add_steps(self, node, finishers)

    def visit_Return(self, node):
        if not self.is_manager:
            self.do(Forget((RESULT,)))
        if node.value:
            for function in self.closures:  # It may have been defined before its file was opened.
                self.enclose((function.name,), names_in(function) - self.graph.local_names[function])
            self.visit(node.value)
            self.move((RESULT,), node.value)
        self.returns += self.ends
        self.may_raise()  # Like an exception, it leaves by way of each cleanup.
        self.ends = []

    def visit_Yield(self, node):
        self.runs_at_once = False
        self.generic_visit(node)
        if self.is_manager:  # A `with` gets this value, and then runs the rest, which may close it.
            self.move((RESULT, ENTERED), node.value)
            self.returns += self.ends  # If the `with` is cut short, only the cleanups run.
            self.may_raise()
            return
        ends = self.ends
        self.do(Copy((RESULT, ITEM), (node.value,) if isinstance(node, ast.Yield) else (node.value, ITEM)))
        self.do(Yield())
        self.ends = ends

    visit_YieldFrom = visit_Yield

    # Conditions and exceptions

    def test(self, node):
        guard = file_guard(node)
        if not guard and not isinstance(node, (ast.BoolOp, ast.UnaryOp)):
            self.may_raise()
        outcomes = list(super().test(node))
        if guard:
            file, outcome = guard
            self.ends = outcomes[outcome]
            self.do(Close((file,)))
            outcomes[outcome] = self.ends
        return outcomes

    def catch_here(self):
        for catcher in self.catchers[self.cleanups[-1] :]:
            catcher.extend(self.ends)

    def may_raise(self):
        ends = self.ends
        self.do(DropExpressions())
        self.catch_here()
        self.ends = ends

    def run_with_cleanup(self, run, clean_up):
        """Returns get a copy of the cleanup to themselves too, which shows what's closed if nothing is raised."""
        outer, inner = self.returns, []

        def run_inside():
            self.cleanups.append(len(self.catchers) - 1)
            self.returns = inner
            run()
            self.returns = outer
            self.cleanups.pop()

        super().run_with_cleanup(run_inside, clean_up)
        if inner:
            finished = self.ends
            self.join(inner)
            clean_up()
            self.returns += self.ends
            self.ends = finished

    def visit_With(self, node, first=0):
        if first == len(node.items):
            self.visit_all(node.body)
            return

        def run():
            entered = self.sources[item.optional_vars] = (Temporary(),)
            self.do(Copy(entered, (item,)))
            self.do(Copy(entered, (item, ENTERED)))
            self.visit_all([item.optional_vars])
            self.visit_With(node, first + 1)

        item = node.items[first]
        self.kept_at[item.context_expr] = item
        self.visit(item.context_expr)
        self.catchers.append([])
        self.run_with_cleanup(run, lambda: self.exit(item))
        raised = self.catchers.pop()
        self.join(self.ends, raised if self.may_swallow_exceptions(item.context_expr) else [])

    visit_AsyncWith = visit_With

    def may_swallow_exceptions(self, manager):
        """The script's own function can only do so by a `try` or a `with` of its own."""
        is_sure = isinstance(manager, ast.Call) and manager.func not in self.graph.unsure_reads
        own = self.graph.defined(self.scope, manager.func) if is_sure else []
        if own and all(is_manager(self.source, each) and len(each.decorator_list) == 1 for each in own):
            return any(isinstance(node, CATCHING) for each in own for node in self.graph.nodes[each])
        return super().may_swallow_exceptions(manager)

    def exit(self, item):
        own_calls.add_steps(self, Temporary(), self.graph.targets(self.scope, item))
        self.do(Close((item,)))
        self.do(Forget((item,)))
        self.may_raise()


def can_fail(statement):
    """Whether it may raise before it has done anything. A close that fails has still closed its file."""
    match statement:
        case ast.Expr(value=ast.Call(func=ast.Attribute(attr="close"), args=[])):
            return False
    return not isinstance(statement, (ast.Try, ast.TryStar, ast.If, ast.Pass, ast.Break, ast.Continue))


def item_keys(operator):
    """The keys of the items that an operator may take from a collection."""
    return [ITEM, KEY] if isinstance(operator, ast.BitOr) else [ITEM]


def is_manager(source, scope):
    marks = scope.decorator_list if isinstance(scope, FUNCTIONS) else ()
    return any(source.is_one_of(mark, MANAGERS) for mark in marks)
