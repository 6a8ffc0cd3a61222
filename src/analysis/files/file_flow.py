"""Follows written files along every route through one scope.

Reassigning the last variable that holds an open file is what flushes it, and a split would put that off.
"""

import ast
import functools

from analysis import library
from analysis.files.effects import Close, Copy, DropExpressions, Forget, Move, Moves, Open, Reassign, Renew
from analysis.files.effects import ReplaceAttribute, Store, Wrap
from analysis.files.grips import PLAIN_ATTRIBUTES
from analysis.files.opening import opens_for_writing
from analysis.files.paths import ANY, DEEP, ENTERED, INPUT, ITEM, KEY, VALUE, is_exact
from analysis.flow import FlowBuilder
from analysis.source import attributes, called_name, defaults, is_super, names_in, parameters


class FileFlow(FlowBuilder):
    """A flow whose steps change a state of grips. Each expression leaves its value at the path `(node,)`."""

    def __init__(self, source, namespace):
        self.namespace, self.scope = namespace, namespace.scope
        super().__init__(source, {}, set(namespace.names))
        self.effects = {}  # By step.
        self.sources = {}  # The path of the value that each target is given.
        self.keepers = {}  # A value that outlasts its line is kept at the statement that uses it.
        self.written = set()  # The roots that are assigned or stored into.
        self.class_variables = {}  # In a class's body, the path of each attribute that it assigns.
        self.catchers.append([])
        self.cleanups = [0]  # The catchers that an exception can't skip.
        self.visit_all(self.scope.body)

    def do(self, effect):
        self.effects[self.add_step()] = effect

    def visit(self, node):
        if isinstance(node, ast.stmt):
            self.do(DropExpressions())
            if can_fail(node):
                self.catch_here()
        if isinstance(getattr(node, "ctx", None), (ast.Store, ast.Del)):
            self.bind(node, self.sources.get(node))
        else:
            if self.makes_new_object(node):
                self.do(Renew(node))
            super().visit(node)
        if node in self.keepers:
            self.do(Forget((self.keepers[node],)))
            self.do(Copy((self.keepers[node],), (node,)))

    def makes_new_object(self, node):
        return isinstance(node, (ast.List, ast.Set, ast.Dict, ast.ListComp, ast.SetComp, ast.DictComp))

    # Assignments

    def variable(self, name):
        if name not in self.variables:  # A comprehension's target is another variable.
            return ("." + name,)
        return self.class_variables.get(name, (name,))

    def place(self, node):
        """The path by which a variable reaches an expression's value, if any does."""
        match node:
            case ast.Name():
                return self.variable(node.id)
            case ast.Attribute():
                return (*self.place(node.value), node.attr)
            case ast.Subscript():
                return (*self.place(node.value), ITEM)
        return self.behind_super(node) or (node,)

    def behind_super(self, node):
        """For a call of `super`, the path of the object that it stands for."""
        if is_super(node) and len(node.args) == 2:
            return self.place(node.args[1])
        own = self.namespace.parameters
        return self.variable(own[0]) if is_super(node) and own else None

    def reassign(self, variable, source):
        self.written.add(variable[0])
        self.do(Reassign(variable[0]))
        self.do(Forget(variable))
        if source:
            self.do(Copy(variable, source))

    def store(self, container, keys, source):
        if isinstance(container, ast.Attribute) and container.attr == "__dict__":
            container, keys = container.value, [ANY]
        place = self.place(container)
        self.written.add(place[0])
        self.do(Store(len(self.steps), (container,), place, keys, source))
        self.do(Moves([Move((container, *keys), source, is_store=True)]))
        self.do(Copy((*place, *keys), source))

    def assign(self, node, name, pin=None):
        self.reassign(self.class_variables.get(name, (name,)), self.sources.get(node))

    def bind(self, target, source):
        match target:
            case ast.Name():
                self.reassign(self.variable(target.id), source)
            case ast.Tuple(elts=parts) | ast.List(elts=parts):
                for key, part in zip(positions(parts), parts):
                    self.bind(part, source and (*source, key))
            case ast.Starred():
                self.do(Copy((target, ITEM), source))
                self.bind(target.value, (target,))
            case _:
                self.generic_visit(target)
                self.may_raise()
                place = self.place(target)
                if isinstance(target, ast.Attribute):
                    self.do(ReplaceAttribute(target.attr))
                if is_exact(place):
                    self.do(Forget(place))
                if source:
                    self.store(target.value, place[-1:], source)
                if isinstance(target, ast.Subscript):  # A dict holds its keys too.
                    self.store(target.value, [KEY], (target.slice,))

    def visit_Assign(self, node):
        self.sources.update(dict.fromkeys(node.targets, (node.value,)))
        super().visit_Assign(node)

    def visit_AnnAssign(self, node):
        self.sources[node.target] = (node.value,)
        if node.value:
            super().visit_AnnAssign(node)

    def visit_AugAssign(self, node):
        super().visit(node.target)  # This reads it.
        self.visit(node.value)
        for key in item_keys(node.op):
            self.store(node.target, [key], (node.value, key))

    def visit_NamedExpr(self, node):
        self.visit(node.value)
        self.bind(node.target, (node.value,))
        self.may_raise()
        self.move((node,), node.value)

    def visit_For(self, node):
        self.keepers[node.iter] = node
        self.visit(node.iter)
        head = self.add_step()
        self.may_raise()
        if closed := self.closed_by_loop(node):
            collection, keys = closed
            for key in keys:
                self.do(Close((*self.place(collection), key)))
        self.do(Forget((node,)))
        finished, self.ends = self.ends, [head]
        self.bind(node.target, (node, ITEM))
        self.finish_loop(node, head, finished)

    visit_AsyncFor = visit_For

    def closed_by_loop(self, loop):
        """If all that a loop does is close each item of a variable, returns that and the keys of those items."""
        match loop.body:
            case [ast.Expr(value=ast.Call(func=ast.Attribute(value=ast.Name(id=name), attr="close")))]:
                return self.all_given_to(name, loop.target, loop.iter)
        return None

    def all_given_to(self, name, target, items):
        parts = [] if ITEM in positions(getattr(target, "elts", [])) else getattr(target, "elts", [])
        match items, parts or target:
            case ast.Name(), ast.Name(id=given) if given == name:
                return items, [ITEM, KEY, VALUE]
            case (ast.Call(func=ast.Attribute(value=ast.Name(), attr="values")), ast.Name(id=given)) | (
                ast.Call(func=ast.Attribute(value=ast.Name(), attr="items")), [_, ast.Name(id=given)]
            ) if given == name:
                return items.func.value, [ITEM, VALUE]
            case ast.Call(func=ast.Name(id=function), args=[first, *_]), _ if function not in self.source.bound_names:
                if function in ("list", "reversed", "sorted", "tuple"):
                    return self.all_given_to(name, target, first)
                if function == "enumerate" and parts:
                    return self.all_given_to(name, parts[-1], first)
                if function == "zip" and is_strict(items) and ITEM not in positions(items.args):
                    return next(filter(None, map(functools.partial(self.all_given_to, name), parts, items.args)), None)
        return None

    def visit_Match(self, node):
        self.keepers[node.subject] = node
        for case in node.cases:
            self.sources.update(dict.fromkeys(ast.walk(case.pattern), (node, ITEM)))
            self.sources[case.pattern] = (node,)
        super().visit_Match(node)

    # Values

    def move(self, target, part, effect=Copy):
        self.do(effect(target, (part,)))
        self.do(Forget((part,)))

    def visit_Name(self, node):
        self.do(Forget((node,)))
        self.do(Copy((node,), self.variable(node.id)))

    def visit_Attribute(self, node):
        self.visit(node.value)
        if self.is_stored(node):
            self.do(Copy((node,), (node.value, node.attr)))
        else:  # It may be a method, which holds its whole object.
            self.do(Wrap((node,), (node.value,)))
            self.do(Moves([Move((node,), (node.value, node.attr))]))

    def is_stored(self, attribute):
        return attribute.attr in self.source.assigned_attributes or attribute.attr in PLAIN_ATTRIBUTES

    def visit_Subscript(self, node):
        self.generic_visit(node)
        self.do(Copy((node, ITEM) if isinstance(node.slice, ast.Slice) else (node,), (node.value, ITEM)))

    def visit_Starred(self, node):
        self.visit(node.value)
        self.do(Copy((node,), (node.value, ITEM)))

    def visit_Await(self, node):
        self.visit(node.value)
        self.move((node,), node.value)

    def visit_Tuple(self, node):
        for key, part in zip(positions(node.elts), node.elts):
            self.visit(part)
            self.move((node, key if isinstance(node, ast.Tuple) else ITEM), part)

    visit_List = visit_Set = visit_Tuple

    def visit_Dict(self, node):
        super().visit_Dict(node)
        for key, value in zip(node.keys, node.values):
            if key:
                self.move((node, KEY), key)
                self.move((node, ITEM), value)
            else:
                self.do(Copy((node, KEY), (value, KEY)))
                self.do(Copy((node, ITEM), (value, ITEM)))

    def visit_BinOp(self, node):
        for part in node.left, node.right:
            self.visit(part)
            if isinstance(node.op, (ast.Add, ast.Mult, ast.Sub, ast.BitAnd, ast.BitOr, ast.BitXor)):
                for key in item_keys(node.op):
                    self.do(Copy((node, key), (part, key)))
            self.do(Forget((part,)))

    def visit_IfExp(self, node):
        super().visit_IfExp(node)
        self.move((node,), node.body)
        self.move((node,), node.orelse)

    def visit_BoolOp(self, node):
        super().visit_BoolOp(node)
        self.take_operand(node, node, Copy)

    def take_operand(self, node, part, effect):
        if not isinstance(part, ast.BoolOp):
            self.move((node,), part, effect)
            return
        for operand in part.values:  # A file is true, so `f and x` is never f itself.
            is_passed_over = isinstance(part.op, ast.And) and operand is not part.values[-1]
            self.take_operand(node, operand, Wrap if is_passed_over else effect)

    def visit_ListComp(self, node):
        results = {KEY: node.key, ITEM: node.value} if isinstance(node, ast.DictComp) else {ITEM: node.elt}
        self.sources.update((generator.target, (generator.iter, ITEM)) for generator in node.generators)
        self.comprehend(node.generators, results.values())
        for key, part in results.items():
            self.move((node, key), part)

    visit_SetComp = visit_DictComp = visit_ListComp

    def visit_GeneratorExp(self, node):
        self.visit_ListComp(node)
        self.move((node, INPUT), node.generators[0].iter, Wrap)
        self.enclose((node, INPUT), names_in(node))

    def visit_Lambda(self, node):
        self.keep_defaults(node)
        self.enclose((node, INPUT), names_in(node) - {parameter.arg for parameter in parameters(node.args)})

    def keep_defaults(self, function):
        for name, default in defaults(function).items():
            self.visit(default)
            self.do(Moves([Move(((self.scope, default),), (default,))]))  # It's kept as if in a variable.
            self.move((function, name), default, Wrap)

    def visit_FunctionDef(self, node):
        self.visit_all(node.decorator_list)
        if node.name in self.class_variables:  # What a method mentions is found when it's called.
            self.keep_defaults(node)
        else:
            self.visit_Lambda(node)
        self.define(node)

    visit_AsyncFunctionDef = visit_FunctionDef

    def visit_ClassDef(self, node):
        self.visit_all([*node.decorator_list, *node.bases, *node.keywords])
        for base in node.bases:
            self.move((node,), base, Wrap)
        outer, self.class_variables = self.class_variables, {name: (node, name) for name in attributes(node)}
        for name, path in self.class_variables.items():  # Until the body assigns a name, it reads the one outside.
            self.do(Copy(path, (name,)))
        self.visit_all(node.body)
        self.class_variables = outer
        self.define(node)

    def define(self, node):
        self.sources[node] = (node,)
        self.assign(node, node.name)
        self.do(Forget((node,)))

    def enclose(self, target, names):
        for name in sorted(names):
            self.do(Wrap(target, self.variable(name)))

    def visit_Call(self, node):
        if place := self.behind_super(node):
            self.visit_all(node.args)
            self.do(Forget((node,)))
            self.do(Copy((node,), place))
            return
        subject = node.func.value if isinstance(node.func, ast.Attribute) else node.func
        arguments = [*node.args, *(keyword.value for keyword in node.keywords)]
        self.visit_all([subject, *arguments])
        self.call(node, subject, arguments)
        for part in subject, *arguments:
            self.do(Forget((part,)))
        self.may_raise()

    def call(self, node, subject, arguments):
        """The subject is what a method is called on, or else the function."""
        name, is_method = called_name(node), subject is not node.func
        if opens_for_writing(self.source, node):
            self.do(Open((node,)))
        if is_method and name == "close":
            self.do(Close((subject,)))
        if is_method and name in library.STORE:
            for part in arguments:
                self.store(subject, [KEY if name in library.STORE_KEY and part is arguments[0] else ITEM], (part,))
                for key in [ITEM, KEY] if name in library.STORE_ITEMS else []:
                    self.store(subject, [key], (part, key))
        match name, [subject, *arguments]:
            case "setattr" | "__setattr__", [*_, owner, _, value]:
                self.do(ReplaceAttribute(None))
                self.store(owner, [ANY], (value,))

        if name in library.PICK:
            whole = subject if name in library.GET_ITEM or not node.args else node.args[0]
            picked = [(whole, ANY if name == "getattr" else ITEM)]
            picked += [(part,) for part in node.args[library.PICK[name] :] if len(node.args) > 1]
            self.do(Moves([Move((node,), path) for path in picked]))

        if name == "vars":  # What's put in its result is put in the object.
            self.do(Moves([Move((node,), (part,)) for part in node.args]))

        items = items_given_by(node)
        for keys, path in items:
            self.do(Copy((node, ITEM, *keys), path))
        for part in [subject, *arguments] if name not in library.RETURN_DATA else []:
            if items:
                self.do(Wrap((node, INPUT), self.wrappable(node, part)))
            elif name in library.PASS_ON_CLOSE and part in node.args[:1]:
                self.do(Copy((node,), (part,)))
            elif name in library.GET_ITEM and is_method and part is subject:
                self.do(Copy((node,), (part, ITEM)))
            elif name in library.COLLECT_ITEMS:
                self.do(Copy((node, ITEM), (part, ITEM)))
            elif name in library.ITERATE:
                self.do(Wrap((node, INPUT), (part,)))
                self.do(Wrap((node, ITEM), (part, ITEM)))
            else:
                self.do(Wrap((node,), self.wrappable(node, part)))
                if part is not node.func and self.may_hold_parts(node):
                    self.do(Moves([Move((node, DEEP), (part, DEEP))]))

    def may_hold_parts(self, call):
        """Whether any part of what it's given may be found in its result, as for another module's class."""
        name = called_name(call) or ""
        return name in library.REGROUP or name[:1].isupper()

    def wrappable(self, call, part):
        """The path of as much of a subject or an argument as the call's result may wrap."""
        return (part,)

    # Conditions and exceptions

    def test(self, node):
        guard = file_guard(node)
        if not guard and not isinstance(node, (ast.BoolOp, ast.UnaryOp)):
            self.may_raise()
        outcomes = list(super().test(node))
        if guard:
            file, outcome = guard
            self.ends = outcomes[outcome]
            self.do(Close((file,)))
            outcomes[outcome] = self.ends
        return outcomes

    def catch_here(self):
        for catcher in self.catchers[self.cleanups[-1] :]:
            catcher.extend(self.ends)

    def may_raise(self):
        ends = self.ends
        self.do(DropExpressions())
        self.catch_here()
        self.ends = ends

    def run_with_cleanup(self, run, clean_up):
        def run_inside():
            self.cleanups.append(len(self.catchers) - 1)
            run()
            self.cleanups.pop()

        super().run_with_cleanup(run_inside, clean_up)

    def visit_With(self, node, first=0):
        if first == len(node.items):
            self.visit_all(node.body)
            return

        def run():
            entered = self.sources[item.optional_vars] = (ast.expr(),)
            self.do(Copy(entered, (item,)))
            self.do(Copy(entered, (item, ENTERED)))
            self.visit_all([item.optional_vars])
            self.visit_With(node, first + 1)

        item = node.items[first]
        self.keepers[item.context_expr] = item
        self.visit(item.context_expr)
        self.catchers.append([])
        self.run_with_cleanup(run, lambda: self.exit(item))
        raised = self.catchers.pop()
        self.join(self.ends, raised if self.may_swallow_exceptions(item.context_expr) else [])

    visit_AsyncWith = visit_With

    def exit(self, item):
        self.do(Close((item,)))
        self.do(Forget((item,)))
        self.may_raise()


def can_fail(statement):
    """Whether it may raise before it has done anything. A close that fails has still closed its file."""
    match statement:
        case ast.Expr(value=ast.Call(func=ast.Attribute(attr="close"), args=[])):
            return False
    return not isinstance(statement, (ast.Try, ast.TryStar, ast.If, ast.Pass, ast.Break, ast.Continue))


def file_guard(condition):
    """For a test such as `if f:`, returns f, and which outcome shows that it isn't an open file: 0 for true."""
    match condition:
        case ast.Attribute(attr="closed"):
            return condition.value, 0
        case ast.Name() | ast.Attribute():
            return condition, 1
        case ast.Compare(ops=[ast.Is() | ast.IsNot() as operator], comparators=[ast.Constant(value=None)]):
            return condition.left, int(isinstance(operator, ast.IsNot))
    return None


def items_given_by(call):
    """For a call that's made to be looped over, pairs the keys of each part of an item with what that part may be."""
    arguments = call.args or [keyword.value for keyword in call.keywords if keyword.arg == "iterable"]
    match called_name(call), call.func, arguments:
        case "enumerate", _, [first, *_]:
            return [((1,), (first, ITEM))]
        case "zip", _, _:
            return [((key,), (part, ITEM)) for key, part in zip(positions(arguments), arguments)]
        case "reversed", _, [only]:
            return [((), (only, ITEM))]
        case "values", ast.Attribute(value=subject), []:
            return [((), (subject, VALUE))]
        case "items", ast.Attribute(value=subject), []:
            return [((0,), (subject, KEY)), ((1,), (subject, VALUE))]
    return []


def is_strict(call):
    """Any other `zip` may stop before the end of a list."""
    return any(each.arg == "strict" and getattr(each.value, "value", None) is True for each in call.keywords)


def item_keys(operator):
    """The keys of the items that an operator may take from a collection."""
    return [ITEM, KEY] if isinstance(operator, ast.BitOr) else [ITEM]


def positions(parts):
    return [ITEM] * len(parts) if any(isinstance(part, ast.Starred) for part in parts) else range(len(parts))
