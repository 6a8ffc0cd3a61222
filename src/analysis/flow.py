"""Lists the reads and assignments of one scope, in every order in which they can run.

The flow may allow an order that can't happen, which only keeps more assignments together. It must
never leave out one that can.
"""

import ast
from collections import defaultdict
from dataclasses import dataclass, field

from analysis.source import parameters
from stet import Action, Pin, Place, Site, Step

NAMEDTUPLE = {"collections.namedtuple", "namedtuple"}


@dataclass
class Jumps:
    """The steps from which a `break` or a `continue` leaves a loop's body, or a block with a cleanup."""

    breaks: list = field(default_factory=list)
    continues: list = field(default_factory=list)


class FlowBuilder(ast.NodeVisitor):
    """Visits nodes in the order that Python runs them. By default, that's the order of their fields."""

    def __init__(self, source, clues, variables):
        self.source = source
        self.clues = clues
        self.variables = variables
        self.builtins = set()  # The variables that fall back on a builtin while they have no value.
        self.added_builtins = set()  # Those that only do if the script has added a builtin of that name.
        self.uncovered = defaultdict(ast.Module)  # What stands for such a builtin after each deletion.
        self.values = {}  # The expression that's assigned straight to each target.
        self.sites = []
        self.site_numbers = {}
        self.steps = [Step(Action.passes, [])]
        self.ends = [0]  # The steps that can have run last. After a jump there are none.
        self.jumps = [Jumps()]  # There's one for each enclosing loop or cleanup, innermost last.
        self.catchers = []  # Each enclosing block that intercepts exceptions lists where they can come from.

    # Steps

    def add_step(self, action=Action.passes):
        self.steps.append(Step(action, list(self.ends)))
        self.ends = [len(self.steps) - 1]
        return self.ends[0]

    def site(self, node, name, pin=None):
        """The number of the site where this node mentions the name, which is the same on each visit."""
        if (node, name) not in self.site_numbers:
            mention = self.source.mention(node)
            place = Place.pinned(pin) if pin else self.source.place(name, mention)
            self.site_numbers[node, name] = len(self.sites)
            clues = self.clues.get(node, [])
            is_set_to_none = is_none(self.values.get(node))
            self.sites.append(Site(name, mention.line, mention.start + 1, place, is_set_to_none, clues, None))
        return self.site_numbers[node, name]

    def read(self, node, name, pin=None):
        if name in self.variables:
            self.add_step(Action.reads(self.site(node, name, pin)))

    def assign(self, node, name, pin=None):
        if name in self.variables:
            step = self.add_step(Action.assigns(self.site(node, name, pin)))
            for catcher in self.catchers:
                catcher.append(step)

    def visit_all(self, nodes):
        for node in nodes:
            if node is not None:
                self.visit(node)

    def branch(self, starts, nodes):
        """Runs the nodes after the steps in `starts`, and returns where they end."""
        self.ends = starts
        self.visit_all(nodes)
        return self.ends

    def join(self, *branches):
        self.ends = sorted(set().union(*branches))
        if len(self.ends) > 1:
            self.add_step()

    # Reads and assignments

    def receive(self, arguments):
        for parameter in parameters(arguments):
            self.assign(parameter, parameter.arg, Pin.parameter)

    def inherit(self, module, builtins):
        self.builtins = self.variables & builtins
        self.added_builtins = self.variables - builtins if self.source.may_add_builtins() else set()
        for name in sorted(self.builtins | self.added_builtins):
            self.assign(module, name, Pin.builtin)

    def deletion_pin(self, name):
        """Deleting a variable uncovers the builtin of its name, which a new name wouldn't do."""
        return Pin.builtin if name in self.builtins else None

    def delete(self, node, name):
        """A read that sees the deletion may find an added builtin, and then both have to keep their name."""
        self.assign(node, name)
        if name in self.added_builtins:
            deleted = self.ends
            self.assign(self.uncovered[node], name, Pin.builtin)
            self.join(deleted, self.ends)

    def visit_Name(self, node):
        # `del x` needs the value, and then replaces it with nothing.
        if not isinstance(node.ctx, ast.Store):
            self.read(node, node.id, self.deletion_pin(node.id) if isinstance(node.ctx, ast.Del) else None)
        if isinstance(node.ctx, ast.Store):
            self.assign(node, node.id, Pin.defined if self.makes_class(self.values.get(node), node.id) else None)
        elif isinstance(node.ctx, ast.Del):
            self.delete(node, node.id)

    def makes_class(self, value, name):
        """Whether it makes a named tuple's class of this name, by which pickle will look it up."""
        if not isinstance(value, ast.Call) or not self.source.meanings(value.func) & NAMEDTUPLE:
            return False
        first = value.args[:1] or [keyword.value for keyword in value.keywords if keyword.arg == "typename"]
        return any(isinstance(argument, ast.Constant) and argument.value == name for argument in first)

    def visit_Assign(self, node):
        self.assign_value(node.targets, node.value)

    def visit_NamedExpr(self, node):
        self.assign_value([node.target], node.value)

    def assign_value(self, targets, value):
        for target in targets:
            self.values.update(given_values(target, value))
        self.visit_all([value, *targets])

    def visit_Dict(self, node):
        for entry in zip(node.keys, node.values):
            self.visit_all(entry)

    def visit_AnnAssign(self, node):
        if node.value or not isinstance(node.target, ast.Name):
            self.assign_value([node.target], node.value)

    def visit_AugAssign(self, node):
        if isinstance(node.target, ast.Name):
            self.read(node.target, node.target.id)
            self.visit_all([node.value, node.target])
        else:
            self.visit_all([node.target, node.value])

    def visit_alias(self, node):
        if node.name != "*":
            self.assign(node, node.asname or node.name.partition(".")[0], Pin.imported)
            return

        # The other module isn't read, so any variable may be replaced, or may be left alone.
        skipped = self.ends
        for name in sorted(self.variables):
            self.assign(node, name, Pin.starred)
        self.join(skipped, self.ends)

    def visit_FunctionDef(self, node):
        self.visit_all([*node.decorator_list, *node.args.defaults, *node.args.kw_defaults])
        self.assign(node, node.name, Pin.defined)

    visit_AsyncFunctionDef = visit_FunctionDef

    def visit_ClassDef(self, node):
        self.visit_all([*node.decorator_list, *node.bases, *node.keywords])
        self.assign(node, node.name, Pin.defined)

    def visit_Lambda(self, node):
        self.visit_all([*node.args.defaults, *node.args.kw_defaults])

    # Branches and loops

    def test(self, node):
        """Runs a condition, and returns where it ends if it's true, and where if it's false."""
        match node:
            case ast.Constant(value=value) if value:
                return self.ends, []
            case ast.UnaryOp(op=ast.Not()):
                return self.test(node.operand)[::-1]
            case ast.BoolOp():
                order = 1 if isinstance(node.op, ast.And) else -1
                decided = []
                for operand in node.values:
                    self.ends, stopped = self.test(operand)[::order]
                    decided += stopped
                return (self.ends, decided)[::order]
        self.visit(node)
        return self.ends, self.ends

    def visit_If(self, node):
        if_true, if_false = self.test(node.test)
        self.join(self.branch(if_true, node.body), self.branch(if_false, node.orelse))

    def visit_IfExp(self, node):
        if_true, if_false = self.test(node.test)
        self.join(self.branch(if_true, [node.body]), self.branch(if_false, [node.orelse]))

    def visit_BoolOp(self, node):
        self.join(*self.test(node))

    def visit_Compare(self, node):
        self.visit(node.left)
        self.join(*[self.branch(self.ends, [operand]) for operand in node.comparators])

    def visit_Assert(self, node):
        skipped = self.ends  # `python -O` leaves assertions out.
        if_true, if_false = self.test(node.test)
        self.branch(if_false, [node.msg])
        self.join(skipped, if_true)

    def visit_While(self, node):
        head = self.add_step()
        self.ends, finished = self.test(node.test)
        self.finish_loop(node, head, finished)

    def visit_For(self, node):
        self.visit(node.iter)
        head = self.add_step()
        self.visit(node.target)
        self.finish_loop(node, head, [head])

    visit_AsyncFor = visit_For

    def finish_loop(self, node, head, finished):
        self.jumps.append(Jumps())
        self.visit_all(node.body)
        jumps = self.jumps.pop()
        self.steps[head].previous.extend(self.ends + jumps.continues)
        self.join(self.branch(finished, node.orelse), jumps.breaks)

    # Comprehensions

    def visit_ListComp(self, node):
        self.comprehend(node.generators, [node.elt])

    visit_SetComp = visit_ListComp

    def visit_DictComp(self, node):
        self.comprehend(node.generators, [node.key, node.value])

    def visit_GeneratorExp(self, node):
        self.visit(node.generators[0].iter)  # The rest runs later, as a nested function does.

    def comprehend(self, generators, results):
        """A comprehension runs on the spot, like a loop whose targets hide the scope's own variables."""
        self.visit(generators[0].iter)
        hidden = self.variables & {
            node.id
            for generator in generators
            for node in ast.walk(generator.target)
            if isinstance(node, ast.Name) and isinstance(node.ctx, ast.Store)
        }
        self.variables -= hidden
        heads = []
        for generator in generators:
            if heads:
                self.visit(generator.iter)
            heads.append(self.add_step())
            self.visit(generator.target)
            for condition in generator.ifs:
                self.ends, skipped = self.test(condition)
                self.steps[heads[-1]].previous.extend(skipped)
        self.visit_all(results)
        for head in reversed(heads):
            self.steps[head].previous.extend(self.ends)
            self.ends = [head]
        self.variables |= hidden

    # Jumps

    def visit_Break(self, node):
        self.jumps[-1].breaks.extend(self.ends)
        self.ends = []

    def visit_Continue(self, node):
        self.jumps[-1].continues.extend(self.ends)
        self.ends = []

    def visit_Return(self, node):
        # A `finally` needs no link from here, since it already allows for an exception at any point.
        self.generic_visit(node)
        self.ends = []

    visit_Raise = visit_Return

    # Exceptions

    def begin_catching(self):
        """An exception can come at any moment, so it can follow this point or any assignment after it."""
        self.catchers.append(list(self.ends))

    def may_raise(self):
        """An exception can leave from here. That needs no link, since each assignment has one."""

    def run_with_cleanup(self, run, clean_up):
        """Adds a copy of the cleanup for each way out, so that one way's values don't leak into another."""
        self.jumps.append(Jumps())
        self.begin_catching()
        run()
        finished, raised, jumps = self.ends, self.catchers.pop(), self.jumps.pop()

        def clean_up_after(starts):
            self.join(starts)
            if starts:
                clean_up()
            return self.ends

        self.join(raised)
        clean_up()
        self.may_raise()
        self.jumps[-1].breaks.extend(clean_up_after(jumps.breaks))
        self.jumps[-1].continues.extend(clean_up_after(jumps.continues))
        clean_up_after(finished)

    def visit_Try(self, node):
        self.run_with_cleanup(lambda: self.run_with_handlers(node), lambda: self.visit_all(node.finalbody))

    visit_TryStar = visit_Try

    def run_with_handlers(self, node):
        self.begin_catching()
        self.visit_all(node.body)
        unhandled = self.catchers.pop()
        finished = [self.branch(self.ends, node.orelse)]
        for handler in node.handlers:
            self.join(unhandled)
            unhandled = self.branch(self.ends, [handler.type])
            self.begin_catching()
            self.handle(handler)
            finished.append(self.ends)
            handled = self.catchers.pop()
            if isinstance(node, ast.TryStar):  # The next `except*` can run however this one ends.
                unhandled = handled
        self.join(*finished)

    def handle(self, handler):
        # Python deletes the name after `as` when the handler ends, which counts as assigning it.
        self.assign(handler, handler.name, self.deletion_pin(handler.name))
        self.run_with_cleanup(lambda: self.visit_all(handler.body), lambda: self.delete(handler, handler.name))

    def visit_With(self, node):
        depth = len(self.catchers)
        for item in node.items:
            self.visit(item.context_expr)
            is_plain_target = isinstance(item.optional_vars, ast.Name)  # Assigning one can't fail.
            if is_plain_target:
                self.visit(item.optional_vars)
            if self.may_swallow_exceptions(item.context_expr):
                self.begin_catching()
            if not is_plain_target:
                self.visit_all([item.optional_vars])
        self.visit_all(node.body)
        self.join(self.ends, *self.catchers[depth:])
        del self.catchers[depth:]

    visit_AsyncWith = visit_With

    def may_swallow_exceptions(self, manager):
        match manager:
            case ast.Call(func=ast.Name(id="open")):
                return "open" in self.source.bound_names
        return True

    # Patterns

    def visit_Match(self, node):
        self.visit(node.subject)
        finished = []
        for case in node.cases:
            self.visit(case.pattern)
            self.begin_catching()  # A pattern that fails may have assigned any of its names.
            self.capture(case.pattern)
            mismatched = self.catchers.pop()
            matched, refused = self.test(case.guard) if case.guard else (self.ends, [])
            finished.append(self.branch(matched, case.body))
            always_matches = isinstance(case.pattern, ast.MatchAs) and case.pattern.pattern is None
            self.join(refused, [] if always_matches else mismatched)
        self.join(self.ends, *finished)

    def capture(self, pattern):
        captures = {}
        for node in ast.walk(pattern):
            match node:
                case ast.MatchAs(name=name) | ast.MatchStar(name=name) | ast.MatchMapping(rest=name) if name:
                    captures.setdefault(name, []).append(node)

        # The alternatives of `a | b` have to capture the same names, so each reads the one before.
        for name, (first, *others) in captures.items():
            self.assign(first, name)
            for node in others:
                self.read(node, name)
                self.assign(node, name)


def given_values(target, value):
    """Pairs the parts of a target with the parts of a value that they're given."""
    match getattr(target, "elts", None), value:
        case list(parts), ast.Tuple(elts=items) | ast.List(elts=items):
            return [found for part, item in zip(parts, items) for found in given_values(part, item)]
        case list(parts), ast.BinOp(left=ast.Tuple(elts=[item]) | ast.List(elts=[item]), op=ast.Mult()):
            return [found for part in parts for found in given_values(part, item)]
    return [(target, value)]


def is_none(value):
    return isinstance(value, ast.Constant) and value.value is None
