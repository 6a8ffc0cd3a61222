"""Lists the reads and assignments of one scope, in every order in which they can run.

The flow may allow an order that can't happen, which only keeps more assignments together. It must
never leave out one that can.
"""

import ast
from dataclasses import dataclass, field

from stet import Action, Pin, Place, Site, Step


@dataclass
class Loop:
    head: int
    breaks: list = field(default_factory=list)


class FlowBuilder(ast.NodeVisitor):
    """Visits nodes in the order that Python runs them. By default, that's the order of their fields."""

    def __init__(self, source, variables):
        self.source = source
        self.variables = variables
        self.sites = []
        self.site_numbers = {}
        self.steps = [Step(Action.passes, [])]
        self.ends = [0]  # The steps that can have run last. After a jump there are none.
        self.blocks = []  # The enclosing statements that a jump has to deal with, innermost last.

    # Steps

    def add_step(self, action=Action.passes):
        self.steps.append(Step(action, list(self.ends)))
        self.ends = [len(self.steps) - 1]
        return self.ends[0]

    def link_to(self, step):
        self.steps[step].previous.extend(self.ends)

    def site(self, node, name, pin=None):
        """The number of the site where this node mentions the name, which is the same on each visit."""
        if (node, name) not in self.site_numbers:
            mention = self.source.mention(node)
            place = Place.pinned(pin) if pin else self.source.place(name, mention)
            self.site_numbers[node, name] = len(self.sites)
            self.sites.append(Site(name, mention.line, mention.start + 1, place))
        return self.site_numbers[node, name]

    def read(self, node, name):
        if name in self.variables:
            self.add_step(Action.reads(self.site(node, name)))

    def assign(self, node, name, pin=None):
        if name in self.variables:
            self.add_step(Action.assigns(self.site(node, name, pin)))

    def visit_all(self, nodes):
        for node in nodes:
            if node is not None:
                self.visit(node)

    def branch(self, starts, nodes):
        """Runs the nodes after the steps in `starts`, and returns where they end."""
        self.ends = starts
        self.visit_all(nodes)
        return self.ends

    def join(self, *branches):
        self.ends = sorted(set().union(*branches))
        if len(self.ends) > 1:
            self.add_step()

    # Reads and assignments

    def receive(self, arguments):
        for parameter in parameters(arguments):
            self.assign(parameter, parameter.arg, Pin.parameter)

    def visit_Name(self, node):
        # `del x` needs the value, and then replaces it with nothing.
        if not isinstance(node.ctx, ast.Store):
            self.read(node, node.id)
        if not isinstance(node.ctx, ast.Load):
            self.assign(node, node.id)

    def visit_Assign(self, node):
        self.visit_all([node.value, *node.targets])

    def visit_AnnAssign(self, node):
        if node.value or not isinstance(node.target, ast.Name):
            self.visit_all([node.value, node.target])

    def visit_AugAssign(self, node):
        if isinstance(node.target, ast.Name):
            self.read(node.target, node.target.id)
            self.visit_all([node.value, node.target])
        else:
            self.visit_all([node.target, node.value])

    def visit_alias(self, node):
        self.assign(node, node.asname or node.name.partition(".")[0], Pin.imported)

    def visit_FunctionDef(self, node):
        self.visit_all([*node.decorator_list, *node.args.defaults, *node.args.kw_defaults])
        self.assign(node, node.name, Pin.defined)

    visit_AsyncFunctionDef = visit_FunctionDef

    def visit_ClassDef(self, node):
        self.visit_all([*node.decorator_list, *node.bases, *node.keywords])
        self.assign(node, node.name, Pin.defined)

    def visit_Lambda(self, node):
        self.visit_all([*node.args.defaults, *node.args.kw_defaults])

    # Branches and loops

    def test(self, node):
        """Runs a condition, and returns where it ends if it's true, and where if it's false."""
        if isinstance(node, ast.Constant) and node.value:
            return self.ends, []
        self.visit(node)
        return self.ends, self.ends

    def visit_If(self, node):
        if_true, if_false = self.test(node.test)
        self.join(self.branch(if_true, node.body), self.branch(if_false, node.orelse))

    def visit_While(self, node):
        head = self.add_step()
        self.ends, finished = self.test(node.test)
        self.finish_loop(node, head, finished)

    def visit_For(self, node):
        self.visit(node.iter)
        head = self.add_step()
        self.visit(node.target)
        self.finish_loop(node, head, [head])

    visit_AsyncFor = visit_For

    def finish_loop(self, node, head, finished):
        self.blocks.append(Loop(head))
        self.visit_all(node.body)
        self.link_to(head)
        breaks = self.blocks.pop().breaks
        self.join(self.branch(finished, node.orelse), breaks)

    # Jumps

    def visit_Break(self, node):
        self.blocks[-1].breaks.extend(self.ends)
        self.ends = []

    def visit_Continue(self, node):
        self.link_to(self.blocks[-1].head)
        self.ends = []

    def visit_Return(self, node):
        self.generic_visit(node)
        self.ends = []

    visit_Raise = visit_Return


def parameters(arguments):
    listed = [*arguments.posonlyargs, *arguments.args, arguments.vararg, *arguments.kwonlyargs, arguments.kwarg]
    return [parameter for parameter in listed if parameter]
