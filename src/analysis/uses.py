"""Finds every use of a name, and whose variable it is.

symtable can't say which of its tables is which lambda's, so this follows Python's rules itself.
"""

import ast
from dataclasses import dataclass, field

from analysis.flow import FlowBuilder
from analysis.source import NAME_BYTES, parameters
from stet import Pin

ON_THE_SPOT = (ast.ListComp, ast.SetComp, ast.DictComp)


@dataclass(eq=False)
class Block:
    """Code that can have variables: the top level, a function, a lambda, a class body or a comprehension."""

    node: ast.AST
    parent: "Block | None"
    names: set = field(default_factory=set)  # These are used here, or in a comprehension that runs on the spot.
    assigned: set = field(default_factory=set)
    annotated: set = field(default_factory=set)
    declared: dict = field(default_factory=dict)  # The `global` or `nonlocal` statement for each name.

    def outward(self):
        block = self
        while block:
            yield block
            block = block.parent

    def owner(self, name):
        """The block whose variable the name means here."""
        *inner, top = self.outward()
        for block in inner:
            is_class = isinstance(block.node, ast.ClassDef)
            if is_class and block is not self:  # A class's own variables are invisible to its methods.
                continue
            if isinstance(block.declared.get(name), ast.Global):
                return top
            if name in block.assigned and name not in block.declared:
                return block
            if name in block.annotated:  # A class looks at the top level for one that has no value.
                return top if is_class else block
        return top

    def nested_in(self, owner):
        """The nested code that leads from here out to an enclosing block, innermost first."""
        blocks = list(self.outward())
        return [block for block in blocks[: blocks.index(owner)] if not isinstance(block.node, ON_THE_SPOT)]


@dataclass
class Use:
    """One that neither reads nor assigns is in a `global` or a `nonlocal` statement."""

    node: ast.AST
    name: str
    block: Block
    pin: Pin | None
    is_read: bool = False
    is_assigned: bool = False


class Finder(FlowBuilder):
    """Takes the reads and assignments to be those of a flow, and goes into nested code too."""

    def __init__(self, source):
        super().__init__(source, {}, set())
        self.block = Block(source.tree, None)
        self.blocks = {source.tree: self.block}
        self.uses = {}
        self.words = {}  # Those of each `global` and `nonlocal`, which are the same on each visit.
        self.escaping = set()  # The targets of `:=`, which aren't a comprehension's own.
        self.visit_all(source.tree.body)

    def use(self, node, name, pin=None):
        if node not in self.uses:
            self.uses[node] = Use(node, name, self.block, pin)
            self.block_outside(ON_THE_SPOT).names.add(name)
        return self.uses[node]

    def block_outside(self, kinds):
        return next(block for block in self.block.outward() if not isinstance(block.node, kinds))

    def read(self, node, name, pin=None):
        self.use(node, name, pin).is_read = True

    def assign(self, node, name, pin=None):
        if name:  # A handler needn't have one.
            self.use(node, name, pin).is_assigned = True
            block = self.block_outside((*ON_THE_SPOT, ast.GeneratorExp)) if node in self.escaping else self.block
            block.assigned.add(name)

    def enter(self, node, body):
        if node in self.blocks:  # A `finally` is visited once for each way out.
            return
        self.block = self.blocks[node] = Block(node, self.block)
        if hasattr(node, "args"):
            self.receive(node.args)
        self.visit_all(body)
        self.block = self.block.parent

    def visit_FunctionDef(self, node):
        super().visit_FunctionDef(node)
        self.visit_all([*(parameter.annotation for parameter in parameters(node.args)), node.returns])
        self.enter(node, node.body)

    visit_AsyncFunctionDef = visit_FunctionDef

    def visit_ClassDef(self, node):
        super().visit_ClassDef(node)
        self.enter(node, node.body)

    def visit_Lambda(self, node):
        super().visit_Lambda(node)
        self.enter(node, [node.body])

    def visit_GeneratorExp(self, node):
        first = node.generators[0]
        self.visit(first.iter)
        rest = [part for part in ast.iter_child_nodes(node) if part is not first]
        self.enter(node, [first.target, *first.ifs, *rest])

    visit_ListComp = visit_SetComp = visit_DictComp = visit_GeneratorExp

    def visit_NamedExpr(self, node):
        self.escaping.add(node.target)
        super().visit_NamedExpr(node)

    def visit_AnnAssign(self, node):
        super().visit_AnnAssign(node)
        self.visit(node.annotation)
        if node.simple:
            self.block.annotated.add(node.target.id)

    def visit_Global(self, node):
        _keyword, *words = self.words.setdefault(node, list(words_of(self.source, node)))
        for word, name in zip(words, node.names, strict=True):
            self.block.declared[name] = node
            self.use(word, name)

    visit_Nonlocal = visit_Global


def words_of(source, statement):
    """Yields a node for each word of a statement that has no strings or comments, since ast gives them none."""
    for line in range(statement.lineno, statement.end_lineno + 1):
        text = source.lines[line - 1].encode()
        start = statement.col_offset if line == statement.lineno else 0
        end = statement.end_col_offset if line == statement.end_lineno else len(text)
        for word in NAME_BYTES.finditer(text, start, end):
            yield ast.Name(lineno=line, col_offset=word.start(), end_col_offset=word.end())
