"""Adds the steps for a call that may run Python's own code or another module's, which is only known by its name."""

import ast

from analysis import library
from analysis.files.effects import Close, Copy, Move, Moves, Open, ReplaceAttribute, Wrap
from analysis.files.opening import opens_for_writing
from analysis.files.paths import ANY, DEEP, INPUT, ITEM, KEY, VALUE, keys_of
from analysis.source import called_name, is_super


class LibraryCall:
    def __init__(self, flow, node, subject, arguments):
        """The subject is what a method is called on, or else the function."""
        self.flow, self.node, self.subject, self.arguments = flow, node, subject, arguments
        self.name, self.is_method = called_name(node), subject is not node.func

    def add_steps(self):
        self.open_or_close()
        self.store_arguments()
        self.pick_objects()
        self.fill_result()

    def open_or_close(self):
        if opens_for_writing(self.flow.source, self.node):
            self.flow.do(Open((self.node,)))
        if self.is_method and self.name == "close":
            self.flow.do(Close((self.subject,)))

    def store_arguments(self):
        for part in self.arguments if self.is_method and self.name in library.STORE else []:
            is_key = self.name in library.STORE_KEY and part is self.arguments[0]
            self.flow.store(self.subject, [KEY if is_key else ITEM], (part,))
            for key in [ITEM, KEY] if self.name in library.STORE_ITEMS else []:
                self.flow.store(self.subject, [key], (part, key))
        match self.name, [self.subject, *self.arguments]:
            case "setattr" | "__setattr__", [*_, owner, _, value]:
                self.flow.do(ReplaceAttribute(None))
                self.flow.store(owner, [ANY], (value,))

    def pick_objects(self):
        """The result may be one of the very objects that it's given, so what's put in the one is put in the other."""
        name, given = self.name, self.node.args
        if name in library.PICK:
            collection = self.subject if name in library.GET_ITEM or not given else given[0]
            picked = [(collection, ANY if name == "getattr" else ITEM)]
            picked += [(part,) for part in given[library.PICK[name] :] if len(given) > 1]
            self.flow.do(Moves([Move((self.node,), path) for path in picked]))
        elif name == "vars":
            self.flow.do(Moves([Move((self.node,), (part,)) for part in given]))

    def fill_result(self):
        parts = [self.subject, *self.arguments]
        if items := items_given_by(self.node):
            for keys, path in items:
                self.flow.do(Copy((self.node, ITEM, *keys), path))
            for part in parts:
                self.flow.do(Wrap((self.node, INPUT), self.wrappable(part)))
        elif self.name not in library.RETURN_DATA:
            for part in parts:
                for effect in self.result_from(part):
                    self.flow.do(effect)

    def result_from(self, part):
        """The effects by which the result gets what's in the subject or an argument. If in doubt, it wraps that."""
        node, name = self.node, self.name
        if name in library.PASS_ON_CLOSE and part in node.args[:1]:
            return [Copy((node,), (part,))]
        if name in library.GET_ITEM and self.is_method and part is self.subject:
            return [Copy((node,), (part, ITEM))]
        if name in library.COLLECT_ITEMS:
            return [Copy((node, ITEM), (part, ITEM))]
        if name in library.ITERATE:
            return [Wrap((node, INPUT), (part,)), Wrap((node, ITEM), (part, ITEM))]
        wrap = Wrap((node,), self.wrappable(part))
        if part is not node.func and self.may_hold_parts():
            return [wrap, Moves([Move((node, DEEP), (part, DEEP))])]
        return [wrap]

    def wrappable(self, part):
        """The path of as much of a part as the result may wrap."""
        # The script's own method says for itself which of its object's attributes it returns.
        is_own_method = self.is_method and part is self.subject and self.name in self.flow.graph.methods
        return (part, self.name) if is_own_method else (part,)

    def may_hold_parts(self):
        """Whether any part of what it's given may be found in its result, as for another module's class."""
        graph, scope, name = self.flow.graph, self.flow.scope, self.name or ""
        is_like_a_class = name in library.REGROUP or name[:1].isupper() or graph.classes(scope, self.node.func)
        return is_like_a_class and not any(graph.targets(scope, self.node))


def keep_in_base_class(flow, subject, arguments, targets):
    """Another module's base class may keep whatever its `__init__` is given."""
    is_own = targets if is_super(subject) else flow.graph.classes(flow.scope, subject)
    parts = [subject, *arguments] if is_super(subject) else arguments
    for part in [] if is_own else parts[1:]:
        flow.store(parts[0], [ANY], (part,))


def items_given_by(call):
    """For a call that's made to be looped over, pairs the keys of each part of an item with what that part may be."""
    arguments = call.args or [keyword.value for keyword in call.keywords if keyword.arg == "iterable"]
    match called_name(call), call.func, arguments:
        case "enumerate", _, [first, *_]:
            return [((1,), (first, ITEM))]
        case "zip", _, _:
            return [((key,), (part, ITEM)) for key, part in zip(keys_of(arguments), arguments)]
        case "reversed", _, [only]:
            return [((), (only, ITEM))]
        case "values", ast.Attribute(value=subject), []:
            return [((), (subject, VALUE))]
        case "items", ast.Attribute(value=subject), []:
            return [((0,), (subject, KEY)), ((1,), (subject, VALUE))]
    return []
