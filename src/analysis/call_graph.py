"""Finds which of the script's own functions each call may run, and which scopes share each variable."""

import ast
import functools
import itertools
from collections import defaultdict

from analysis import reaching
from analysis.source import FUNCTIONS, bound_name, defaults, is_super, last_name, own_nodes, parameters


class CallGraph:
    def __init__(self, source, local_names):
        self.top = source.tree
        self.local_names = dict(local_names)
        self.nodes = {}  # Each scope's own.
        self.parents = {}
        self.globals = defaultdict(set)
        self.definitions = defaultdict(list)  # The functions and classes of each variable.
        self.function_sites = set()  # Each def, and each target that names a lambda.
        self.methods = defaultdict(list)  # An object's class isn't known, so these go by name alone.
        self.inner_classes = defaultdict(list)  # So do the classes that are inside others.
        self.owners = {}  # The class that each node is in the body of, if any.
        self.class_scopes = {}
        self.properties = defaultdict(list)
        self.known_changes, self.known_users = {}, {}
        self.add_scope(self.top, None)

        self.lineages = {each: self.lineage(each) for each in self.class_scopes}
        self.heirs = defaultdict(list)  # Each class is among its own.
        for heir, lineage in self.lineages.items():
            for ancestor in lineage:
                self.heirs[ancestor].append(heir)
        for method in itertools.chain(*self.methods.values()):
            if decorators(method) & {"property", "cached_property"}:
                self.properties[method.name].append(method)
            if "classmethod" in decorators(method):
                for name in {first.arg for first in parameters(method.args)[:1]} - assigned_names(self.nodes[method]):
                    self.definitions[method, name] += self.heirs[self.owners[method]]
        self.assigned = assigned_names(source.nodes)
        self.unsure_reads = set(self.reads_of_replaced(source))

        self.outside_attributes = set()  # These are assigned on something other than `self`.
        self.changed_names = set()  # The names that those are assigned on.
        self.attribute_readers = defaultdict(set)
        self.classes_with = defaultdict(dict)  # By attribute, the variables of the classes that keep an object in it.
        self.users, self.callers, self.callees = defaultdict(set), defaultdict(set), defaultdict(set)
        for scope, nodes in self.nodes.items():
            for node in nodes:
                for each, name in self.kept_by_classes(scope, node):
                    self.classes_with[name][self.variable(self.class_scopes[each], each.name)] = None
                match node:
                    case ast.Name():
                        self.users[self.variable(scope, node.id)].add(scope)
                    case ast.Attribute(ctx=ast.Load()):
                        self.attribute_readers[node.attr].add(scope)
                    case ast.Attribute(ctx=ast.Store()) if getattr(node.value, "id", None) != "self":
                        self.outside_attributes.add(node.attr)
                        self.changed_names.add(getattr(node.value, "id", None))
                for function, _ in [*self.targets(scope, node), *self.finishers(scope, node)]:
                    self.callers[function].add(scope)
                    self.callees[scope].add(function)

    def add_scope(self, scope, parent):
        self.parents[scope] = parent
        nodes = self.nodes[scope] = own_nodes(scope)
        self.globals[scope] = {name for node in nodes if isinstance(node, ast.Global) for name in node.names}
        lambdas = {}  # The one that each target is given.
        for node in nodes:  # This meets a class before its members, and those of a class that's inside it.
            owner = self.owners.get(node)
            match node:
                case ast.FunctionDef() | ast.AsyncFunctionDef():
                    self.function_sites.add(node)
                case ast.Assign(value=ast.Lambda()):
                    lambdas.update(dict.fromkeys(node.targets, node.value))
                case ast.AnnAssign(value=ast.Lambda()) | ast.NamedExpr(value=ast.Lambda()):
                    lambdas[node.target] = node.value
                case ast.Name() if node in lambdas:
                    self.function_sites.add(node)

                    # From here on, a lambda that has a name is treated as the def that would do the same.
                    node = ast.FunctionDef(node.id, lambdas[node].args, [ast.Return(lambdas[node].body)], [])
                    self.local_names[node] = {parameter.arg for parameter in parameters(node.args)}
                    self.owners[node] = owner
                case ast.ClassDef():
                    self.class_scopes[node] = scope
                    self.owners.update(dict.fromkeys(own_nodes(node), node))
                    if owner:
                        self.inner_classes[node.name].append(node)
            if isinstance(node, FUNCTIONS):
                self.add_scope(node, scope)
            if isinstance(node, FUNCTIONS) and owner:
                self.methods[node.name].append(node)
            elif isinstance(node, (*FUNCTIONS, ast.ClassDef)):
                self.definitions[self.variable(scope, node.name)].append(node)

    def kept_by_classes(self, scope, node):
        """Each class that a node gives an attribute other than a constant, with that attribute's name."""
        match node:
            case ast.Attribute(ctx=ast.Store()):
                return [(each, node.attr) for each in self.classes(scope, node.value)]
            case ast.Assign() | ast.AnnAssign() if self.owners.get(node) and node.value:
                names = () if isinstance(node.value, ast.Constant) else assigned_names(ast.walk(node))
                return [(self.owners[node], name) for name in names]
        return []

    def variable(self, scope, name):
        """The scope that owns the name, as it's used in this one, and the name."""
        while scope is not self.top and name not in self.local_names[scope]:
            scope = self.top if name in self.globals[scope] else self.parents[scope]
        return scope, name

    def defined(self, scope, node):
        return self.definitions.get(self.variable(scope, node.id), []) if isinstance(node, ast.Name) else []

    def replacers(self):
        """For each variable that a function is defined under, the scopes that assign it in any other way."""
        found = defaultdict(set)
        for scope, nodes in self.nodes.items():
            others = [node for node in nodes if node not in self.function_sites and not self.owners.get(node)]
            names = set(filter(None, map(bound_name, others)))
            names.update(() if scope is self.top else (parameter.arg for parameter in parameters(scope.args)))
            for variable in (self.variable(scope, name) for name in names):
                if any(isinstance(each, FUNCTIONS) for each in self.definitions.get(variable, ())):
                    found[variable].add(scope)
        return found

    def reads_of_replaced(self, source):
        """Yields each read of a function's name that may find something else."""
        replacers = self.replacers()
        for scope, nodes in self.nodes.items() if replacers else ():
            names = [node for node in nodes if isinstance(node, ast.Name)]
            reads = [node for node in names if self.variable(scope, node.id) in replacers]

            # The order of things is only known if they all happen in the variable's own scope.
            own = {node.id for node in reads if replacers.get((scope, node.id)) == {scope}}
            found = reaching.reached(source, scope, own, lambda node: node not in self.function_sites) if own else {}
            yield from (node for node in reads if found.get(node, True))

    def classes(self, scope, node):
        """The script's own classes that an expression may name."""
        found = self.inner_classes.get(node.attr, []) if isinstance(node, ast.Attribute) else self.defined(scope, node)
        return [each for each in found if isinstance(each, ast.ClassDef)]

    def lineage(self, definition):
        """A class, and the script's own classes that it inherits from."""
        found = [definition]
        for heir in found:
            found += {each for base in heir.bases for each in self.classes(self.class_scopes[heir], base)} - set(found)
        return found

    def has_hidden_base(self, definition):
        """Whether it inherits from what a variable holds or a call returns, which may be any class."""
        bases = [base for each in self.lineages[definition] for base in each.bases]
        return any(
            base.id in self.assigned if isinstance(base, ast.Name) else not isinstance(base, ast.Attribute)
            for base in bases
        )

    def methods_of(self, classes, name):
        """The methods of this name that the classes have or inherit."""
        lineage = {ancestor for each in classes for ancestor in self.lineages[each]}
        return [method for method in self.methods.get(name, ()) if self.owners[method] in lineage] if lineage else []

    def is_from_elsewhere(self, scope, node):
        """Whether it's a name, or a dotted one, that only an import or Python itself gives a value."""
        if isinstance(node, ast.Attribute):
            return self.is_from_elsewhere(scope, node.value)
        return isinstance(node, ast.Name) and self.is_given_elsewhere(self.variable(scope, node.id))

    def is_given_elsewhere(self, variable):
        owner, name = variable
        return owner is self.top and name not in self.assigned and not self.definitions.get(variable)

    def methods_called(self, scope, subject, name):
        if name == "__init__" and self.is_from_elsewhere(scope, subject):
            return []
        owner = self.owners.get(scope)
        if not owner or not is_super(subject) or any(map(self.has_hidden_base, self.heirs[owner])):
            return self.methods.get(name, ())

        # A class that inherits from this one and another may put the other next in line.
        heirs = self.heirs[owner]
        found = self.methods_of(heirs, name)
        return [method for method in found if subject.args or self.owners[method] not in heirs]

    def targets(self, scope, node):
        """Yields each function that a call or the end of a `with` may run, and the node that's its `self`, if any."""
        match node:
            case ast.withitem():
                yield from ((method, node) for method in self.methods.get("__exit__", ()))
            case ast.Call(func=ast.Attribute(value=subject, attr=name)):
                is_class = any(isinstance(each, ast.ClassDef) for each in self.defined(scope, subject))
                for method in self.methods_called(scope, subject, name):
                    marks = decorators(method)
                    is_bound = "classmethod" in marks or not (is_class or "staticmethod" in marks)
                    yield method, subject if is_bound else None
            case ast.Call():
                yield from ((each, None) for each in self.defined(scope, node.func) if isinstance(each, FUNCTIONS))
        if isinstance(node, ast.Call):
            for name in "__new__", "__init__":
                yield from ((method, node) for method in self.methods_of(self.classes(scope, node.func), name))

    def finishers(self, scope, node):
        """The same for what a dataclass runs once it's made, which isn't given the call's arguments."""
        classes = self.classes(scope, node.func) if isinstance(node, ast.Call) else []
        return [(method, node) for method in self.methods_of(classes, "__post_init__")]

    @functools.cached_property
    def unnamed_users(self):
        """The scopes that reach a class's variable through one of its objects, or have a default as their variable."""
        found = defaultdict(set)
        for name, variables in self.classes_with.items():
            for variable in variables:
                found[variable] |= self.attribute_readers[name]
        for function in self.nodes.keys() - {self.top}:
            for default in defaults(function).values():
                found[self.parents[function], default].add(function)
        return found

    def indirect_users(self, variable):
        """The scopes that may use another's variable, even through a call or a property."""
        if variable not in self.known_users:
            found = self.known_users[variable] = (self.users[variable] | self.unnamed_users[variable]) - {variable[0]}
            reached = list(found)
            for scope in reached:
                is_property = scope in self.properties.get(getattr(scope, "name", None), ())
                new = self.callers[scope].union(self.attribute_readers[scope.name] if is_property else ()) - found
                found |= new
                reached += new
        return self.known_users[variable]

    def changes(self, function):
        """The attributes, and the other scopes' variables, that a call of the function may replace."""
        if function not in self.known_changes:
            changed, reached, seen = set(), [function], {function}
            for scope in reached:
                if scope in self.known_changes:
                    changed |= self.known_changes[scope]
                    continue
                changed.update(self.own_changes(scope))
                reached += self.callees[scope] - seen
                seen |= self.callees[scope]
            self.known_changes[function] = changed
        return self.known_changes[function]

    def own_changes(self, function):
        for node in self.nodes[function]:
            match node:
                case ast.Global() | ast.Nonlocal():
                    yield from node.names
                case ast.Attribute(value=ast.Name(id="self")) if function.name == "__init__":
                    pass  # A new object has nothing to replace.
                case ast.Attribute(ctx=ast.Store()):
                    yield node.attr


def assigned_names(nodes):
    return {node.id for node in nodes if isinstance(node, ast.Name) and not isinstance(node.ctx, ast.Load)}


def decorators(function):
    return set(map(last_name, function.decorator_list))


def passed(function, receiver, arguments, keywords):
    """Yields a parameter's name, an argument that it may hold, and whether it's surely that very value."""
    listed = function.args
    names = [parameter.arg for parameter in listed.posonlyargs + listed.args]
    for argument in [receiver, *arguments] if receiver else arguments:
        if isinstance(argument, ast.Starred):
            names = []
        if names:
            yield names.pop(0), argument, True
        else:
            yield from ((parameter.arg, argument, False) for parameter in parameters(listed))
    for keyword in keywords:
        if any(parameter.arg == keyword.arg for parameter in listed.args + listed.kwonlyargs):
            yield keyword.arg, keyword.value, True
        else:
            yield from ((parameter.arg, keyword.value, False) for parameter in parameters(listed))
