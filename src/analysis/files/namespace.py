"""Says what the names in one scope stand for, and which of them other scopes use too."""

from analysis.call_graph import assigned_names
from analysis.files.paths import is_variable
from analysis.source import FUNCTIONS, bound_name, names_in, parameters


class Namespace:
    """A *variable* is a pair, of the scope that owns it and its name."""

    def __init__(self, graph, scope):
        self.graph, self.scope = graph, scope
        self.parameters = [each.arg for each in parameters(scope.args)] if isinstance(scope, FUNCTIONS) else []
        self.names = names_in(scope).union(self.parameters)
        nodes = graph.nodes[scope]
        self.assigned = assigned_names(nodes).union(filter(None, map(bound_name, nodes)))

        # By name, the variables that some scope uses though it isn't their owner.
        variables = [graph.variable(scope, name) for name in self.names]
        self.shared = {name: (owner, name) for owner, name in variables if not graph.users[owner, name] <= {owner}}

    def root_of(self, variable):
        """A variable that has no name here is its own root."""
        owner, name = variable
        is_named = name in self.names if owner is self.scope else self.shared.get(name) == variable
        return name if is_named else variable

    def is_outer_name(self, root):
        return root in self.shared and self.shared[root][0] is not self.scope

    def outer_variable(self, root):
        """The variable of a root that may have an object from outside as the call begins, if it's one."""
        if root in self.parameters:
            return self.scope, root
        if self.is_outer_name(root):
            is_imported = self.graph.is_given_elsewhere(self.shared[root])
            return None if is_imported and root not in self.graph.changed_names else self.shared[root]
        return root if is_variable(root) and root[0] is not self.scope else None
