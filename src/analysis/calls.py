"""Finds the parameters that variables are passed to. Other modules aren't read, so for their
functions only a keyword shows a parameter's name."""

import ast
from collections import defaultdict

from analysis.source import FUNCTIONS
from stet import ClueKind


def find(source):
    functions, methods = signatures(source)
    for node in source.nodes:
        if not isinstance(node, ast.Call):
            continue

        passed = [(keyword.arg, keyword.value) for keyword in node.keywords if keyword.arg]
        match node.func:
            case ast.Name(id=name):
                candidates = functions[name]
            case ast.Attribute(attr=name):
                candidates = methods[name]
            case _:
                candidates = ()
        if len(candidates) == 1:
            for parameter, argument in zip(*candidates, node.args):
                if isinstance(argument, ast.Starred):
                    break
                passed.append((parameter, argument))

        for parameter, argument in passed:
            if isinstance(argument, ast.Name):
                yield argument, ClueKind.parameter, parameter


def signatures(source):
    """For each name, the different lists of positional parameters that the script defines for it."""
    functions, methods = defaultdict(set), defaultdict(set)
    classes = {member: node.name for node in source.nodes if isinstance(node, ast.ClassDef) for member in node.body}
    for node in source.nodes:
        if not isinstance(node, FUNCTIONS):
            continue

        names = tuple(parameter.arg for parameter in node.args.posonlyargs + node.args.args)
        is_static = any(isinstance(mark, ast.Name) and mark.id == "staticmethod" for mark in node.decorator_list)
        if node not in classes:
            functions[node.name].add(names)
        elif node.name == "__init__":
            functions[classes[node]].add(names[1:])
        else:
            methods[node.name].add(names if is_static else names[1:])
    return functions, methods
