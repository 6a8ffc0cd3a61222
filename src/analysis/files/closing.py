"""Recognizes the loops that close a collection's files, and the tests that show a file to be closed."""

import ast

from analysis.files.paths import ITEM, KEY, VALUE, keys_of


def closed_by_loop(source, loop):
    """If all that a loop does is close each item of a variable, returns that and the keys of those items."""
    match loop.body:
        case [ast.Expr(value=ast.Call(func=ast.Attribute(value=ast.Name(id=name), attr="close")))]:
            return all_given_to(source, name, loop.target, loop.iter)
    return None


def all_given_to(source, name, target, items):
    parts = [] if ITEM in keys_of(getattr(target, "elts", [])) else getattr(target, "elts", [])
    match items, parts or target:
        case ast.Name(), ast.Name(id=given) if given == name:
            return items, [ITEM, KEY, VALUE]
        case (ast.Call(func=ast.Attribute(value=ast.Name(), attr="values")), ast.Name(id=given)) | (
            ast.Call(func=ast.Attribute(value=ast.Name(), attr="items")), [_, ast.Name(id=given)]
        ) if given == name:
            return items.func.value, [ITEM, VALUE]
        case ast.Call(func=ast.Name(id=function), args=[first, *_]), _ if function not in source.bound_names:
            if function in ("list", "reversed", "sorted", "tuple"):
                return all_given_to(source, name, target, first)
            if function == "enumerate" and parts:
                return all_given_to(source, name, parts[-1], first)
            if function == "zip" and is_strict(items) and ITEM not in keys_of(items.args):
                found = (all_given_to(source, name, part, each) for part, each in zip(parts, items.args))
                return next(filter(None, found), None)
    return None


def is_strict(call):
    """Any other `zip` may stop before the end of a list."""
    return any(each.arg == "strict" and getattr(each.value, "value", None) is True for each in call.keywords)


def file_guard(condition):
    """For a test such as `if f:`, returns f, and which outcome shows that it isn't an open file: 0 for true."""
    match condition:
        case ast.Attribute(attr="closed"):
            return condition.value, 0
        case ast.Name() | ast.Attribute():
            return condition, 1
        case ast.Compare(ops=[ast.Is() | ast.IsNot() as operator], comparators=[ast.Constant(value=None)]):
            return condition.left, int(isinstance(operator, ast.IsNot))
    return None
