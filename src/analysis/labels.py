"""Finds the text that a script prints just before a variable, or prompts with to get one."""

import ast
import re

from analysis.source import called_name
from stet import ClueKind

PRINTERS = {"print", "write", "debug", "info", "warning", "error", "title"}
CONVERSIONS = {"abs", "float", "format", "int", "repr", "round", "str"}

# Each pattern's group is the key of the value, if it has one.
PERCENT_FIELD = re.compile(r"%%|%(?:\((\w+)\))?[-+ #\d.]*[a-zA-Z]")
BRACE_FIELD = re.compile(r"\{\{|\{(\w*)[^{}]*\}")


def find(source):
    for node in source.nodes:
        match node:
            case ast.Call() if called_name(node) in PRINTERS:
                yield from labelled([piece for argument in node.args for piece in [*pieces(argument), " "]])
            case ast.Assign(targets=[ast.Name() as target]):
                match unconverted(node.value):
                    case ast.Call(func=ast.Name(id="input"), args=[prompt]):
                        yield target, ClueKind.prompt, " ".join(p for p in pieces(prompt) if isinstance(p, str))


def labelled(printed):
    text, is_first = "", True
    for piece in printed:
        if isinstance(piece, str):
            text += piece
            continue

        # After another value, the text may only be that value's unit or a linking word.
        is_label = is_first or "\n" in text or re.search(r"(?:[:=]|\bis)\s*$", text)
        if is_label and isinstance(value := unconverted(piece), ast.Name):
            yield value, ClueKind.label, text
        text, is_first = "", False


def pieces(node):
    """What an expression prints, as a list of literal texts and the nodes of other values."""
    match node:
        case ast.Constant(value=str(text)):
            return [text]
        case ast.JoinedStr(values=parts):
            return [piece for part in parts for piece in pieces(part)]
        case ast.FormattedValue(value=value):
            return [value]
        case ast.BinOp(op=ast.Add()):
            joined = pieces(node.left) + pieces(node.right)
            return joined if any(isinstance(piece, str) for piece in joined) else [node]
        case ast.BinOp(op=ast.Mod(), left=ast.Constant(value=str(template)), right=right):
            return filled(template, PERCENT_FIELD, right.elts if isinstance(right, ast.Tuple) else [right], [])
        case ast.Call(func=ast.Attribute(value=ast.Constant(value=str(template)), attr="format")):
            return filled(template, BRACE_FIELD, node.args, node.keywords)
    return [node]


def filled(template, pattern, arguments, keywords):
    keyed = {str(index): argument for index, argument in enumerate(arguments)}
    keyed |= {keyword.arg: keyword.value for keyword in keywords}
    remaining = iter(arguments)
    result, start = [], 0
    for field in pattern.finditer(template):
        if field[0] not in ("%%", "{{"):
            result += [template[start : field.start()], keyed.get(field[1]) if field[1] else next(remaining, None)]
            start = field.end()
    return [*result, template[start:]]


def unconverted(node):
    """The `x` of `str(round(x * 1000, 2))`, which only changes its unit and its form."""
    match node:
        case ast.Call(func=ast.Name(id=name), args=[inner, *_]) if name in CONVERSIONS:
            return unconverted(inner)
        case ast.BinOp(left=inner, op=ast.Mult() | ast.Div(), right=ast.Constant()):
            return unconverted(inner)
    return node
