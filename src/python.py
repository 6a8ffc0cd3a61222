"""The Python side of python.stet."""

import gc
import keyword
import threading
import warnings

from analysis import holds, scopes
from analysis.source import NAME_BYTES, Source, normalize
from stet import BadName, NotPython, Script

# Python's warnings about the script, such as for an odd escape in a string, aren't ours to print.
warnings.simplefilter("ignore")

# The process is short-lived, and scanning a large tree for garbage took a quarter of its time.
gc.disable()

# Parsing changes the recursion limit, which all threads share.
one_at_a_time = threading.Lock()


def analyze(source: bytes, with_wholes: bool) -> Script:
    with one_at_a_time:
        parsed = parse(source)
        return Script(parsed.encoding, parsed.lines, scopes.describe_all(parsed, with_wholes))


def spell(name: str, encoding: str) -> bytes:
    if not name.isidentifier():
        raise BadName.malformed()
    if normalize(name) != name:
        raise BadName.not_normal()
    if keyword.iskeyword(name):
        raise BadName.keyword()
    if holds.is_special(name):
        raise BadName.special()
    if name in scopes.BUILTINS:
        raise BadName.builtin()
    try:
        spelling = name.encode(encoding)
    except UnicodeError:
        raise BadName.not_encodable() from None
    if not NAME_BYTES.fullmatch(spelling):
        raise BadName.not_encodable()
    return spelling


def parse(source):
    try:
        return Source(source)
    except SyntaxError as error:
        raise NotPython(error.lineno or None, error.msg) from None
    except (RecursionError, MemoryError):  # The parser reports its limit on nesting as the second.
        raise NotPython(None, "it nests too deeply, or is too large") from None
    except (ValueError, LookupError) as error:
        raise NotPython(None, str(error)) from None
