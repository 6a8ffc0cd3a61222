"""The Python side of python.stet."""

import warnings

from analysis import scopes
from analysis.source import Source
from stet import NotPython, Script

# Python's warnings about the script, such as for an odd escape in a string, aren't ours to print.
warnings.simplefilter("ignore")


def analyze(source: bytes) -> Script:
    return Script(scopes.describe_all(parse(source)))


def parse(source):
    try:
        return Source(source)
    except SyntaxError as error:
        raise NotPython(error.lineno or None, error.msg) from None
    except (ValueError, LookupError) as error:
        raise NotPython(None, str(error)) from None
