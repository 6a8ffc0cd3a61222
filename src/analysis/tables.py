"""Asks symtable which names belong to a scope, and which are used by the code nested in it."""


def locals_of(table):
    # symtable takes a function that's called `top` for the top level, and says that all it assigns is
    # both local and global.
    return {
        symbol.get_name()
        for symbol in table.get_symbols()
        if symbol.is_local() and not symbol.is_declared_global() and not symbol.is_nonlocal()
    }


def captured_locals(table):
    """The names that functions and classes inside a function take from it, or from further out."""
    names = set()
    for child in table.get_children():
        names |= captured_locals(child) - locals_of(child) if runs_on_the_spot(child) else free_names(child)
    return names


def free_names(table):
    inner = set().union(*map(free_names, table.get_children()))
    if table.get_type() != "class":  # A class's own variables are invisible to its methods.
        inner -= locals_of(table)
    return inner | {symbol.get_name() for symbol in table.get_symbols() if symbol.is_free()}


def captured_globals(table):
    names = set()
    for child in table.get_children():
        names |= captured_globals(child) if runs_on_the_spot(child) else global_names(child)
    return names


def global_names(table):
    """The names that a scope, or one inside it, may look up at the top level."""
    if table.get_type() == "class":  # A class looks there for its own, until it assigns them.
        own = set(table.get_identifiers())
    else:
        own = {symbol.get_name() for symbol in table.get_symbols() if symbol.is_global()} - locals_of(table)
    return own.union(*map(global_names, table.get_children()))


def used_names(table):
    names = set(table.get_identifiers())
    for child in table.get_children():
        names |= used_names(child) if runs_on_the_spot(child) else free_names(child) | global_names(child)
    return names


def runs_on_the_spot(table):
    return is_comprehension(table) and table.get_name() != "genexpr"


def is_comprehension(table):
    """Whether it's a comprehension or a generator expression, whose hidden parameter is `.0`."""
    return ".0" in table.get_identifiers()
