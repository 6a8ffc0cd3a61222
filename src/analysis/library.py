"""What Python's own functions and other modules' do with their arguments, going by their names alone."""

# The results of these are plain data, which keeps no file open.
RETURN_DATA = {
    *["close", "fileno", "flush", "read", "readline", "readlines", "seek", "tell", "truncate", "write", "writelines"],
    *["dump", "load", "writeheader", "writerow", "writerows"],
    *["bool", "float", "format", "int", "isinstance", "len", "print", "repr", "str"],
}
COLLECT_ITEMS = {"list", "set", "sorted", "tuple"}
GET_ITEM = {"get", "pop", "setdefault"}
ITERATE = {"DictReader", "reader"}
PASS_ON_CLOSE = {"BufferedRandom", "BufferedWriter", "TextIOWrapper", "closing"}

# These hand back the parts of what they're given, in some other arrangement.
REGROUP = {
    *["chain", "combinations", "copy", "defaultdict", "deque", "dict", "filter", "fromkeys", "frozenset", "groupby"],
    *["islice", "iter", "keys", "pairwise", "popitem", "product", "sample", "vars", "zip_longest"],
}

# These methods put their arguments in their subject.
STORE_ITEMS = {"extend", "extendleft", "symmetric_difference_update", "update"}
STORE_KEY = {"setdefault", "__setitem__"}
STORE = {"add", "append", "appendleft", "enter_context", "insert", "put", *STORE_ITEMS, *STORE_KEY}

# These may return an item of their subject or first argument, or if they have several, any from this position on.
PICK = {"choice": 1, "get": 1, "getattr": 2, "max": 0, "min": 0, "next": 1, "pop": 1, "popleft": 0, "setdefault": 1}
