"""Writes random functions that write files. Careless ones may leave them open, and careful ones close them all."""

import contextlib
import random
import re

# Every script begins with these.
HELPERS = """\
def report(): return open('n', 'w')
def relay():
 out = relay() if coin() else report()
 return out
quick = lambda: report()
typed: object = lambda: report()
first = second = lambda: report()
def pair():
 out = report()
 return out, Thing(out)
def several():
 for k in some(): yield report()
def same(value): return value
def boxed(*values): return values
def writer(out):
 def write(): return out.write()
 return write
def use(out): return out.write()
def keep(box, value): box.append(value)
def finish(out): out.close()
def sign(out):
 with out: return out.write()
def sign_all(out):
 try:
  for k in some():
   if coin(): return out.write()
 finally: out.close()
def saved():
 out = report()
 finish(out)
 return out
def resaved(): return Thing(saved())
def forgetful(out):
 if coin(): out.close()
@contextmanager
def managed():
 with report() as out: yield out
class Log:
 def __init__(self): self.part = report()
 def restart(self): self.part = report()
 def write(self): return self.part.write()
 def close(self): self.part.close()
 def __enter__(self): return self
 def __exit__(self, *_): self.close()
 @classmethod
 def make(cls): return cls()
class Box:
 def __init__(self, part=0): self.part = part
 def fill(self): self.part = report()
 def unpack(self): return self.part
 def write(self): return self.part.write()
 def close(self): self.part.close()
 class Lid:
  def __init__(self): self.part = report()
class Crate(Box):
 def __init__(self): super().__init__(report())
 def emptied(self): return super().unpack()
 def close(self): super().close()
class Bin(Box):
 def __init__(self): super().__init__()
 def begin(self): super(Bin, self).fill()
 if True:
  def reopen(self): self.part = report()
class Handler(Thing):
 def __init__(self): super().__init__(report())
class OldHandler(Thing):
 def __init__(self): Thing.__init__(self, report())
class Namesake:
 def __init__(self, other): self.write = self.unpack = self.close = other
Base = Box
class Tin(Base):
 def __init__(self): super().fill()
@dataclass
class Sheet:
 def __post_init__(self): self.part = report()
class Page:
 def __new__(cls):
  self = object.__new__(cls)
  self.part = report()
  return self"""

# Each word in capitals is replaced by one of its choices. A BLOCK is a few of the STATEMENTs.
CARELESS = {
    "VAR": ["a", "b", "c"],
    "OPEN": ["open('n', 'w')"] * 3 + ["report()", "relay()", "LAMBDA()", "same(OPEN)"],
    "LAMBDA": ["quick", "typed", "first", "second"],
    "VALUE": [
        *["OPEN", "VAR", "Thing()"] * 7,
        *["pair()", "list(several())", "same(value=VALUE)", "boxed(VALUE)", "writer(VALUE)", "use(VAR)", "Log()"],
        *["Log.make()", "Box(VALUE)", "Box.Lid()", "Crate()", "Crate().emptied()", "Sheet()", "Page()"],
        *["Handler()", "OldHandler()", "Tin()", "Log().write", "Crate().unpack", "Namesake(VALUE)"],
        *["open('n', 'r')", "Thing(VALUE)", "Thing(part=VALUE)", "VAR.write", "VAR.write()", "VAR.part"],
        *["(VALUE, VALUE)", "[VALUE]", "{0: VALUE}", "VAR[0]", "[*VAR]", "list(VAR)", "enumerate(VAR)"],
        *["(VALUE if coin() else VALUE)", "(VALUE or VALUE)", "(VALUE and VALUE)", "(VAR := VALUE)"],
        *["[OPEN for k in some()]", "[Thing(a) for a in VAR]", "([VALUE] + [VALUE])"],
    ],
    "STEP": ["p.close()", "p.close()", "finish(p)", "risk()", "return", "p = Thing()", "p = OPEN"],
    "ENDING": [
        *["STEP", "if coin(): STEP", "for k in some(): STEP", "with p: STEP", "with suppress(Risk): STEP; STEP"],
        *["try: STEP; STEP\n finally: STEP", "try: STEP; STEP\n except Risk: STEP"],
    ],
    "YIELD": ["yield p", "yield p", "yield OPEN", "yield Thing(p)", "yield p, 0"],
    "MANAGING": [
        *["YIELD", "YIELD; STEP", "with p: YIELD", "with suppress(Risk): YIELD; STEP", "with managed() as p: YIELD"],
        *["try: YIELD\n finally: STEP", "try: YIELD\n except Risk: STEP", "try: YIELD; STEP\n finally: forgetful(p)"],
    ],
    "MANAGER": ["with m(OPEN)", "with m(VALUE)", "k = m(OPEN)\nwith k", "with same(m(OPEN))"],
    "SIMPLE": [
        *["VAR = OPEN", "VAR = VALUE", "VAR = VALUE", "VAR.close()", "VAR.close()"] * 4,
        *["@contextmanager\ndef m(p):\n MANAGING\nMANAGER as VAR: look(); risk()"] * 3,
        *["VAR = VAR = VALUE", "VAR, VAR = VALUE, VALUE", "VAR, *VAR = VALUE, VALUE, VALUE", "VAR, VAR = VAR"],
        *["c = []; c.append(VALUE)", "c = []; c += [VALUE]", "c = {}; c[0] = VALUE"],
        *["c = {}; c[OPEN] = 0", "c = {}; c.setdefault(OPEN)", "c = {}; c.update(k=VALUE)", "c = {}; c |= {0: VALUE}"],
        *["c = []; c[:] = [VALUE]", "c = []; c.insert(0, VALUE)", "c = []; c.extend([VALUE])"],
        *["c = set(); c.add(OPEN)", "c = set(); c.symmetric_difference_update([OPEN])"],
        *["VAR = {OPEN} - {0}", "VAR = {OPEN} ^ set()", "VAR = set() | {OPEN}", "c = {OPEN}; VAR = c & c; c.clear()"],
        *["c = Thing(); setattr(c, 'part', VALUE)", "c = Thing(); object.__setattr__(c, 'part', VALUE)"],
        *["c = Thing(); c.__setattr__('part', VALUE)", "c = {}; c.__setitem__(0, VALUE)"],
        *["c = Thing(); c.part = VALUE", "VAR.part = Thing()", "VAR.part.close()", "VAR[0].close()"],
        *["VAR = c = []; c.append(VALUE)", "c = []; VAR = VALUE; c.append(OPEN)"],
        *["b = [[]]; c = b[0]; c += [OPEN]", "b = c = Thing(); b = VALUE; c.part = OPEN"],
        *["if VAR: VAR.close()", "if not VAR.closed: VAR.close()", "for VAR in VAR: VAR.close()"],
        *["finish(VAR)", "forgetful(VAR)", "c = []; keep(c, VALUE)", "VAR = Log(); VAR.restart()"],
        *["def h(p):\n ENDING\n ENDING\nVAR = p = OPEN; h(p); p = 0"] * 2,
        *["def h():\n nonlocal p\n ENDING\n ENDING\nVAR = p = OPEN; h(); p = 0"] * 2,
        *["c = Bin(); c.begin()", "c = Bin(); c.reopen()"],
        *["for k in some(): b = c; c = []; look(); b.append(OPEN); look(); a = c"],
        *["def g(): return c\nVAR = g()", "def g(p=VALUE): return p\nVAR = g()"],
        *["def g():\n nonlocal c\n c = OPEN\ng()", "class K: part = VALUE\nVAR = K.part; K.part = 0"],
        *["class K:\n part = VALUE\n def __init__(self): pass\nVAR = K().part; K.part = 0"],
        *["risk()", "risk()", "del VAR", "if coin(): return", "if coin(): break", "if coin(): continue"],
    ],
    "STATEMENT": [
        *["SIMPLE"] * 20,
        "if coin():BLOCK",
        "if coin():BLOCK\nelse:BLOCK",
        "for k in some():BLOCK",
        "for VAR in [VALUE, VALUE]:BLOCK",
        "while risk():BLOCK\nelse:BLOCK",
        "try:BLOCK\nexcept Exception:BLOCK",
        "try:BLOCK\nexcept Risk as VAR:BLOCK\nelse:BLOCK",
        "try:BLOCK\nfinally:BLOCK",
        "with VALUE as VAR:BLOCK",
        "with closing(VALUE), VALUE:BLOCK",
        "with suppress(Exception):BLOCK",
        "match VALUE:\n case [VAR]: SIMPLE\n case VAR if coin(): SIMPLE",
    ],
}
CAREFUL = {
    "OPEN": CARELESS["OPEN"],
    "LAMBDA": CARELESS["LAMBDA"],
    "USE": [
        *["a.write()", "b = Thing(a)", "b = a", "b = [a]"],
        *["b = a.write(); b = a.name", "b = use(a); b = 1", "risk()"],
    ],
    "CLOSE": ["a.close()", "c = a; c.close()", "finish(a)", "sign(a)", "sign_all(a)"],
    "SIMPLE": [
        "a = OPEN; USE; CLOSE",
        "a = OPEN\nif coin(): USE; CLOSE\nelse: CLOSE",
        "a = OPEN\nif coin(): return\nCLOSE",
        "if coin(): a = OPEN\nelif coin(): a = OPEN\nelse: a = OPEN\nUSE; CLOSE",
        "try: risk(); a = OPEN\nexcept Risk: a = OPEN\nUSE; CLOSE",
        "a = OPEN\nwith a: USE",
        "if coin(): a = OPEN; USE; return",
        "a = saved(); c = resaved(); USE",
        "def h(): p.close()\np = OPEN; a = Thing(p); USE; h()",
        "def h(): sign(p)\ndef j(): h()\np = OPEN; a = p; USE; j()",
        "a, c = OPEN, OPEN; USE; c.close(); CLOSE",
        "c = [OPEN for k in some()]\nfor a in c: a.close()",
        "try:\n with OPEN as a: USE\nexcept Risk: a = 0",
        "try:\n a = OPEN\n try: USE\n finally: a.close()\nexcept Risk: a = 0",
        "while True:\n with OPEN as a: USE; break",
        "a = OPEN\nwith closing(a): USE",
        "a = open('n', 'r'); USE",
        "a, b = pair(); CLOSE",
        "with managed() as a: USE",
        "@contextmanager\ndef shut(p):\n try: yield p\n finally: finish(p)\nwith shut(OPEN) as a: USE",
        "@contextmanager\ndef nest():\n with managed() as p: yield p\nwith nest() as a: USE",
        "@contextmanager\ndef bare(): yield OPEN\nwith bare() as a: USE; CLOSE",
        "a = Log(); USE; a.close()",
        "with Log() as a: USE",
        "a = Log.make(); USE; a.close()",
        "a = Crate(); USE; a.close()",
        "a = Bin(); b = a; c = a",
        "a = Bin(); a.begin(); USE; a.close()",
        "a = Sheet(); a.part.close()",
        "c = []; a = OPEN; c.append(a); b = Thing(c); a.close()",
        "c = {}; a = OPEN; c[0] = a; b = [c]; a.close()",
        "class K: log = OPEN\na = K.log; USE; CLOSE",
    ],
    "STATEMENT": [*["SIMPLE"] * 4, "if coin():BLOCK\nelse:BLOCK", "for k in some():BLOCK"],
}


def expand(grammar, chance, template, depth):
    def part(found):
        if found[0] == "BLOCK":
            statement = "\nSTATEMENT" if depth > 0 else "\nSIMPLE"
            lines = "".join(statement + chance.choice(["", "\nlook()"]) for _ in range(chance.randint(1, 3)))
            return expand(grammar, chance, lines, depth - 1).replace("\n", "\n ")
        return expand(grammar, chance, chance.choice(grammar[found[0]]), depth)

    return re.sub("[A-Z]{3,}", part, template)


def functions(grammar, seed):
    chance = random.Random(seed)
    while True:
        text = expand(grammar, chance, "def f():\n a, b, c = Thing(), Thing(), Thing()BLOCK", 2)
        text += "\n a = 0; look(); b = 0; look(); c = 0; look()"
        with contextlib.suppress(SyntaxError):
            compile(text, "script", "exec")
            yield text
