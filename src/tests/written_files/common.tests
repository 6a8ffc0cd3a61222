// What the tests of written files share.
import /src/python { hold_on_x }

pub const holds_a_file = "it may hold a file that's only closed by being reassigned"

pub const saving_x = """
  x = 12000
  with open("loads.txt", "w") as f: f.write(str(x))
  """

// Whether x may hold an open file after these lines.
pub fn is_left_open(lines: Str) -> Bool { hold_on_x("{lines}\nx = 0") == :open_file }

pub const helpers = """
  def report(): return relay()
  def relay(): return report() if c else open(a, 'w')
  def source(): return open(a)
  def saved():
   with open(a, 'w') as out: return run(stdout=out)
  def pair(): return report(), 0
  def same(value): return value
  def count(out): return 0
  def finish(out): out.close()
  def maybe(out):
   if c: out.close()
  def later(out):
   yield
   out.close()
  def rows():
   with report() as out: yield 0
  class Log:
   def __init__(self): self.out = report(); self.size = 0
   def end(self): self.out.close()
  class Journal(Log): pass
  """
