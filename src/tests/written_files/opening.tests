// Which calls open a file for writing.
import server/scenarios { write_file }
import /src/main { apply_entries, stays_whole, suggested, with_script }
import /src/python { Import, hold_on_x }
import ./common { helpers, holds_a_file, is_left_open }

test "a file that's only closed by being reassigned stays whole" {
  opening = each(
    "x = open(a, 'w')",
    "x = p.open(mode='ab')",
    "x = writer(open(a, m))",
    "f = open(a, 'w'); g = f; x = writer(g)",
    "x = open(a, 'w'); x.close(); x = open(a, 'w')",
  )
  expect is_left_open(opening)
  expect hold_on_x(opening) is none  // Nothing is assigned over the file.
  expect hold_on_x("for a in r: {opening}") == :open_file
  expect hold_on_x(each("x = open(a)", "x = open(a, 'w'); x.close()", "with open(a, 'w') as x: 0"))
    is none
}

test "a file is written if its mode says so, or can't be known" {
  expect is_left_open("x = open(a, {each("'a'", "'xb'", "'r+'", "'+w'", "mode=m")})")
  expect is_left_open(each("x = p.open('w')", "x = gzip.open(a, 'wt')"))
  expect not is_left_open(each("x = open(a)", "x = open(a, 'rb')", "x = Image.open(a)"))
}

test "a file may be written if its mode comes with other arguments" {
  expect is_left_open(each("x = open(a, **options)", "x = open(*arguments)"))
}

test "a file is written unless its mode says not, whichever module's open() is used and however" {
  module = each("builtins", "io", "codecs", "gzip", "bz2", "lzma", "tarfile", "wave")
  opening = each(Import.all).of("{module}.open", "x = ")
  written = each("a, 'w'", "a, 'w:gz'", "a, m", "a, m + 'b'", "a, mode=m", "*a", "a, *b", "a, **b")
  expect is_left_open("{opening}({written})")
}

test "a file that's only read isn't written, whatever else is passed" {
  opening = each(Import.all).of("gzip.open", "x = ")
  expect not is_left_open("{opening}({each("a", "a, 'r:gz'", "a, 'r', *b", "a, mode='r', **b")})")
  expect not is_left_open("x = {each("os.open(a, flags)", "Image.open(*a)", "p.open('r', size)")}")
  expect is_left_open("x = p.open({each("mode=m", "'a' if c else 'r'", "m if c else 'w'")})")
}

test "the script's own function opens a file only if it may return an open one" {
  expect is_left_open("{helpers}\nx = {each("report()", "same(report())", "rows()", "Journal()")}")
}

test "what else the script's own functions return is plain" {
  lines = each(
    "x = source()",
    "x = saved()",
    "f, x = pair()",
    "f = same(report()); x = same(0)",
    "x = count(report())",
    "for x in rows(): 0",
    "x = Log().size",
  )
  expect not is_left_open("{helpers}\n{lines}")
}

test "a file from the script's own function is like any other" with scenarios {
  script = """
    def report(name):
        return open(name, "w")
    f = report("loads.txt")
    f.write("12 30")
    f = open("loads.txt")
    print(f.read())
    """
  with_script(script, () => {
    expect suggested() == stays_whole("f", holds_a_file)

    write_file("s.py", script.replace("f = open", "f.close()\nf = open"))
    expect apply_entries("f@3:1 = written\nf@6:1 = loads").stdout == """
      def report(name):
          return open(name, "w")
      written = report("loads.txt")
      written.write("12 30")
      written.close()
      loads = open("loads.txt")
      print(loads.read())
      """
  })
}
