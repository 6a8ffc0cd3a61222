// Which reason the list gives, when there are several.
import server/scenarios
import /src/main { keeps_name, stays_whole, suggested, whole_entries, with_script }
import /src/python { Hold, Python, hold_on_x, whole_hold }
import ./nones { is_freed }
import ./written_files/common { holds_a_file }

test "of several reasons to hold a variable, the first of these is given" {
  ranked = [
    ("g().f_locals", Hold.looked_up),
    ("lambda: x", Hold.captured),
    ("locals()", Hold.looked_up),
    ("x = open(a, 'w'); x = 0", Hold.open_file),
    ("__all__ = ['x']", Hold.exported),
    ("a.query('@x')", Hold.quoted),
    ("y: x", Hold.annotated),
    ("x: int = 0; __annotations__", Hold.recorded),
  ]
  first = each(0..ranked.size)
  expect hold_on_x(ranked[first..].map(reason => reason.0).join("\n")) == ranked[first].1
}

test "a special name ranks below an annotation and super(), and above __annotations__" {
  (script, hold) = each(
    ("def f(_): super(); y: _", Hold.annotated),
    ("def f(_): super()", Hold.receiver),
    ("_: int = 0; __annotations__", Hold.special),
  )
  expect Python.analyze(script, false).scopes.last()?.holds.get("_") == hold
}

test "a whole variable gets its own scope's reason, then nested code's, and then a class's" {
  nested = "class A: x = 0\ndef g(): x; locals()"
  expect whole_hold("x = 0; y: x\n{nested}") == :annotated
  expect whole_hold("x = 0\n{nested}") == :looked_up
}

test "a variable may stay whole for one reason, and keep its name for another" with scenarios {
  script = """
    a = 1
    a = 2
    show = lambda: a
    b = open("b.txt", "w")
    b = 3
    c = 4
    c = None
    print(frame.query("load > @a + @b"), show())
    """
  quoted = "it's mentioned in a string that a library may evaluate"
  with_script(script, () => {
    expect suggested() == """
      ## a has 2 lives in the top level
      # It stays whole, because a nested function or class uses it.

      {stays_whole("b", holds_a_file)}

      {stays_whole("c", is_freed)}
      """
    expect whole_entries() == """
      {keeps_name("a", quoted)}

      ## All of show in the top level
      # 3 | show = lambda: a
      # Read on line 8.
      all show@3:1 = show

      {keeps_name("b", quoted)}

      ## All of c in the top level
      # 6 | c = 4
      # 7 | c = None
      # Never read.
      all c@6:1 = c
      """
  })
}
