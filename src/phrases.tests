test "the words that name a quantity are kept" {
  expect suggested_by(" Span length in m") == ["span_length"]
  expect suggested_by("now compute the moment of inertia (mm^4 [approx])") == ["moment_of_inertia"]
  expect suggested_by("--- Young's modulus, GPa ---") == ["youngs_modulus"]
  expect suggested_by("Step 2: max. load at midspan; dead weight") == ["max_load", "dead_weight"]
  expect suggested_by("largest safe span of a steel beam") == ["largest_safe_span"]
  expect suggested_by("Höhe") == ["höhe"]
}

test "units, numbers and letters suggest nothing" {
  expect suggested_by(each("", "=====", "kN/m", "in mm", "3rd x", "the", "(length", ") of")) == []
}

test "step is part of a name after another of its words, or just before size" {
  (before, begun) = each(
    ("", false),
    ("now the first", false),
    ("2 x mm (load)", false),
    ("load:", false),
    ("load at", false),
    ("load", true),
    ("the load (kN)", true),
    ("number of", true),
    ("largest safe load", true),
  )
  (after, is_size) = each(
    ("", false),
    ("2", false),
    ("length", false),
    ("2 size", false),
    (": size", false),
    ("size", true),
    ("Size in mm", true),
  )
  names = suggested_by("{before} {each("step", "Step", "STEP")} {after}")
  has_ended = before == "load at"
  expect names.any(name => name.contains("step")) == (not has_ended and (begun or is_size))
}

test "any text gives only words joined by underscores" (text: Text) {
  for name in suggested_by(text) {
    expect not name[0].is_digit()
    expect name.char_list().all(c => c == '_' or c.is_digit() or unicode.is_letter(c))
  }
}
