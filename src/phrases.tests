test "the words that name a quantity are kept" {
  expect names_in(" Span length in m") == ["span_length"]
  expect names_in("now compute the moment of inertia (mm^4 [approx])") == ["moment_of_inertia"]
  expect names_in("--- Young's modulus, GPa ---") == ["youngs_modulus"]
  expect names_in("Step 2: max. load at midspan; dead weight") == ["max_load", "dead_weight"]
  expect names_in("largest safe span of a steel beam") == ["largest_safe_span"]
  expect names_in("Höhe") == ["höhe"]
}

test "units, numbers and letters suggest nothing" {
  expect names_in(each("", "=====", "kN/m", "in mm", "3rd x", "the", "(length", ") of")) == []
}

test "step is part of a name after another of its words, or just before size" {
  (before, begun) = each(
    ("", false),
    ("now the first", false),
    ("2 x mm (load)", false),
    ("load:", false),
    ("load at", false),
    ("load", true),
    ("the load (kN)", true),
    ("number of", true),
    ("largest safe load", true),
  )
  (after, is_size) = each(
    ("", false),
    ("2", false),
    ("length", false),
    ("2 size", false),
    (": size", false),
    ("size", true),
    ("Size in mm", true),
  )
  names = names_in("{before} {each("step", "Step", "STEP")} {after}")
  has_ended = before == "load at"
  expect names.any(name => name.contains("step")) == (not has_ended and (begun or is_size))
}

test "any text gives only words joined by underscores" (text: Text) {
  for name in names_in(text) {
    expect not name[0].is_digit()
    expect name.char_list().all(c => c == '_' or c.is_digit() or unicode.is_letter(c))
  }
}
