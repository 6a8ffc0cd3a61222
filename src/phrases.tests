test "the words that name a quantity are kept" {
  expect names_in(" Span length in m") == ["span_length"]
  expect names_in("now compute the moment of inertia (mm^4 [approx])") == ["moment_of_inertia"]
  expect names_in("--- Young's modulus, GPa ---") == ["youngs_modulus"]
  expect names_in("Step 2: max. load at midspan; dead weight") == ["max_load", "dead_weight"]
  expect names_in("largest safe span of a steel beam") == ["largest_safe_span"]
  expect names_in("Höhe") == ["höhe"]
}

test "units, numbers and letters suggest nothing" {
  expect names_in(each("", "=====", "kN/m", "in mm", "3rd x", "the", "(length", ") of")) == []
}

test "any text gives only words joined by underscores" (text: Text) {
  for name in names_in(text) {
    expect not name[0].is_digit()
    expect name.char_list().all(c => c == '_' or c.is_digit() or unicode.is_letter(c))
  }
}
