fn change(start: Size, end: Size, name: Str) -> Edit {
  Edit { start, end, spelling: copy name.bytes }
}

test "names are replaced, and everything else is kept" {
  expect apply("x = 1\r\nx  # x", [change(0, 1, "span"), change(7, 8, "span")])
    == "span = 1\r\nspan  # x".bytes
  expect apply("load", [change(0, 4, "p")]) == "p".bytes
  expect apply("", []) == []
}

test "edits that overlap, run backward, run over or touch punctuation don't fit" {
  expect fit("ab cd", [change(0, 2, "x"), change(3, 5, "y")])
  expect not fit("ab cd", [change(0, 2, "x"), change(1, 2, "y")])
  expect not fit("ab cd", [change(3, 5, "x"), change(0, 2, "y")])
  expect not fit("ab cd", [change(3, 6, "x")])
  expect not fit("ab cd", [change(0, 3, "x")])
}
