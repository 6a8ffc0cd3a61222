// Variables that are set to None to free their values.
import server/scenarios
import /src/main { stays_whole, suggested, with_script }

pub const is_freed = "it's set to None, which may be meant to free or close its value"

test "a variable stays whole if it's set to None only to free its value" with scenarios {
  with_script("x = connect()\nx.send()\nx = None\ny = None\ny = 1\ny = None\ng(y)", () => {
    expect suggested().starts_with("""
      ## x has 2 lives in the top level
      # It stays whole, because it's set to None, which may be meant to free or close its value.

      ## y has 3 lives in the top level

      # 4 | y = None
      """)
  })
}

test "variables that are set to None together stay whole" with scenarios {
  with_script("ds = create()\nband = ds.band()\nband.write()\nband, ds = None, None", () => {
    expect suggested() == "{stays_whole("ds", is_freed)}\n\n{stays_whole("band", is_freed)}"
  })
}

test "a None that may overwrite a value, and is never used, keeps its variable whole"
    with scenarios {
  release = each(
    "x = None",
    "k = x = None",
    "x: object = None",
    "(x := None)",
    "k, x = 0, None",
    "[k, (x, j)] = 0, [None, 0]",
    "k, x = [None] * 2",
    "x = None; del x",
  )
  script = each(
    "x = connect()\n{release}",
    "x = connect()\nif a: {release}",
    "x = connect()\ntry: x.send()\nfinally: {release}",
    "for name in names:\n {release}\n x = connect()\n x.send()",
  )
  with_script(script, () => { expect suggested() == stays_whole("x", is_freed) })
}

test "a None that comes first, or goes to another variable, frees nothing" with scenarios {
  with_script(each("x = None\nfor k in r: x = 1", "x = connect()\nk, x = None, 0"), () => {
    expect suggested().contains("= x_2")
  })
}
