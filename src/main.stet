// splitvars separates the unrelated lives of the variables in a Python script.

fn main() {}
