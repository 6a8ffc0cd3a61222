# splitvars

Separates the unrelated lives of a variable that's been reused throughout a Python script.
