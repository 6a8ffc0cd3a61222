# Notes

## Open questions
- Is `x = x * 1000` a new life? It's taken to be one, since no read sees both assignments. The owner can give both lives one name. `x *= 1000` has only one name in the text, so it never starts a life.
- Is a comprehension a "nested function"? A list, set or dict comprehension isn't taken to be one, since it runs on the spot. A generator expression, a lambda and a class body are.
- Does "stay whole" allow a captured variable one new name? It's taken to mean that the variable is left as it is.

## Rules that must always hold
1. Assignments that can reach the same read keep one shared name.
2. Every read sees the same assignments after the split as before, whatever names I put in the list.
3. A variable that a nested function captures stays whole.
4. Nothing except names changes in the text.
5. Lives that have nothing to do with each other are offered distinct names, and the list works as it's proposed.
6. My script, and a list that I've edited, are never overwritten.
