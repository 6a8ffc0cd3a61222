"""Finds the variables that a split could leave holding a written file that's still open.

Reassigning the last variable that holds an open file is what flushes it, and a split would put that off.
Three kinds of fact are worked out, each in terms of the paths of paths.py.

*Grips* (grips.py) say what may hold an open file at one step of a scope. They give the answer, since a
variable stays whole if it has a grip as it's assigned. They're cheap, but they don't know that two paths
may lead to one object.

*Ties* (ties.py) know that, and nothing about files. They're costly, so they're only worked out when grips
need them, which is when a file is stored in a list or an object. Ties then say what else has that
container, and each of those *sharers* gets a grip too.

*Summaries* (summaries.py) carry grips across a call of the script's own function. They say which files
it's passed, which it always closes, and which it leaves with its caller. *Handovers* (handovers.py) do the
same for ties, by saying where the function leaves objects.

So for `b = a; start(a); b = 0`, where `start` opens a file in its parameter's `log`, the summary of `start`
has that file, ties show that `b` shares the argument, and `b` has a grip as it's assigned.

The work is done in this order:
1. search.py picks a scope to follow. It starts with those that open a file.
2. file_flow.py turns that scope into steps, once. Each step has one of the effects in effects.py.
   library_calls.py and own_calls.py add the steps for calls.
3. follower.py carries grips along those steps. caller.py applies a summary at each call, and
   shared_files.py adds what other scopes have put in a shared variable.
4. If that meets a new store, sharers.py has tracker.py carry ties along the same steps, using the handovers
   of the functions that are called. Then it's back to 3.
5. Each scope whose arguments, callees' summaries or shared variables have changed is followed again.
"""
