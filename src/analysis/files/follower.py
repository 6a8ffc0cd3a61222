"""Carries grips along every route through one scope, and notes the variables that are assigned over one."""

import ast
import functools

from analysis import routes
from analysis.files import effects, grips
from analysis.files.caller import Caller
from analysis.files.paths import Former
from analysis.files.sharers import Sharers
from analysis.files.summaries import Summarizer


class Follower:
    def __init__(self, search, flow):
        self.flow, self.shared_files = flow, search.shared_files
        self.reassigned = set()  # The names that can be assigned again while they hold an open file.
        self.sharers = Sharers(flow, search.handovers)
        self.summarizer = Summarizer(search, flow)
        caller = Caller(search, flow.namespace, self.sharers)

        # Each of these takes a state and the effect's fields, and returns the next state.
        self.handlers = {
            effects.Copy: grips.copy,
            effects.Wrap: grips.wrap,
            effects.Forget: grips.forget,
            effects.DropExpressions: grips.drop_expressions,
            effects.Open: grips.open_at,
            effects.Close: grips.close,
            effects.Reassign: self.note_if_holding,
            effects.ReplaceAttribute: grips.doubt_attribute,
            effects.Store: self.sharers.store,
            effects.ReadShared: functools.partial(self.shared_files.read, flow.namespace),
            effects.RunCall: caller.run,
            effects.FailCall: caller.run_failing,
            effects.Return: self.summarizer.note_return,
            effects.Yield: self.summarizer.note_yield,
            effects.Raise: self.summarizer.note_raise,
        }

    def follow(self):
        """Starts afresh, since the scope's callers and callees may have changed what it has to go on."""
        self.reassigned = set()
        start = self.summarizer.begin()
        routes.follow(self.flow.steps, start, self.run, grips.merge)
        while self.sharers.find_missing():
            routes.follow(self.flow.steps, start, self.run, grips.merge)
        self.summarizer.finish()

    def run(self, step, state):
        effect = self.flow.effects.get(step)
        handler = self.handlers.get(type(effect))
        after = handler(state, *effect) if handler else state
        if after is not state:
            self.note_former_holders(after)
            self.shared_files.note(self.flow, after)
        return after

    def note_if_holding(self, state, name):
        if state.get(name):
            self.reassigned.add(name)
        return state

    def note_former_holders(self, state):
        """A value can be given a file after its variable has moved on, and be all that's left to hold it."""
        for root, held in state.items():
            if isinstance(root, Former) and not all(map(is_held_anyway, held)):
                self.reassigned.add(root.name)


def is_held_anyway(grip):
    """Whether the script is sure to hold the file. A loop's or a match's root may linger after it has ended."""
    return any(isinstance(alias[0], (str, ast.expr, ast.withitem)) for alias in grip.aliases)
