"""Finds the variables that a split could leave holding a written file that's still open."""
