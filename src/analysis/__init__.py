"""Turns a Python script into the plain data that python.stet declares."""
