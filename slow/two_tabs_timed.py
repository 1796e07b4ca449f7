#!/usr/bin/env python3
"""Runs the cases in test/support/slowest_ball.py by the clock, with no tab held.

That only makes sense where the ball takes over a second to open, so it isn't in the gate.
"""
import contextlib
import pathlib
import sys
import time

sys.path.insert(0, str(pathlib.Path(__file__).parent.parent / "test"))
from support.chromium import run_cases
from support.slowest_ball import SLOWEST_BALL


def gap_of(seconds):
    @contextlib.contextmanager
    def gap(_tab, start):
        start()
        time.sleep(seconds)
        yield

    gap.__name__ = f"{seconds} s"
    return gap


run_cases((case, gap_of(seconds)) for case in SLOWEST_BALL for seconds in [0.3, 0.7])
