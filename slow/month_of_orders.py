#!/usr/bin/env python3
"""Runs test/full_garden.py, and then its longest orders until every log is full."""
import os
import sys

sys.path.insert(0, os.path.join(os.path.dirname(os.path.abspath(__file__)), "..", "test"))
from full_garden import SQUARES, call, run

LOG = 30


def fill_logs(steward, tokens):
    for day in range(LOG + 1):
        if day % 7 == 0:
            for plot, token in tokens.items():
                call(token, "POST", f"/plots/{plot}/orders/renew")
        today = call(steward, "POST", "/day/end")["day"]
    for plot, token in tokens.items():
        log = call(token, "GET", f"/plots/{plot}/orders")["log"]
        assert [run["day"] for run in log] == [today - 1 - age for age in range(LOG)]
        assert [step["done"] for step in log[0]["steps"][:2]] == [SQUARES, SQUARES]


run(fill_logs)
