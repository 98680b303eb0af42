#!/usr/bin/env python3
"""Runs the longest orders in the largest garden, after its season, until every log is full.

It takes the built server from PROGRAM and a free port from PORT, and writes in the current folder."""
import os
import sys

sys.path.insert(0, os.path.join(os.path.dirname(os.path.abspath(__file__)), "..", "test"))
from client import SQUARES, call, log_in_steward, print_slowest, serving, stop_cleanly
from largest_garden import fill_garden, pass_season, replace_gardeners, write_longest_orders

LOG = 30


def fill_logs(steward, tokens):
    for day in range(LOG + 1):
        if day % 7 == 0:
            for plot, token in tokens.items():
                call(token, "POST", f"/plots/{plot}/orders/renew")
        today = call(steward, "POST", "/day/end")["day"]
    for plot, token in tokens.items():
        log = call(token, "GET", f"/plots/{plot}/orders")["log"]
        assert [run["day"] for run in log] == [today - 1 - age for age in range(LOG)]
        assert [step["done"] for step in log[0]["steps"][:2]] == [SQUARES, SQUARES]


def main():
    with serving(SEED="1"):
        steward = log_in_steward()
        tokens = fill_garden(steward)
        pass_season(steward)
        write_longest_orders(steward, tokens)

    with serving() as server:
        fill_logs(steward, tokens)
        replace_gardeners(steward, tokens)
        stop_cleanly(server)

    print_slowest()


main()
