#!/usr/bin/env python3
"""Has orders fill every diary in a full garden, within the memory that README.md gives. Then does so
with too little, which stops the days until the server is restarted with enough.

It takes the built server from PROGRAM and a free port from PORT, and writes in the current folder."""
import os
import sys

sys.path.insert(0, os.path.join(os.path.dirname(os.path.abspath(__file__)), "..", "test"))
from client import PLOTS, SQUARES, call, join, log_in_steward, read_log, send, serving

ENOUGH, TOO_LITTLE = "1G", "512M"
DAYS = 130
CRESS = dict(water=5, nutrient=2, light=6, reach=1, days_to_ripen=1, full_yield=10)
STEPS = [
    {"do": "pick"},
    {"do": "plant", "crop": "cress", "squares": SQUARES},
    {"do": "weed", "squares": SQUARES},
    {"do": "water", "squares": SQUARES, "below": 10},
    {"do": "compost", "squares": SQUARES, "below": 15},
]


def pass_days(steward, tokens):
    """Returns whether they all ended. If not, memory ran out, and that day is still under way."""
    for day in range(call(steward, "GET", "/day")["day"], DAYS + 1):
        requests = [(token, f"/plots/{plot}/orders/renew") for plot, token in enumerate(tokens)]
        for token, path in (requests if day % 7 == 0 else []) + [(steward, "/day/end")]:
            status, reply = send(token, "POST", path)
            if status != 200:
                assert (status, reply["error"]) == (507, "memory"), (day, path, status, reply)
                assert call(steward, "GET", "/day")["day"] == day
                return False
    return True


def fill_diaries(memory):
    data = "data-" + memory
    with serving(SEED="7", DATA=data, STET_MEMORY=memory):
        steward = log_in_steward()
        call(steward, "PUT", "/crops/cress", CRESS)
        tokens = [join(number)["token"] for number in range(PLOTS)]
        for plot, token in enumerate(tokens):
            call(token, "PUT", f"/plots/{plot}/orders", {"steps": STEPS})
        assert pass_days(steward, tokens) == (memory == ENOUGH)

    # The full garden has to fit after a restart too.
    with serving(SEED="7", DATA=data, STET_MEMORY=ENOUGH):
        assert pass_days(steward, tokens)
        assert call(steward, "GET", "/day")["day"] == DAYS + 1
        assert call(tokens[0], "GET", "/basket")["basket"] == {"cress": 18_468}
        for plot, token in enumerate(tokens):
            run = call(token, "GET", f"/plots/{plot}/orders")["log"][0]
            assert run["day"] == DAYS and run["steps"][1]["why"] == "diary_full"
        call(steward, "POST", "/day/end")

        call(steward, "DELETE", "/members/gardener0", status=204)
        assert join(PLOTS)["plot"] == 0


fill_diaries(ENOUGH)
assert "half of memory is used" not in read_log()
fill_diaries(TOO_LITTLE)
assert "half of memory is used" in read_log()
