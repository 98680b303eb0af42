#!/usr/bin/env python3
"""Takes the largest garden through a season, its harvest and its orders, on the built server."""
import time

from client import PLOTS, SQUARES, call, log_in_steward, print_slowest, serving, start, stop_cleanly
from largest_garden import (
    SEASON, crop_name, fill_garden, pass_season, replace_gardeners, write_longest_orders
)

DIARY = 2000


def check_map(steward):
    assert call(steward, "GET", "/garden/map").count("CR") == PLOTS * 16


def check_plot(plot, token):
    """Each reply that shows the plot says of its 16 plants what their entries do.

    This takes many requests, so no day may end while it runs."""
    listed = call(token, "GET", "/diary?limit=16")["plants"]
    entries = {it["square"]: call(token, "GET", "/diary/" + it["id"]) for it in listed}
    replies = [call(token, "GET", f"/plots/{plot}")]
    for job in ["water", "compost", "weed"]:
        replies.append(call(token, "POST", f"/plots/{plot}/{job}", {"squares": ["a1"]}))
    for reply in replies:
        for square in reply["squares"]:
            plant, entry = square["plant"], entries[square["square"]]
            assert plant["stunted"] == entry["stunted"]
            assert plant.get("latest") == (entry["days"][-1] if entry["days"] else None)


def check_another_seed_is_refused():
    server = start(SEED="2")
    try:
        assert server.wait(60) == 2
    finally:
        server.kill()


def check_harvest(plot, token):
    picked = call(token, "POST", f"/plots/{plot}/pick")["picked"]
    assert picked == call(token, "GET", "/basket")["basket"] and len(picked) == 16
    diary = call(token, "GET", "/diary")["plants"]
    assert picked == {entry["crop"]: entry["harvest"] for entry in diary}
    causes = {line["cause"] for entry in diary for line in entry["stunted"]}
    assert ("uphill_crop" in causes) == (plot >= 3), (plot, causes)
    entry = call(token, "GET", "/diary/" + diary[5]["id"])
    growth = [min(day["water"], day["nutrient"], day["light"]) for day in entry["days"]]
    assert len(growth) == SEASON and entry["harvest"] == 10_000 * sum(growth) // (100 * SEASON)


def check_full_diary(steward, token):
    """Fills plot 0's diary, which has one harvest so far, and clears it. The plot is left empty."""
    planting = {"crop": crop_name(0), "squares": SQUARES}
    for count in range(32, DIARY + 1, 16):
        call(token, "POST", "/plots/0/plant", planting)
        if count == DIARY:
            check_plot(0, token)
            call(steward, "POST", "/day/end")
            check_plot(0, token)
        call(token, "POST", "/plots/0/uproot", {"squares": SQUARES})
    call(token, "POST", "/plots/0/plant", planting, 409)
    assert len(call(token, "GET", "/diary?limit=100")["plants"]) == 100
    call(token, "DELETE", "/diary", status=204)
    call(token, "POST", "/plots/0/plant", planting)
    call(token, "POST", "/plots/0/uproot", {"squares": SQUARES})


def check_clock_runs_orders(steward, tokens):
    write_longest_orders(steward, tokens)
    day, deadline = call(steward, "GET", "/day")["day"], time.monotonic() + 30
    while call(steward, "GET", "/day")["day"] == day:
        assert time.monotonic() < deadline
        time.sleep(0.1)
    assert call(tokens[0], "GET", "/plots/0/orders")["log"]


def main():
    # Each block ends in a crash, so the next shows that it's all really on the disk.
    with serving(SEED="1"):
        steward = log_in_steward()
        tokens = fill_garden(steward)
        pass_season(steward)
        check_map(steward)
        for plot in range(0, PLOTS, 10):
            check_plot(plot, tokens[plot])

    check_another_seed_is_refused()

    with serving():
        check_harvest(0, tokens[0])
        check_full_diary(steward, tokens[0])

    # Only here does the real clock end days. A ripe plant waits, so they can't change a harvest.
    with serving(DAY_LENGTH="1s"):
        for plot in range(1, PLOTS):
            check_harvest(plot, tokens[plot])
        check_clock_runs_orders(steward, tokens)

    with serving() as server:
        call(steward, "POST", "/day/end")
        replace_gardeners(steward, tokens)
        stop_cleanly(server)

    print_slowest()


main()
