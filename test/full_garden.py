#!/usr/bin/env python3
"""Runs the built server at its largest: every plot taken and every square planted, with as many
different crops as there may be, the widest roots, the longest season and the longest orders."""
import http.client
import json
import os
import subprocess
import time
from concurrent.futures import ThreadPoolExecutor

PLOTS, CROPS, SEASON, DIARY = 120, 200, 120, 2000
SQUARES = [column + row for row in "1234" for column in "abcd"]
PASSWORD = "a long password"
slowest = {}


def start(**settings):
    env = dict(os.environ, STEWARD_NAME="steward", STEWARD_PASSWORD=PASSWORD, **settings)
    return subprocess.Popen(
        [os.environ["PROGRAM"]], env=env, stdout=subprocess.PIPE, stderr=open("log", "a")
    )


def start_ready(**settings):
    server = start(**settings)
    assert server.stdout.readline(), open("log").read()
    return server


def send(token, method, path, body=None):
    headers = {"content-type": "application/json"}
    if token:
        headers["authorization"] = "Bearer " + token
    connection = http.client.HTTPConnection("127.0.0.1", int(os.environ["PORT"]), timeout=90)
    began = time.monotonic()
    connection.request(method, path, None if body is None else json.dumps(body), headers)
    reply = connection.getresponse()
    text = reply.read().decode()
    connection.close()
    route = method + " /" + path.split("/")[1].split("?")[0]
    slowest[route] = max(slowest.get(route, 0), time.monotonic() - began)
    return reply.status, json.loads(text) if text.startswith("{") else text


def call(token, method, path, body=None, status=200):
    got, reply = send(token, method, path, body)
    assert got == status, (method, path, got, reply)
    return reply


def join(number, status=201):
    return call(None, "POST", "/join", {"name": f"gardener{number}", "password": PASSWORD}, status)


def fill_garden(steward):
    """Returns the gardeners' tokens, by plot."""
    crop = dict(water=6, nutrient=6, light=8, reach=2, enriches=1, days_to_ripen=SEASON)
    for number in range(CROPS):
        call(steward, "PUT", f"/crops/crop-{number:025}", dict(crop, full_yield=10_000))
    with ThreadPoolExecutor(4) as pool:
        tokens = {joined["plot"]: joined["token"] for joined in pool.map(join, range(PLOTS))}
    assert sorted(tokens) == list(range(PLOTS))
    assert join(PLOTS, 409)["error"] == "garden_full"
    for plot, token in tokens.items():
        for at, square in enumerate(SQUARES):
            planting = {"crop": f"crop-{(plot * 16 + at) % CROPS:025}", "squares": [square]}
            call(token, "POST", f"/plots/{plot}/plant", planting)
    return tokens


def check_plot(plot, token):
    """Each reply that shows the plot says of its 16 plants what their entries do."""
    listed = call(token, "GET", "/diary?limit=16")["plants"]
    entries = {it["square"]: call(token, "GET", "/diary/" + it["id"]) for it in listed}
    replies = [call(token, "GET", f"/plots/{plot}")]
    for job in ["water", "compost", "weed"]:
        replies.append(call(token, "POST", f"/plots/{plot}/{job}", {"squares": ["a1"]}))
    for reply in replies:
        for square in reply["squares"]:
            plant, entry = square["plant"], entries[square["square"]]
            assert plant["stunted"] == entry["stunted"]
            assert plant.get("latest") == (entry["days"][-1] if entry["days"] else None)


def check_harvest(plot, token):
    picked = call(token, "POST", f"/plots/{plot}/pick")["picked"]
    assert picked == call(token, "GET", "/basket")["basket"] and len(picked) == 16
    diary = call(token, "GET", "/diary")["plants"]
    assert picked == {entry["crop"]: entry["harvest"] for entry in diary}
    causes = {line["cause"] for entry in diary for line in entry["stunted"]}
    assert ("uphill_crop" in causes) == (plot >= 3), (plot, causes)
    entry = call(token, "GET", "/diary/" + diary[5]["id"])
    growth = [min(day["water"], day["nutrient"], day["light"]) for day in entry["days"]]
    assert len(growth) == SEASON and entry["harvest"] == 10_000 * sum(growth) // (100 * SEASON)


def fill_and_clear_diary(token):
    planting = {"crop": f"crop-{0:025}", "squares": SQUARES}
    for count in range(32, DIARY + 1, 16):
        call(token, "POST", "/plots/0/plant", planting)
        if count == DIARY:
            check_plot(0, token)
        call(token, "POST", "/plots/0/uproot", {"squares": SQUARES})
    call(token, "POST", "/plots/0/plant", planting, 409)
    assert len(call(token, "GET", "/diary?limit=100")["plants"]) == 100
    call(token, "DELETE", "/diary", status=204)
    call(token, "POST", "/plots/0/plant", planting)


def write_longest_orders(steward, tokens):
    """They pick and replant every square each day, and list every square in their other steps."""
    crop = dict(water=20, nutrient=20, light=8, reach=2, enriches=1, days_to_ripen=1)
    call(steward, "PUT", f"/crops/crop-{1:025}", dict(crop, full_yield=10_000))
    steps = [{"do": "pick"}, {"do": "plant", "crop": f"crop-{1:025}", "squares": SQUARES}]
    steps += [{"do": "water", "squares": SQUARES, "below": 30}] * 4
    steps += [{"do": "compost", "squares": SQUARES, "below": 60}] * 3
    steps += [{"do": "weed", "squares": SQUARES}]
    for plot, token in tokens.items():
        call(token, "PUT", f"/plots/{plot}/orders", {"steps": steps})


def replace_gardeners(steward, tokens):
    """Whoever joins straight after a member has gone gets their plot, the only free one."""
    for plot in range(10):
        name = call(steward, "GET", f"/plots/{plot}")["owner"]
        if plot % 2 == 0:
            call(steward, "DELETE", "/members/" + name, status=204)
        else:
            call(tokens[plot], "DELETE", "/me", {"password": PASSWORD}, 204)
        assert join(PLOTS + plot)["plot"] == plot


def run(last_part):
    server = start_ready(SEED="1")
    try:
        steward = call(None, "POST", "/login", {"name": "steward", "password": PASSWORD})["token"]
        tokens = fill_garden(steward)
        for _ in range(SEASON):
            call(steward, "POST", "/day/end")
        drawing = call(steward, "GET", "/garden/map")
        assert drawing.count("CR") == PLOTS * 16
        for plot in range(0, PLOTS, 10):
            check_plot(plot, tokens[plot])

        # It's all really on the disk, and the garden keeps its seed.
        server.kill()
        server.wait()
        server = start(SEED="2")
        assert server.wait(60) == 2
        server = start_ready(DAY_LENGTH="1s")
        for plot, token in tokens.items():
            check_harvest(plot, token)
        fill_and_clear_diary(tokens[0])

        # Days also pass by the real clock, and run the orders.
        call(tokens[0], "POST", "/plots/0/uproot", {"squares": SQUARES})
        write_longest_orders(steward, tokens)
        day, deadline = call(steward, "GET", "/day")["day"], time.monotonic() + 30
        while call(steward, "GET", "/day")["day"] == day:
            assert time.monotonic() < deadline
            time.sleep(0.1)
        assert call(tokens[0], "GET", "/plots/0/orders")["log"]

        server.kill()
        server.wait()
        server = start_ready(DAY_LENGTH="87600h")  # so that only the steward ends days
        last_part(steward, tokens)
        replace_gardeners(steward, tokens)

        server.terminate()
        assert server.wait(30) == 0
        print({route: f"{seconds:.3f}s" for route, seconds in slowest.items()})
    finally:
        server.kill()


if __name__ == "__main__":
    # slow/month_of_orders.py goes on for a month instead.
    run(lambda steward, _tokens: call(steward, "POST", "/day/end"))
