"""Builds the largest garden, for full_garden.py and slow/month_of_orders.py. Every plot is taken and
every square planted, with as many different crops as there may be, the widest roots, the longest
season and the longest orders."""
from concurrent.futures import ThreadPoolExecutor

from client import PASSWORD, PLOTS, SQUARES, call, join

CROPS, SEASON = 200, 120


def crop_name(number):
    """These are as long as a name may be."""
    return f"crop-{number:025}"


def fill_garden(steward):
    """Returns the gardeners' tokens, by plot."""
    crop = dict(water=6, nutrient=6, light=8, reach=2, enriches=1, days_to_ripen=SEASON)
    for number in range(CROPS):
        call(steward, "PUT", "/crops/" + crop_name(number), dict(crop, full_yield=10_000))
    with ThreadPoolExecutor(4) as pool:
        tokens = {joined["plot"]: joined["token"] for joined in pool.map(join, range(PLOTS))}
    assert sorted(tokens) == list(range(PLOTS))
    assert join(PLOTS, 409)["error"] == "garden_full"
    for plot, token in tokens.items():
        for at, square in enumerate(SQUARES):
            planting = {"crop": crop_name((plot * 16 + at) % CROPS), "squares": [square]}
            call(token, "POST", f"/plots/{plot}/plant", planting)
    return tokens


def pass_season(steward):
    for _ in range(SEASON):
        call(steward, "POST", "/day/end")


def write_longest_orders(steward, tokens):
    """They pick and replant every square each day, and list every square in their other steps."""
    crop = dict(water=20, nutrient=20, light=8, reach=2, enriches=1, days_to_ripen=1)
    call(steward, "PUT", "/crops/" + crop_name(1), dict(crop, full_yield=10_000))
    steps = [{"do": "pick"}, {"do": "plant", "crop": crop_name(1), "squares": SQUARES}]
    steps += [{"do": "water", "squares": SQUARES, "below": 30}] * 4
    steps += [{"do": "compost", "squares": SQUARES, "below": 60}] * 3
    steps += [{"do": "weed", "squares": SQUARES}]
    for plot, token in tokens.items():
        call(token, "PUT", f"/plots/{plot}/orders", {"steps": steps})


def replace_gardeners(steward, tokens):
    """Whoever joins straight after a member has gone gets their plot, the only free one."""
    for plot in range(10):
        name = call(steward, "GET", f"/plots/{plot}")["owner"]
        if plot % 2 == 0:
            call(steward, "DELETE", "/members/" + name, status=204)
        else:
            call(tokens[plot], "DELETE", "/me", {"password": PASSWORD}, 204)
        assert join(PLOTS + plot)["plot"] == plot
