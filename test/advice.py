#!/usr/bin/env python3
"""Times advice on the built program, follows it at the largest size, and lets it run out of time."""
import json
import os
import signal
import time
import urllib.error
from concurrent.futures import ThreadPoolExecutor

from service import PASSWORD, call, largest_forecast, largest_plan, replicas, start, stop_all, wait_until

PORT = int(os.environ["PORT"])


def hard_plan(bay_count):
    """It has the most helms to try, and only its very last stack ever fails, and so rules any out."""
    plan = largest_plan()
    plan["ship"]["speed_knots"] = 50
    plan["bays"] = plan["bays"][-bay_count:]
    for bay in plan["bays"]:
        for stack in bay["stacks"]:
            stack["limits"] = {"weight_kg": 500_000, "racking_kn": 10_000, "corner_post_kn": 10_000, "lift_kn": 10_000}
            for lashing in stack["lashings"]:
                lashing["limit_kn"] = 10_000
    plan["bays"][-1]["stacks"][-1]["limits"]["corner_post_kn"] = 1_170
    return plan


def head_seas(route, count):
    """Its names take the most bytes that they can."""
    points = [
        point | {"waypoint": f"{at:03}".ljust(100, "🌊"), "wave_height_m": 4, "wave_period_s": 9, "wave_heading_deg": 170 + at / 10}
        for at, point in enumerate(largest_forecast(1)["points"][:count])
    ]
    return {"route": route, "version": 1, "points": points}


def main():
    start(PORT)
    admin = call(PORT, "POST", "/login", body={"name": "admin", "password": PASSWORD})[1]["token"]
    feed = call(PORT, "POST", "/feed-keys", admin, {"label": "shore", "password": PASSWORD})[1]["key"]

    def get(path):
        return call(PORT, "GET", path, admin)[1]

    def standing(voyage):
        wait_until("it's rechecked", lambda: get(f"{voyage}/flags")["standing"] != "rechecking")
        return get(f"{voyage}/flags")["standing"]

    def flagged_voyage(route, bay_count, point_count):
        voyage = f"/voyages/{call(PORT, 'POST', '/voyages', admin, {'name': route, 'route': route})[1]['id']}"
        assert call(PORT, "PUT", f"{voyage}/stows/1", admin, hard_plan(bay_count))[0] == 201
        assert call(PORT, "POST", "/forecasts", feed, head_seas(route, point_count))[0] == 201
        assert standing(voyage) == "flagged"
        return voyage

    # 600 stacks at 40 points.
    usual = flagged_voyage("usual", 15, 40)
    began = time.monotonic()
    waypoints = get(f"{usual}/advice")["waypoints"]
    took = time.monotonic() - began
    print(f"600 stacks at 40 points took {took:.2f} s")
    assert took < 5 and len(waypoints) == 40
    assert all(entry["flagged_count"] == 1 and entry["best"]["speed_knots"] < 25 for entry in waypoints), waypoints

    # Other requests are answered all the while that the largest is worked out.
    largest = flagged_voyage("largest", 100, 200)
    with ThreadPoolExecutor(1) as pool:
        began, longest_wait = time.monotonic(), 0
        asked = pool.submit(get, f"{largest}/advice")
        while not asked.done():
            sent = time.monotonic()
            get("/voyages")
            longest_wait = max(longest_wait, time.monotonic() - sent)
            time.sleep(0.01)
        took = time.monotonic() - began
    print(f"4,000 stacks at 200 points took {took:.2f} s, and held a request for {longest_wait:.2f} s")
    assert longest_wait < took / 3

    # Its bests, with as many more names as may be passed, make the largest passage.
    passage = {
        "passed": [f"{at:03}".ljust(100, "⚓") for at in range(200)],
        "orders": [{"waypoint": entry["waypoint"]} | entry["best"] for entry in asked.result()["waypoints"]],
    }
    assert len(passage["orders"]) == 200
    assert call(PORT, "PUT", f"{largest}/passages/2", admin, passage)[0] == 201
    assert call(PORT, "PUT", f"{largest}/passages/2", admin, passage)[0] == 204
    assert standing(largest) == "passes"
    assert get(f"{largest}/flags")["flags"]["passage"] == passage
    assert get(f"{largest}/stows/2") == hard_plan(100) | {"passage": passage}

    # That passage keeps it on its route.
    change = {"from": "largest", "route": "usual"}
    try:
        refusal = call(PORT, "PUT", f"{largest}/route", admin, change)
    except urllib.error.HTTPError as error:
        refusal = error.code, json.load(error)["code"]
    assert refusal == (409, "has_passage"), refusal

    # No stow takes 30 seconds on an idle machine, so the program is paused in the middle of one.
    with ThreadPoolExecutor(1) as pool:
        asked = pool.submit(get, f"{largest}/advice")
        time.sleep(min(took / 3, 1))
        replicas[0].send_signal(signal.SIGSTOP)
        time.sleep(30)
        replicas[0].send_signal(signal.SIGCONT)
        refusal = asked.exception()
    assert isinstance(refusal, urllib.error.HTTPError) and refusal.code == 503, refusal
    assert b"waypoints" not in refusal.read()
    assert get(f"{usual}/advice")["waypoints"] == waypoints


# On one core, a request can't get past the advice by being served on another.
os.environ["STET_CORES"] = "1"
try:
    main()
finally:
    stop_all()
