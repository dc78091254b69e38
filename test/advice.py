#!/usr/bin/env python3
"""Times advice on the built program, follows it at the largest size, and lets it run out of time."""
import os
import signal
import time
from concurrent.futures import ThreadPoolExecutor

from service import (
    admin_and_feed, call, get, largest_forecast, largest_passage, largest_plan, new_voyage, replicas, start,
    stop_all, wait_until,
)

PORT = int(os.environ["PORT"])


def hard_plan(bay_count):
    """It has the most helms to try, and only its very last stack ever fails, and so rules any out."""
    plan = largest_plan()
    plan["ship"]["speed_knots"] = 50
    plan["bays"] = plan["bays"][-bay_count:]
    for bay in plan["bays"]:
        for stack in bay["stacks"]:
            stack["limits"] = {"weight_kg": 500_000, "racking_kn": 10_000, "corner_post_kn": 10_000, "lift_kn": 10_000}
            for lashing in stack["lashings"]:
                lashing["limit_kn"] = 10_000
    plan["bays"][-1]["stacks"][-1]["limits"]["corner_post_kn"] = 1_170
    return plan


def head_seas(route, count):
    """Its names take the most bytes that they can."""
    points = [
        point | {"waypoint": f"{at:03}".ljust(100, "🌊"), "wave_height_m": 4, "wave_period_s": 9, "wave_heading_deg": 170 + at / 10}
        for at, point in enumerate(largest_forecast(1)["points"][:count])
    ]
    return {"route": route, "version": 1, "points": points}


def standing(admin, voyage):
    wait_until("it's rechecked", lambda: get(PORT, f"{voyage}/flags", admin)["standing"] != "rechecking")
    return get(PORT, f"{voyage}/flags", admin)["standing"]


def flagged_voyage(admin, feed, route, bay_count, point_count):
    voyage = new_voyage(PORT, admin, route, route)
    assert call(PORT, "PUT", f"{voyage}/stows/1", admin, hard_plan(bay_count)).status == 201
    assert call(PORT, "POST", "/forecasts", feed, head_seas(route, point_count)).status == 201
    assert standing(admin, voyage) == "flagged"
    return voyage


def advice_for(admin, voyage):
    return get(PORT, f"{voyage}/advice", admin)["waypoints"]


def comes_within_5_seconds(admin, usual):
    """Returns the advice."""
    began = time.monotonic()
    waypoints = advice_for(admin, usual)
    took = time.monotonic() - began
    print(f"600 stacks at 40 points took {took:.2f} s")
    assert took < 5 and len(waypoints) == 40
    assert all(entry["flagged_count"] == 1 and entry["best"]["speed_knots"] < 25 for entry in waypoints), waypoints
    return waypoints


def holds_up_no_other_request(admin, largest):
    """Returns the advice, and how many seconds it took."""
    with ThreadPoolExecutor(1) as pool:
        began, longest_wait = time.monotonic(), 0
        asked = pool.submit(advice_for, admin, largest)
        while not asked.done():
            sent = time.monotonic()
            get(PORT, "/voyages", admin)
            longest_wait = max(longest_wait, time.monotonic() - sent)
            time.sleep(0.01)
        took = time.monotonic() - began
    print(f"4,000 stacks at 200 points took {took:.2f} s, and held a request for {longest_wait:.2f} s")
    assert longest_wait < took / 3
    return asked.result(), took


def clears_the_flag_when_followed(admin, largest, waypoints):
    orders = [{"waypoint": entry["waypoint"]} | entry["best"] for entry in waypoints]
    assert len(orders) == 200
    passage = largest_passage() | {"orders": orders}
    assert call(PORT, "PUT", f"{largest}/passages/2", admin, passage).status == 201
    assert call(PORT, "PUT", f"{largest}/passages/2", admin, passage).status == 204
    assert standing(admin, largest) == "passes"
    assert get(PORT, f"{largest}/flags", admin)["flags"]["passage"] == passage
    assert get(PORT, f"{largest}/stows/2", admin) == hard_plan(100) | {"passage": passage}


def gets_503_when_time_runs_out(admin, largest, seconds_needed):
    """No stow takes 30 seconds on an idle machine, so the program is paused in the middle of one."""
    with ThreadPoolExecutor(1) as pool:
        asked = pool.submit(call, PORT, "GET", f"{largest}/advice", admin)
        time.sleep(min(seconds_needed / 3, 1))
        replicas[0].send_signal(signal.SIGSTOP)
        time.sleep(30)
        replicas[0].send_signal(signal.SIGCONT)
    refusal = asked.result()
    assert refusal.status == 503 and b"waypoints" not in refusal.body, refusal


def main():
    start(PORT)
    admin, feed = admin_and_feed(PORT)
    usual = flagged_voyage(admin, feed, "usual", bay_count=15, point_count=40)
    usual_advice = comes_within_5_seconds(admin, usual)

    largest = flagged_voyage(admin, feed, "largest", bay_count=100, point_count=200)
    largest_advice, took = holds_up_no_other_request(admin, largest)
    clears_the_flag_when_followed(admin, largest, largest_advice)
    gets_503_when_time_runs_out(admin, largest, took)
    assert advice_for(admin, usual) == usual_advice


# On one core, a request can't get past the advice by being served on another.
os.environ["STET_CORES"] = "1"
try:
    main()
finally:
    stop_all()
