#!/usr/bin/env python3
"""Runs two replicas on one database, with the largest stow and forecast that the service takes.

The first replica is killed in the middle of its rechecks, and the second has to finish them. Then
the two are sent revisions, closings and versions that race each other, and admins who remove
each other.
"""
import json
import os
import subprocess
import time
import urllib.error
import urllib.request
from concurrent.futures import ThreadPoolExecutor

PASSWORD = "the password of the admin"
FIRST, SECOND = int(os.environ["PORT"]), int(os.environ["PORT"]) + 1
replicas = []


def call(port, method, path, token=None, body=None):
    headers = {"content-type": "application/json"}
    if token:
        headers["authorization"] = f"Bearer {token}"
    data = None if body is None else json.dumps(body).encode()
    request = urllib.request.Request(f"http://127.0.0.1:{port}{path}", data, headers, method=method)
    with urllib.request.urlopen(request, timeout=60) as reply:
        text = reply.read()
        return reply.status, json.loads(text) if text.startswith(b"{") else None


def wait_until(what, holds):
    deadline = time.monotonic() + 120
    while not holds():
        assert time.monotonic() < deadline, f"gave up waiting until {what}"
        time.sleep(0.05)


def is_up(port):
    try:
        return call(port, "GET", "/healthz")[0] == 200
    except (urllib.error.URLError, ConnectionError):
        return False


def start(port, admin_name="admin"):
    settings = {"PORT": str(port), "ADMIN_NAME": admin_name, "ADMIN_PASSWORD": PASSWORD}
    replicas.append(subprocess.Popen([os.environ["PROGRAM"]], env=os.environ | settings))
    wait_until("a replica is up", lambda: is_up(port))


def largest_stack(bay, row):
    """In a gale it breaks every limit that it has, which makes the largest report."""
    return {
        "row": row,
        "starboard_m": 2.5 * row - 49.25,
        "base_m": 18.5,
        "limits": {"weight_kg": 150_000, "racking_kn": 150, "corner_post_kn": 848, "lift_kn": 300},
        "boxes": [
            {"tier": tier, "weight_kg": 20_000 + 40 * bay + row + tier, "height_m": 2.896}
            for tier in range(1, 16)
        ],
        "lashings": [
            {"tier": tier, "angle_deg": 47.5, "stiffness_kn_per_mm": 13.75, "limit_kn": 1}
            for tier in range(1, 9)
        ],
    }


def largest_forecast(version):
    points = [
        {
            "waypoint": f"{at:03}".ljust(100, "w"),
            "wave_height_m": 8 + version / 10,
            "wave_period_s": 5 + at % 15,
            "wave_heading_deg": at * 1.8,
        }
        for at in range(200)
    ]
    return {"route": "pacific", "version": version, "points": points}


def race(admin, feed):
    """In each round, one replica takes a version while the other takes every voyage's next stow."""
    ship = {"length_m": 330, "beam_m": 48, "gm_m": 2.5, "speed_knots": 18}
    plan = {"ship": ship, "bays": [{"number": 1, "forward_m": 0, "stacks": [largest_stack(1, 1)]}]}
    added = [call(FIRST, "POST", "/voyages", admin, {"name": f"Racer {n}", "route": "suez"}) for n in range(6)]
    voyages = [f"/voyages/{reply[1]['id']}" for reply in added]
    rounds, scheduled = 30, {}

    def rechecks(voyage):
        return call(FIRST, "GET", f"{voyage}/rechecks?limit=100", admin)[1]["items"]

    with ThreadPoolExecutor(8) as pool:
        for number in range(1, rounds + 1):
            closing = voyages[:3] if number == rounds else []
            stowed = [voyage for voyage in voyages if voyage not in closing]
            forecast = {"route": "suez", "version": number, "points": largest_forecast(1)["points"][:1]}
            posted = pool.submit(call, FIRST, "POST", "/forecasts", feed, forecast)
            stows = [pool.submit(call, SECOND, "PUT", f"{voyage}/stows/{number}", admin, plan) for voyage in stowed]
            closings = [pool.submit(call, SECOND, "POST", f"{voyage}/close", admin) for voyage in closing]
            assert [sent.result()[0] for sent in stows + closings] == [201] * len(stows) + [204] * len(closings)
            scheduled[number] = posted.result()[1]["rechecks_scheduled"]

    wait_until("every recheck has ended", lambda: all(r["checked_at"] for v in voyages for r in rechecks(v)))
    pairs = [{(r["revision"], r["version"]) for r in rechecks(voyage)} for voyage in voyages]

    # Whichever of a round's stow and version came first met the other's predecessor, and then they met.
    for at, met in enumerate(pairs):
        for number in range(1, rounds if at < 3 else rounds + 1):
            assert (number, number) in met
            assert number == 1 or ((number - 1, number) in met) != ((number, number - 1) in met)

    # The feed was told of each voyage that was open and stowed when its version came, and no other.
    for number in range(2, rounds + 1):
        by_stow_first = sum((number, number - 1) in met for met in pairs)
        by_version_first = sum((number - 1, number) in met for met in pairs)
        assert scheduled[number] == by_stow_first + by_version_first


def remove_each_other():
    """In each round, a new admin and the last round's survivor are served by different replicas."""

    def log_in(name):
        return call(FIRST, "POST", "/login", body={"name": name, "password": PASSWORD})[1]

    def remove(port, admin, other):
        try:
            return call(port, "DELETE", f"/planners/{other['id']}", admin["token"])[0]
        except urllib.error.HTTPError as refusal:
            return refusal.code

    survivor = log_in("admin")
    with ThreadPoolExecutor(2) as pool:
        for number in range(5):
            replicas[-1].kill()
            replicas[-1].wait()
            start(FIRST, f"admin{number}")
            admins = [survivor, log_in(f"admin{number}")]
            statuses = list(pool.map(remove, [FIRST, SECOND], admins, reversed(admins)))
            assert sorted(statuses) == [204, 401], statuses
            survivor = admins[statuses.index(204)]
            left = call(SECOND, "GET", "/planners", survivor["token"])[1]["items"]
            assert [member["id"] for member in left] == [survivor["id"]]


def main():
    start(FIRST)
    login = {"name": "admin", "password": PASSWORD}
    admin = call(FIRST, "POST", "/login", body=login)[1]["token"]
    feed = call(FIRST, "POST", "/feed-keys", admin, {"label": "shore", "password": PASSWORD})[1]["key"]
    added = call(FIRST, "POST", "/voyages", admin, {"name": "Aurora", "route": "pacific"})[1]
    voyage = f"/voyages/{added['id']}"

    bays = [
        {"number": bay, "forward_m": 6 * bay - 297, "stacks": [largest_stack(bay, row) for row in range(40)]}
        for bay in range(100)
    ]
    plan = {"ship": {"length_m": 600, "beam_m": 100, "gm_m": 4, "speed_knots": 18}, "bays": bays}
    assert call(FIRST, "PUT", f"{voyage}/stows/1", admin, plan)[0] == 201
    assert call(FIRST, "PUT", f"{voyage}/stows/1", admin, plan)[0] == 204
    assert call(FIRST, "GET", f"{voyage}/stows/1", admin)[1] == plan

    def post(port, version):
        return call(port, "POST", "/forecasts", feed, largest_forecast(version))[0]

    def rechecks(port):
        return call(port, "GET", f"{voyage}/rechecks", admin)[1]["items"]

    def finished(port):
        return [recheck for recheck in rechecks(port) if recheck["checked_at"]]

    # That's more than a replica runs at once, so some are still to do when the first one ends.
    assert [post(FIRST, version) for version in [3, 1, 6, 2, 5, 4]] == [201] * 6
    wait_until("a recheck has ended", lambda: finished(FIRST))
    before_crash = finished(FIRST)
    replicas[0].kill()
    replicas[0].wait()
    assert len(before_crash) < 6

    # Two replicas are now sent the same versions at once, one of them new.
    start(SECOND)
    start(FIRST)
    with ThreadPoolExecutor() as pool:
        statuses = pool.map(post, [FIRST, SECOND] * 2, [6, 6, 7, 7])
        assert sorted(statuses) == [200, 200, 200, 201]

    wait_until("every recheck has ended", lambda: len(finished(SECOND)) == 7)
    in_the_end = rechecks(SECOND)
    assert [recheck["version"] for recheck in in_the_end] == [7, 6, 5, 4, 3, 2, 1]
    assert all(recheck in in_the_end for recheck in before_crash)

    seen = call(SECOND, "GET", f"{voyage}/flags", admin)[1]
    assert seen["standing"] == "flagged"
    assert seen["flags"]["forecast"]["points"] == largest_forecast(7)["points"]
    reports = seen["flags"]["stacks"]
    weights = [sum(box["weight_kg"] for box in stack["boxes"]) for bay in bays for stack in bay["stacks"]]
    assert [report["weight_kg"] for report in reports] == weights
    assert all(len(report["breaches"]) == 12 for report in reports)
    assert call(FIRST, "GET", f"/rechecks/{in_the_end[0]['id']}", admin)[1]["stacks"] == reports

    race(admin, feed)
    remove_each_other()


try:
    main()
finally:
    for replica in replicas:
        replica.kill()
        replica.wait()
