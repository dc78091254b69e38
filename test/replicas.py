#!/usr/bin/env python3
"""Runs two replicas on one database, with the largest stow and forecast that the service takes.

The first replica is killed in the middle of its rechecks, and the second has to finish them. Then
the two are sent revisions, closings, changes of route and versions that race each other, and admins
who remove each other.
"""
import os
import urllib.error
from concurrent.futures import ThreadPoolExecutor

from service import PASSWORD, call, largest_forecast, largest_plan, largest_stack, replicas, start, stop_all, wait_until

FIRST, SECOND = int(os.environ["PORT"]), int(os.environ["PORT"]) + 1


def race(admin, feed):
    """In each round, one replica takes a version while the other takes every voyage's next stow."""
    ship = {"length_m": 330, "beam_m": 48, "gm_m": 2.5, "speed_knots": 18}
    plan = {"ship": ship, "bays": [{"number": 1, "forward_m": 0, "stacks": [largest_stack(1, 1)]}]}
    added = [call(FIRST, "POST", "/voyages", admin, {"name": f"Racer {n}", "route": "suez"}) for n in range(6)]
    voyages = [f"/voyages/{reply[1]['id']}" for reply in added]
    rounds, scheduled = 30, {}

    def rechecks(voyage):
        return call(FIRST, "GET", f"{voyage}/rechecks?limit=100", admin)[1]["items"]

    with ThreadPoolExecutor(8) as pool:
        for number in range(1, rounds + 1):
            closing = voyages[:3] if number == rounds else []
            stowed = [voyage for voyage in voyages if voyage not in closing]
            forecast = {"route": "suez", "version": number, "points": largest_forecast(1)["points"][:1]}
            posted = pool.submit(call, FIRST, "POST", "/forecasts", feed, forecast)
            stows = [pool.submit(call, SECOND, "PUT", f"{voyage}/stows/{number}", admin, plan) for voyage in stowed]
            closings = [pool.submit(call, SECOND, "POST", f"{voyage}/close", admin) for voyage in closing]
            assert [sent.result()[0] for sent in stows + closings] == [201] * len(stows) + [204] * len(closings)
            scheduled[number] = posted.result()[1]["rechecks_scheduled"]

    wait_until("every recheck has ended", lambda: all(r["checked_at"] for v in voyages for r in rechecks(v)))
    pairs = [{(r["revision"], r["version"]) for r in rechecks(voyage)} for voyage in voyages]

    # Whichever of a round's stow and version came first met the other's predecessor, and then they met.
    for at, met in enumerate(pairs):
        for number in range(1, rounds if at < 3 else rounds + 1):
            assert (number, number) in met
            assert number == 1 or ((number - 1, number) in met) != ((number, number - 1) in met)

    # The feed was told of each voyage that was open and stowed when its version came, and no other.
    for number in range(2, rounds + 1):
        by_stow_first = sum((number, number - 1) in met for met in pairs)
        by_version_first = sum((number - 1, number) in met for met in pairs)
        assert scheduled[number] == by_stow_first + by_version_first


def race_routes(admin, feed):
    """In each round, one replica takes a new route's version 1 while the other moves voyages there."""
    plan = largest_plan() | {"bays": []}
    added = [call(FIRST, "POST", "/voyages", admin, {"name": f"Rover {n}", "route": "port"}) for n in range(6)]
    voyages = [f"/voyages/{reply[1]['id']}" for reply in added]
    assert [call(FIRST, "PUT", f"{voyage}/stows/1", admin, plan)[0] for voyage in voyages] == [201] * 6
    routes = [f"way-{number}" for number in range(20)]

    with ThreadPoolExecutor(8) as pool:
        for left, route in zip(["port"] + routes, routes):
            forecast = {"route": route, "version": 1, "points": largest_forecast(1)["points"][:1]}
            posted = pool.submit(call, FIRST, "POST", "/forecasts", feed, forecast)
            change = {"from": left, "route": route}
            moves = [pool.submit(call, SECOND, "PUT", f"{voyage}/route", admin, change) for voyage in voyages]
            assert [sent.result()[0] for sent in [posted] + moves] == [201] + [204] * 6

    # Whichever came first, each stow met each route's version once.
    for voyage in voyages:
        rechecks = call(FIRST, "GET", f"{voyage}/rechecks", admin)[1]["items"]
        assert [recheck["route"] for recheck in reversed(rechecks)] == routes


def remove_each_other():
    """In each round, a new admin and the last round's survivor are served by different replicas."""

    def log_in(name):
        return call(FIRST, "POST", "/login", body={"name": name, "password": PASSWORD})[1]

    def remove(port, admin, other):
        try:
            return call(port, "DELETE", f"/planners/{other['id']}", admin["token"])[0]
        except urllib.error.HTTPError as refusal:
            return refusal.code

    survivor = log_in("admin")
    with ThreadPoolExecutor(2) as pool:
        for number in range(5):
            replicas[-1].kill()
            replicas[-1].wait()
            start(FIRST, f"admin{number}")
            admins = [survivor, log_in(f"admin{number}")]
            statuses = list(pool.map(remove, [FIRST, SECOND], admins, reversed(admins)))
            assert sorted(statuses) == [204, 401], statuses
            survivor = admins[statuses.index(204)]
            left = call(SECOND, "GET", "/planners", survivor["token"])[1]["items"]
            assert [member["id"] for member in left] == [survivor["id"]]


def main():
    start(FIRST)
    login = {"name": "admin", "password": PASSWORD}
    admin = call(FIRST, "POST", "/login", body=login)[1]["token"]
    feed = call(FIRST, "POST", "/feed-keys", admin, {"label": "shore", "password": PASSWORD})[1]["key"]
    added = call(FIRST, "POST", "/voyages", admin, {"name": "Aurora", "route": "pacific"})[1]
    voyage = f"/voyages/{added['id']}"

    plan = largest_plan()
    assert call(FIRST, "PUT", f"{voyage}/stows/1", admin, plan)[0] == 201
    assert call(FIRST, "PUT", f"{voyage}/stows/1", admin, plan)[0] == 204
    assert call(FIRST, "GET", f"{voyage}/stows/1", admin)[1] == plan

    def post(port, version):
        return call(port, "POST", "/forecasts", feed, largest_forecast(version))[0]

    def rechecks(port):
        return call(port, "GET", f"{voyage}/rechecks", admin)[1]["items"]

    def finished(port):
        return [recheck for recheck in rechecks(port) if recheck["checked_at"]]

    # That's more than a replica runs at once, so some are still to do when the first one ends.
    assert [post(FIRST, version) for version in [3, 1, 6, 2, 5, 4]] == [201] * 6
    wait_until("a recheck has ended", lambda: finished(FIRST))
    before_crash = finished(FIRST)
    replicas[0].kill()
    replicas[0].wait()
    assert len(before_crash) < 6

    # Two replicas are now sent the same versions at once, one of them new.
    start(SECOND)
    start(FIRST)
    with ThreadPoolExecutor() as pool:
        statuses = pool.map(post, [FIRST, SECOND] * 2, [6, 6, 7, 7])
        assert sorted(statuses) == [200, 200, 200, 201]

    wait_until("every recheck has ended", lambda: len(finished(SECOND)) == 7)
    in_the_end = rechecks(SECOND)
    assert [recheck["version"] for recheck in in_the_end] == [7, 6, 5, 4, 3, 2, 1]
    assert all(recheck in in_the_end for recheck in before_crash)

    seen = call(SECOND, "GET", f"{voyage}/flags", admin)[1]
    assert seen["standing"] == "flagged"
    assert seen["flags"]["forecast"]["points"] == largest_forecast(7)["points"]
    reports = seen["flags"]["stacks"]
    weights = [sum(box["weight_kg"] for box in stack["boxes"]) for bay in plan["bays"] for stack in bay["stacks"]]
    assert [report["weight_kg"] for report in reports] == weights
    assert all(len(report["breaches"]) == 12 for report in reports)
    assert call(FIRST, "GET", f"/rechecks/{in_the_end[0]['id']}", admin)[1]["stacks"] == reports

    # Sent another way, it goes by that route's lower version. Sent back, it has its old result again.
    assert call(FIRST, "POST", "/forecasts", feed, largest_forecast(1) | {"route": "indian"})[0] == 201
    assert call(SECOND, "PUT", f"{voyage}/route", admin, {"from": "pacific", "route": "indian"})[0] == 204
    wait_until("it's rechecked on its new route", lambda: len(finished(FIRST)) == 8)
    moved = call(FIRST, "GET", f"{voyage}/flags", admin)[1]
    assert (moved["standing"], moved["flags"]["forecast"]["route"]) == ("flagged", "indian")
    assert call(SECOND, "PUT", f"{voyage}/route", admin, {"from": "indian", "route": "pacific"})[0] == 204
    assert call(FIRST, "GET", f"{voyage}/flags", admin)[1] == seen
    assert len(rechecks(FIRST)) == 8

    race(admin, feed)
    race_routes(admin, feed)
    remove_each_other()


try:
    main()
finally:
    stop_all()
