#!/usr/bin/env python3
"""Runs two replicas on one database, with the largest stow and forecast that the service takes.

The first replica is killed in the middle of its rechecks, and the second has to finish them. Then
the two are sent revisions, closings, changes of route and versions that race each other, and admins
who remove each other.
"""
import os
from concurrent.futures import ThreadPoolExecutor

from service import (
    admin_and_feed, call, get, json_of, largest_forecast, largest_passage, largest_plan, largest_stack, log_in,
    new_voyage, replicas, start, stop_all, wait_until,
)

FIRST, SECOND = int(os.environ["PORT"]), int(os.environ["PORT"]) + 1


def rechecks(port, admin, voyage):
    return get(port, f"{voyage}/rechecks?limit=100", admin)["items"]


def finished(port, admin, voyage):
    return [recheck for recheck in rechecks(port, admin, voyage) if recheck["checked_at"]]


def stow_the_largest(admin):
    """Returns the voyage's path."""
    voyage, plan = new_voyage(FIRST, admin, "Aurora", "pacific"), largest_plan()
    assert call(FIRST, "PUT", f"{voyage}/stows/1", admin, plan).status == 201
    assert call(FIRST, "PUT", f"{voyage}/stows/1", admin, plan).status == 204
    assert get(FIRST, f"{voyage}/stows/1", admin) == plan
    return voyage


def crash_while_rechecking(admin, feed, voyage):
    """It begins with one replica, and ends with two, and with versions 1 to 7 rechecked."""

    def post(port, version):
        return call(port, "POST", "/forecasts", feed, largest_forecast(version)).status

    # That's more than a replica runs at once, so some are still to do when the first one ends.
    assert [post(FIRST, version) for version in [3, 1, 6, 2, 5, 4]] == [201] * 6
    wait_until("a recheck has ended", lambda: finished(FIRST, admin, voyage))
    before_crash = finished(FIRST, admin, voyage)
    replicas[0].kill()
    replicas[0].wait()
    assert len(before_crash) < 6

    # Two replicas are now sent the same versions at once, one of them new.
    start(SECOND)
    start(FIRST)
    with ThreadPoolExecutor() as pool:
        statuses = pool.map(post, [FIRST, SECOND] * 2, [6, 6, 7, 7])
        assert sorted(statuses) == [200, 200, 200, 201]

    wait_until("every recheck has ended", lambda: len(finished(SECOND, admin, voyage)) == 7)
    in_the_end = rechecks(SECOND, admin, voyage)
    assert [recheck["version"] for recheck in in_the_end] == [7, 6, 5, 4, 3, 2, 1]
    assert all(recheck in in_the_end for recheck in before_crash)


def read_the_largest_result(admin, voyage):
    seen = get(SECOND, f"{voyage}/flags", admin)
    assert seen["standing"] == "flagged"
    assert seen["flags"]["forecast"]["points"] == largest_forecast(7)["points"]
    reports = seen["flags"]["stacks"]
    stacks = [stack for bay in largest_plan()["bays"] for stack in bay["stacks"]]
    weights = [sum(box["weight_kg"] for box in stack["boxes"]) for stack in stacks]
    assert [report["weight_kg"] for report in reports] == weights
    assert all(len(report["breaches"]) == 12 for report in reports)
    assert get(FIRST, f"/rechecks/{rechecks(SECOND, admin, voyage)[0]['id']}", admin)["stacks"] == reports


def change_route_and_go_back(admin, feed, voyage):
    """Sent another way, it goes by that route's lower version. Sent back, it has its old result again."""
    before = get(SECOND, f"{voyage}/flags", admin)
    assert call(FIRST, "POST", "/forecasts", feed, largest_forecast(1) | {"route": "indian"}).status == 201
    assert call(SECOND, "PUT", f"{voyage}/route", admin, {"from": "pacific", "route": "indian"}).status == 204
    wait_until("it's rechecked on its new route", lambda: len(finished(FIRST, admin, voyage)) == 8)
    moved = get(FIRST, f"{voyage}/flags", admin)
    assert (moved["standing"], moved["flags"]["forecast"]["route"]) == ("flagged", "indian")
    assert call(SECOND, "PUT", f"{voyage}/route", admin, {"from": "indian", "route": "pacific"}).status == 204
    assert get(FIRST, f"{voyage}/flags", admin) == before
    assert len(rechecks(FIRST, admin, voyage)) == 8


def change_route_under_a_passage(admin, voyage):
    assert call(FIRST, "PUT", f"{voyage}/passages/2", admin, largest_passage()).status == 201
    refusal = call(SECOND, "PUT", f"{voyage}/route", admin, {"from": "pacific", "route": "indian"})
    assert (refusal.status, refusal.json()["code"]) == (409, "has_passage"), refusal


def race_stows(admin, feed):
    """In each round, one replica takes a version while the other takes every voyage's next stow."""
    ship = {"length_m": 330, "beam_m": 48, "gm_m": 2.5, "speed_knots": 18}
    plan = {"ship": ship, "bays": [{"number": 1, "forward_m": 0, "stacks": [largest_stack(1, 1)]}]}
    voyages = [new_voyage(FIRST, admin, f"Racer {n}", "suez") for n in range(6)]
    rounds, scheduled = 30, {}

    with ThreadPoolExecutor(8) as pool:
        for number in range(1, rounds + 1):
            closing = voyages[:3] if number == rounds else []
            stowed = [voyage for voyage in voyages if voyage not in closing]
            forecast = {"route": "suez", "version": number, "points": largest_forecast(1)["points"][:1]}
            posted = pool.submit(call, FIRST, "POST", "/forecasts", feed, forecast)
            stows = [pool.submit(call, SECOND, "PUT", f"{voyage}/stows/{number}", admin, plan) for voyage in stowed]
            closings = [pool.submit(call, SECOND, "POST", f"{voyage}/close", admin) for voyage in closing]
            assert [sent.result().status for sent in stows + closings] == [201] * len(stows) + [204] * len(closings)
            scheduled[number] = json_of(posted.result())["rechecks_scheduled"]

    wait_until("every recheck has ended", lambda: all(r["checked_at"] for v in voyages for r in rechecks(FIRST, admin, v)))
    pairs = [{(r["revision"], r["version"]) for r in rechecks(FIRST, admin, voyage)} for voyage in voyages]

    # Whichever of a round's stow and version came first met the other's predecessor, and then they met.
    for at, met in enumerate(pairs):
        for number in range(1, rounds if at < 3 else rounds + 1):
            assert (number, number) in met
            assert number == 1 or ((number - 1, number) in met) != ((number, number - 1) in met)

    # The feed was told of each voyage that was open and stowed when its version came, and no other.
    for number in range(2, rounds + 1):
        by_stow_first = sum((number, number - 1) in met for met in pairs)
        by_version_first = sum((number - 1, number) in met for met in pairs)
        assert scheduled[number] == by_stow_first + by_version_first


def race_routes(admin, feed):
    """In each round, one replica takes a new route's version 1 while the other moves voyages there."""
    plan = largest_plan() | {"bays": []}
    voyages = [new_voyage(FIRST, admin, f"Rover {n}", "port") for n in range(6)]
    assert [call(FIRST, "PUT", f"{voyage}/stows/1", admin, plan).status for voyage in voyages] == [201] * 6
    routes = [f"way-{number}" for number in range(20)]

    with ThreadPoolExecutor(8) as pool:
        for left, route in zip(["port"] + routes, routes):
            forecast = {"route": route, "version": 1, "points": largest_forecast(1)["points"][:1]}
            posted = pool.submit(call, FIRST, "POST", "/forecasts", feed, forecast)
            change = {"from": left, "route": route}
            moves = [pool.submit(call, SECOND, "PUT", f"{voyage}/route", admin, change) for voyage in voyages]
            assert [sent.result().status for sent in [posted] + moves] == [201] + [204] * 6

    # Whichever came first, each stow met each route's version once.
    for voyage in voyages:
        assert [recheck["route"] for recheck in reversed(rechecks(FIRST, admin, voyage))] == routes


def remove_each_other():
    """In each round, a new admin and the last round's survivor are served by different replicas."""

    def remove(port, admin, other):
        return call(port, "DELETE", f"/planners/{other['id']}", admin["token"]).status

    survivor = log_in(FIRST, "admin")
    with ThreadPoolExecutor(2) as pool:
        for number in range(5):
            replicas[-1].kill()
            replicas[-1].wait()
            start(FIRST, f"admin{number}")
            admins = [survivor, log_in(FIRST, f"admin{number}")]
            statuses = list(pool.map(remove, [FIRST, SECOND], admins, reversed(admins)))
            assert sorted(statuses) == [204, 401], statuses
            survivor = admins[statuses.index(204)]
            left = get(SECOND, "/planners", survivor["token"])["items"]
            assert [member["id"] for member in left] == [survivor["id"]]


def main():
    start(FIRST)
    admin, feed = admin_and_feed(FIRST)
    voyage = stow_the_largest(admin)
    crash_while_rechecking(admin, feed, voyage)
    read_the_largest_result(admin, voyage)
    change_route_and_go_back(admin, feed, voyage)
    change_route_under_a_passage(admin, voyage)
    race_stows(admin, feed)
    race_routes(admin, feed)
    remove_each_other()


try:
    main()
finally:
    stop_all()
