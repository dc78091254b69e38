"""What the scripts share: a way to start and call the built program, and its largest inputs."""
import http.client
import json
import os
import subprocess
import time
from contextlib import closing
from typing import NamedTuple

PASSWORD = "the password of the admin"
replicas = []


class Reply(NamedTuple):
    status: int
    body: bytes

    def json(self):
        return json.loads(self.body)


def call(port, method, path, token=None, body=None):
    """Returns the reply, even if it's a refusal."""
    headers = {"content-type": "application/json"}
    if token:
        headers["authorization"] = f"Bearer {token}"
    data = None if body is None else json.dumps(body).encode()
    with closing(http.client.HTTPConnection("127.0.0.1", port, timeout=60)) as connection:
        connection.request(method, path, data, headers)
        reply = connection.getresponse()
        return Reply(reply.status, reply.read())


def json_of(reply):
    """Reads a reply that has to be a success."""
    assert reply.status in (200, 201), reply
    return reply.json()


def get(port, path, token):
    return json_of(call(port, "GET", path, token))


def log_in(port, name):
    return json_of(call(port, "POST", "/login", body={"name": name, "password": PASSWORD}))


def admin_and_feed(port):
    """Returns the first admin's token, and a new key for the feed."""
    admin = log_in(port, "admin")["token"]
    return admin, json_of(call(port, "POST", "/feed-keys", admin, {"label": "shore", "password": PASSWORD}))["key"]


def new_voyage(port, admin, name, route):
    """Returns the voyage's path."""
    added = json_of(call(port, "POST", "/voyages", admin, {"name": name, "route": route}))
    return f"/voyages/{added['id']}"


def wait_until(what, holds):
    deadline = time.monotonic() + 120
    while not holds():
        assert time.monotonic() < deadline, f"gave up waiting until {what}"
        time.sleep(0.05)


def is_up(port):
    try:
        return call(port, "GET", "/healthz").status == 200
    except OSError:
        return False


def start(port, admin_name="admin"):
    settings = {"PORT": str(port), "ADMIN_NAME": admin_name, "ADMIN_PASSWORD": PASSWORD}
    replicas.append(subprocess.Popen([os.environ["PROGRAM"]], env=os.environ | settings))
    wait_until("a replica is up", lambda: is_up(port))


def largest_stack(bay, row):
    """In a gale it breaks every limit that it has, which makes the largest report."""
    return {
        "row": row,
        "starboard_m": 2.5 * row - 49.25,
        "base_m": 18.5,
        "limits": {"weight_kg": 150_000, "racking_kn": 150, "corner_post_kn": 848, "lift_kn": 300},
        "boxes": [
            {"tier": tier, "weight_kg": 20_000 + 40 * bay + row + tier, "height_m": 2.896}
            for tier in range(1, 16)
        ],
        "lashings": [
            {"tier": tier, "angle_deg": 47.5, "stiffness_kn_per_mm": 13.75, "limit_kn": 1}
            for tier in range(1, 9)
        ],
    }


def largest_plan():
    bays = [
        {"number": bay, "forward_m": 6 * bay - 297, "stacks": [largest_stack(bay, row) for row in range(40)]}
        for bay in range(100)
    ]
    return {"ship": {"length_m": 600, "beam_m": 100, "gm_m": 4, "speed_knots": 18}, "bays": bays}


def largest_forecast(version):
    points = [
        {
            "waypoint": f"{at:03}".ljust(100, "w"),
            "wave_height_m": 8 + version / 10,
            "wave_period_s": 5 + at % 15,
            "wave_heading_deg": at * 1.8,
        }
        for at in range(200)
    ]
    return {"route": "pacific", "version": version, "points": points}


def largest_passage():
    return {
        "passed": [f"{at:03}".ljust(100, "⚓") for at in range(200)],
        "orders": [{"waypoint": f"{at:03}".ljust(100, "🌊"), "speed_knots": 16, "turn_deg": -30} for at in range(200)],
    }


def stop_all():
    for replica in replicas:
        replica.kill()
        replica.wait()
