#!/usr/bin/env python3
"""Asks the built program how it is, while it's busy, and while its way to the database is broken."""
import os
import socket
import threading
import time
import urllib.parse
from concurrent.futures import ThreadPoolExecutor

from service import admin_and_feed, call, get, largest_forecast, largest_plan, new_voyage, start, stop_all

PORT = int(os.environ["PORT"])


class Link:
    """Relays connections to the database. It's "up", "cut" or "silent"."""

    def __init__(self, database):
        self.database, self.state, self.sockets, self.dead = database, "up", [], set()
        self.listener = socket.create_server(("127.0.0.1", 0))
        threading.Thread(target=self.accept, daemon=True).start()

    def accept(self):
        while True:
            near = self.listener.accept()[0]
            if self.state == "cut":
                near.close()
                continue
            far = socket.create_connection(self.database)
            self.sockets += [near, far]
            for ends in [(near, far), (far, near)]:
                ends[0].setsockopt(socket.IPPROTO_TCP, socket.TCP_NODELAY, 1)
                threading.Thread(target=self.relay, args=ends, daemon=True).start()

    def relay(self, source, sink):
        try:
            while data := source.recv(1 << 20):
                if self.state == "up" and source not in self.dead:
                    sink.sendall(data)
        except OSError:
            pass
        hang_up(sink)

    def become(self, state):
        # As after a failover, a connection that was silent stays open, and is never answered.
        if self.state == "silent":
            self.dead = set(self.sockets)
        self.state = state
        if state == "cut":
            for end in list(self.sockets):
                hang_up(end)


def hang_up(end):
    try:
        end.shutdown(socket.SHUT_RDWR)
    except OSError:
        pass


def health():
    reply = call(PORT, "GET", "/healthz")
    assert reply.status == 200 or reply.body == b'{"error":"it can\'t be done now"}', reply
    return reply.status


def stays_well_while_busy():
    admin, feed = admin_and_feed(PORT)
    voyage = new_voyage(PORT, admin, "Aurora", "pacific")
    assert call(PORT, "PUT", f"{voyage}/stows/1", admin, largest_plan()).status == 201

    def work():
        for version in range(1, 5):
            assert call(PORT, "POST", "/forecasts", feed, largest_forecast(version)).status == 201
        with ThreadPoolExecutor(2) as pool:
            assert list(pool.map(lambda _: call(PORT, "GET", f"{voyage}/advice", admin).status, range(2))) == [200] * 2
        while not all(recheck["checked_at"] for recheck in get(PORT, f"{voyage}/rechecks", admin)["items"]):
            time.sleep(0.2)

    with ThreadPoolExecutor(1) as pool:
        working, answers = pool.submit(work), []
        while not working.done():
            sent = time.monotonic()
            answers.append((health(), time.monotonic() - sent))
            time.sleep(0.05)
        working.result()
    print(f"while busy, the slowest of {len(answers)} checks took {max(took for _, took in answers):.2f} s")
    assert {status for status, _ in answers} == {200}, answers


def follows_the_database(link):
    for state, status in [("silent", 503), ("up", 200), ("cut", 503), ("up", 200)]:
        link.become(state)
        began = time.monotonic()
        while health() != status and time.monotonic() - began < 15:
            time.sleep(0.1)
        took = time.monotonic() - began
        print(f"with the link {state}, the wait for a {status} was {took:.2f} s")
        assert took < 15


def main():
    url = urllib.parse.urlsplit(os.environ["DATABASE_URL"])
    link = Link((url.hostname, url.port))
    relayed = f"{url.netloc.rpartition('@')[0]}@127.0.0.1:{link.listener.getsockname()[1]}"
    os.environ["DATABASE_URL"] = url._replace(netloc=relayed).geturl()
    start(PORT)
    stays_well_while_busy()
    follows_the_database(link)


try:
    main()
finally:
    stop_all()
