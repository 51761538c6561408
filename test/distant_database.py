#!/usr/bin/env python3
"""Enters a lease of 2,900 lines while a technician works, with each reply from Postgres delayed."""
import contextlib
import os
import queue
import socket
import threading
import time
import urllib.parse
from concurrent.futures import ThreadPoolExecutor

from harness import MACHINES, call, drawn_line, lease, new_user, record_ready, serial, with_server

IN_USE = [serial(n) for n in range(100)]
delay = 0


def in_background(work, *arguments):
    def until_disconnected():
        with contextlib.suppress(OSError):
            work(*arguments)

    threading.Thread(target=until_disconnected, daemon=True).start()


# Each chunk is late by the delay, however many are on their way.
def relay(source, target, is_delayed):
    chunks = queue.Queue()

    def deliver():
        for due, chunk in iter(chunks.get, None):
            time.sleep(max(due - time.monotonic(), 0))
            target.sendall(chunk)
        target.shutdown(socket.SHUT_WR)

    in_background(deliver)
    while chunk := source.recv(1 << 16):
        chunks.put((time.monotonic() + (delay if is_delayed else 0), chunk))
    chunks.put(None)


# Returns the URL of a proxy for that database.
def start_proxy(database_url):
    url = urllib.parse.urlsplit(database_url)
    listener = socket.create_server(("127.0.0.1", 0))

    def serve():
        while True:
            client, _ = listener.accept()
            database = socket.create_connection((url.hostname, url.port))
            for end in [client, database]:
                end.setsockopt(socket.IPPROTO_TCP, socket.TCP_NODELAY, 1)
            in_background(relay, client, database, False)
            in_background(relay, database, client, True)

    in_background(serve)
    user = url.netloc.rpartition("@")[0]
    return url._replace(netloc=f"{user}@127.0.0.1:{listener.getsockname()[1]}").geturl()


def run():
    global delay
    finance, technician = map(new_user, ["finance", "technician"])
    call(finance, "POST", "/leases", lease("in use", [{**drawn_line(0), "serials": IN_USE}]), 201)
    lines = [drawn_line(n) for n in range(len(IN_USE), MACHINES)][::-1]

    # The first record is sent while the lease is being saved.
    def record_until(is_done):
        time.sleep(0.1)
        for each in IN_USE:
            record_ready(technician, each, 64)
            if is_done.wait(1):
                return

    for delay in [0.001, 0.004]:
        is_done = threading.Event()
        with ThreadPoolExecutor(1) as bench:
            records = bench.submit(record_until, is_done)
            try:
                added = call(finance, "POST", "/leases", lease("long", lines), 201, timeout=10)
            finally:
                is_done.set()
        records.result()

        shown = call(finance, "GET", f"/leases/{added['id']}")
        for sent, saved, unit in zip(lines, shown["lines"], shown["units"], strict=True):
            assert saved["minimums"] == sent["minimums"]
            assert [unit["serial"]] == sent["serials"] and unit["line_id"] == saved["id"]
        call(finance, "DELETE", f"/leases/{added['id']}", status=204)


os.environ["DATABASE_URL"] = start_proxy(os.environ["DATABASE_URL"])
with_server(run)
