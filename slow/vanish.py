#!/usr/bin/env python3
"""Checks on the built server that a client that vanishes gives up its place, and a live one doesn't.

    slow/vanish.py PROGRAM

It takes about four minutes, and needs Linux. The system's TCP is what notices a lost link, and a
scene doesn't simulate that. A socket filter that drops every packet stands in for the link.
"""
import ctypes
import os
import socket
import struct
import subprocess
import sys
import tempfile
import time
from concurrent.futures import ThreadPoolExecutor

SO_ATTACH_FILTER, SO_DETACH_FILTER = 26, 27
DROP_EVERY_PACKET = ctypes.create_string_buffer(struct.pack("HBBI", 0x06, 0, 0, 0))
SITES = ["ridge"]
CONSOLES = ["ann", "bo", "cy", "di", "ed"]


def token_of(name):
    return f"the-slow-test-token-of-{name}"


def token_list(names):
    return ",".join(f"{name}:{token_of(name)}" for name in names)


class Connection:
    def __init__(self, port, name):
        self.socket = socket.create_connection(("127.0.0.1", port), timeout=30)
        self.lines = self.socket.makefile()
        role = "SITE" if name in SITES else "CONSOLE"
        self.is_signed_in = self.ask(f"{role} {token_of(name)}") == "OK"

    def send(self, request):
        self.socket.sendall(f"{request}\n".encode())

    def ask(self, request):
        self.send(request)
        return self.lines.readline().strip()

    def lose_link(self):
        program = struct.pack("HP", 1, ctypes.addressof(DROP_EVERY_PACKET))
        self.socket.setsockopt(socket.SOL_SOCKET, SO_ATTACH_FILTER, program)

    def regain_link(self):
        self.socket.setsockopt(socket.SOL_SOCKET, SO_DETACH_FILTER, 0)


def take_all_places(port, name):
    connections = [Connection(port, name) for _ in range(16)]
    assert all(connection.is_signed_in for connection in connections)
    assert not Connection(port, name).is_signed_in
    return connections


def vanish(port, name, limit, before=None, after=None):
    """Loses one link between those requests, and returns the connections that stayed quiet."""
    lost, *quiet = take_all_places(port, name)
    if before:
        lost.send(before)
        time.sleep(1)

    lost.lose_link()
    began = time.monotonic()
    if after:
        lost.send(after)

    while not Connection(port, name).is_signed_in:
        assert time.monotonic() - began < limit, f"{name} is still shut out after {limit} s"
        time.sleep(1)

    print(f"{name} signed in again after {time.monotonic() - began:.0f} s")
    return quiet


def survive_break(connection, delay, is_polling):
    time.sleep(delay)
    connection.lose_link()
    if is_polling:
        connection.send("TIME")

    time.sleep(10)
    connection.regain_link()
    if is_polling:
        assert connection.lines.readline().startswith("OK ")

    return [connection]


def check(port):
    with ThreadPoolExecutor(32) as pool:
        trials = [
            pool.submit(vanish, port, "ann", 260, before="KEY north"),  # Her TIMEOUT is at 60 s.
            pool.submit(vanish, port, "bo", 200, after="STATUS"),
            pool.submit(vanish, port, "cy", 200),
            pool.submit(vanish, port, "di", 200, before="SITES\n" * 1_000),  # These go unread.
            pool.submit(vanish, port, "ridge", 200, after="REPORT now 50"),
        ]

        # The breaks cover the times at which keepalive probes a quiet connection.
        for n, connection in enumerate(take_all_places(port, "ed")):
            trials.append(pool.submit(survive_break, connection, 85 + 5 * n, n % 3 == 0))

    failures = [trial.exception() for trial in trials if trial.exception()]
    assert not failures, failures
    for trial in trials:
        for connection in trial.result():
            assert connection.ask("TIME").startswith("OK "), "a live connection was dropped"


def main(program):
    county = os.path.join(os.path.dirname(__file__), "..", "county.json")
    tokens = {"SITE_TOKENS": token_list(SITES), "CONSOLE_TOKENS": token_list(CONSOLES)}
    with tempfile.TemporaryDirectory() as folder:
        command = [program, "--listen=127.0.0.1:0", f"--county={county}", f"--data={folder}/data"]
        with subprocess.Popen(command, env=os.environ | tokens, stdout=subprocess.PIPE) as server:
            try:
                check(int(server.stdout.readline().split(b":")[-1]))
            finally:
                server.terminate()

    print("passed")


main(sys.argv[1])
