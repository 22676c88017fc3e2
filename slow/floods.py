#!/usr/bin/env python3
"""Checks whose clients have to keep up with a flood, so they need the machine to themselves."""
import os
import selectors
import socket
import sys
import time
from concurrent.futures import ThreadPoolExecutor
from contextlib import ExitStack, suppress

sys.path.insert(0, os.path.join(os.path.dirname(__file__), "..", "test"))
from harness import (PORT, Broker, Client, Worker, becomes_true, in_another_process, named,
                     operator, run, status, subscriber)

MESSAGE = b"m" * 100


def flood(publishers, count):
    clients = [Client() for _ in range(publishers)]
    with ThreadPoolExecutor(publishers) as pool:
        for replies in pool.map(lambda client: client.publish(b"in", MESSAGE, count), clients):
            assert all(reply.startswith(b"OK ") for reply in replies)


def is_drained(last):
    expected = [b"OK %d 0 1" % last, b"SUBSCRIBER ann %d 10000 holding" % last]
    return becomes_true(10, lambda: status(b"in") == expected)


def a_subscriber_that_publishes_during_a_flood_gets_every_message():
    with Broker("own-topic", default_cap=10_000):
        ann = Worker(b"in")
        with in_another_process(lambda: flood(50, 2_000)):
            while ann.done < 100_001:
                ann.work(b"PUB in yyyyy\n" if ann.done == 999 else b"")
        assert is_drained(100_001)


def a_relay_gets_every_message():
    for verb in ["PUB", "SEND"]:
        with Broker(verb, default_cap=10_000):
            ann = Worker(b"in", named(b"ann"))
            with in_another_process(lambda: flood(1, 50_000)):
                while ann.done < 50_000:
                    request = b"PUB" if verb == "PUB" else b"SEND %d" % (ann.done + 1)
                    ann.work(b"%s out %s\n" % (request, b"y" * 300))
            assert is_drained(50_000)
            assert status(b"out") == [b"OK 50000 0 0"]


def a_subscriber_that_only_floods_is_cut_loose():
    def publish_without_end():
        with suppress(ConnectionError):
            while True:
                ann.socket.sendall(b"PUB out y\n" * 1_000)

    with Broker("deaf", default_cap=10_000) as broker:
        ann = subscriber(b"in", b"ann")
        with in_another_process(publish_without_end):
            began = time.monotonic()
            flood(50, 2_000)
            assert time.monotonic() - began < 5
            assert status(b"in") == [b"OK 100000 0 1", b"SUBSCRIBER ann 0 10000 loose"]
            time.sleep(2)
            settled = broker.most_memory()
            time.sleep(3)
            assert broker.most_memory() < settled + (1 << 20)
            broker.kill()


def catch_up(names, seconds):
    """They connect at once, and acknowledge each message. All must be attached in that time."""
    began = time.monotonic()
    selector = selectors.DefaultSelector()
    waiting = set(names)
    for name in names:
        connection = socket.create_connection(("127.0.0.1", PORT))
        connection.sendall(b"SUB t %s\n" % name)
        connection.setblocking(False)
        reader = {"name": name, "done": 0, "unsent": b""}
        selector.register(connection, selectors.EVENT_READ, reader)

    while time.monotonic() - began < seconds:
        for key, _ in selector.select(0.1):
            received, reader = key.fileobj.recv(1 << 20), key.data
            assert received.startswith(b"OK 0\n") if reader["name"] in waiting else received
            waiting.discard(reader["name"])
            first, reader["done"] = reader["done"], reader["done"] + received.count(b"m\n")
            reader["unsent"] += b"".join(b"ACK %d\n" % (index + 1)
                                         for index in range(first, reader["done"]))
            with suppress(BlockingIOError):
                reader["unsent"] = reader["unsent"][key.fileobj.send(reader["unsent"]):]
            if time.monotonic() - began > seconds:
                break
    assert not waiting, f"{len(waiting)} weren't attached"


def a_new_client_gets_in_while_subscribers_catch_up():
    names = [b"s%d" % index for index in range(900)]
    with Broker("catching-up", default_cap=10_000), ExitStack() as processes:
        assert operator().ask_all([b"CAP t %s 1000000" % name for name in names]) == [b"OK 0"] * 900
        assert Client().publish(b"t", MESSAGE, 100_000)[-1] == b"OK 100000"
        for part in range(3):
            processes.enter_context(in_another_process(lambda: catch_up(names[part::3], 5)))
        time.sleep(1)
        for number in range(1, 4):
            began = time.monotonic()
            assert Client().ask(b"PUB r x") == b"OK %d" % number
            assert time.monotonic() - began < 2


run([
    a_subscriber_that_publishes_during_a_flood_gets_every_message,
    a_relay_gets_every_message,
    a_subscriber_that_only_floods_is_cut_loose,
    a_new_client_gets_in_while_subscribers_catch_up,
])
