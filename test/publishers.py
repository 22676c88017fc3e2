#!/usr/bin/env python3
"""Runs the built broker with publishers that have names."""
import time
from concurrent.futures import ThreadPoolExecutor
from contextlib import suppress

from harness import Broker, Client, confirmations, named, operator, run, sends, subscriber


def the_broker_takes_the_most_publishers():
    with Broker("publishers") as broker:
        for index in range(1, 10_001):
            named(b"p%d" % index)
        broker.stop()
        broker.start()
        assert Client().ask_all([b"AS more", b"AS p1"]) == [b"ERR too_many_publishers", b"OK 0"]
        assert operator().ask(b"FORGET p2") == b"OK"
        named(b"more")


def a_publisher_resumes_through_kills():
    count = 100_000
    with Broker("resuming") as broker:
        assert operator().ask(b"CAP orders billing 1000000") == b"OK 0"
        confirmed = 0
        for goal in [15_000, 30_001, 45_250, 60_499, 85_000, count]:
            shop = Client()
            sent = int(shop.ask(b"AS shop").removeprefix(b"OK "))
            assert sent >= confirmed
            confirmed = sent
            while confirmed < goal:
                while sent < min(confirmed + 500, count):
                    sent += 1
                    shop.socket.sendall(b"SEND %d orders event %d\n" % (sent, sent))
                confirmed += 1
                assert shop.line() == b"OK %d" % confirmed
            if goal < count:
                broker.kill()
                broker.start()

        billing = subscriber(b"orders", b"billing")
        for number in range(1, count + 1):
            assert billing.line() == b"MSG %d event %d" % (number, number)
        assert operator().ask(b"STATUS orders") == b"OK %d %d 1" % (count, count)


def a_stream_ends_where_its_successor_is_told():
    def stream():
        with suppress(ConnectionError):
            old.socket.sendall(sends(b"t", 100_000))

    with Broker("replaced"), ThreadPoolExecutor(1) as pool:
        old, new = named(b"shop"), Client()
        pool.submit(stream)
        assert old.line() == b"OK 1"
        told = int(new.ask(b"AS shop").removeprefix(b"OK "))
        assert new.ask(b"SEND %d t b" % (told + 1)) == b"OK %d" % (told + 1)
        assert old.input.read().splitlines() == confirmations(2, told) + [b"BYE replaced"]
        time.sleep(0.5)
        assert operator().ask(b"STATUS t") == b"OK %d 0 0" % (told + 1)


run([
    the_broker_takes_the_most_publishers,
    a_publisher_resumes_through_kills,
    a_stream_ends_where_its_successor_is_told,
])
