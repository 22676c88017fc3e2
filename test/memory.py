#!/usr/bin/env python3
"""Runs the built broker near its memory limit: once it's full, as it fills, and over a restart."""
import socket

from harness import (LARGEST_MESSAGE, Broker, Client, confirmations, named, operator, run, sends,
                     status, subscriber)


def a_full_broker_refuses_more_and_can_be_drained():
    with Broker("full", STET_MEMORY="128M") as broker:
        assert operator().ask(b"CAP t ann 1000000") == b"OK 0"
        assert named(b"shop").ask(b"SEND 1 t " + LARGEST_MESSAGE) == b"OK 1"
        publisher = Client()
        count = 1
        while (reply := publisher.ask(b"PUB t " + LARGEST_MESSAGE)) != b"ERR full":
            count += 1
            assert reply == b"OK %d" % count and count < 2_048
        assert count > 512

        # The refused message took memory too, so there may be a little room again. With a lower
        # limit there's none.
        broker.kill()
        broker.environment["STET_MEMORY"] = "120M"
        broker.command += ["--max-topics", "1"]
        broker.start()
        assert Client().ask_all([b"PUB new x", b"SUB new ann"]) == [b"ERR full"] * 2
        assert Client().ask(b"SUB t newcomer") == b"ERR full"
        assert operator().ask(b"CAP t newcomer 9") == b"ERR full"
        assert operator().ask(b"CAP t ann 2000000") == b"OK 0"
        assert Client().ask(b"AS newcomer") == b"ERR full"
        assert named(b"shop", 1).ask_all(sends(b"t", 3).splitlines()) == [b"ERR full"] * 3
        assert operator().ask(b"FORGET shop") == b"OK"

        ann = subscriber(b"t", b"ann")
        for number in range(1, count + 1):
            assert ann.line() == b"MSG %d %s" % (number, LARGEST_MESSAGE)
        assert ann.ask(b"ACK %d" % count) == b"OK %d" % count
        assert Client().publish(b"t", LARGEST_MESSAGE, 100) == confirmations(count + 1, count + 100)


def a_broker_full_of_small_messages_has_room_once_most_are_acknowledged():
    with Broker("small", STET_MEMORY="32M"):
        olga = operator()
        assert olga.ask(b"CAP t ann 1000000") == b"OK 0"
        while olga.publish(b"t", b"", 10_000)[-1] != b"ERR full":
            pass
        count = int(operator().ask(b"STATUS t").split()[1])

        ann = subscriber(b"t", b"ann")
        for number in range(1, count + 1):
            assert ann.line() == b"MSG %d " % number
        for number in range(100, count - 200, 100):
            assert ann.ask(b"ACK %d" % number) == b"OK %d" % number
        assert olga.publish(b"t", LARGEST_MESSAGE, 20) == confirmations(count + 1, count + 20)


def topics_are_removed_while_memory_is_full():
    jobs = [b"%0128d" % index for index in range(100_000)]
    with Broker("full-of-topics", STET_MEMORY="64M") as broker:
        olga = operator()
        assert olga.ask_all([b"PUB %s x" % job for job in jobs]) == [b"OK 1"] * 100_000
        assert olga.ask(b"CAP t ann 1000000") == b"OK 0"
        while olga.ask(b"PUB t " + LARGEST_MESSAGE) != b"ERR full":
            pass

        # With a lower limit, there's no room at all.
        broker.stop()
        broker.environment["STET_MEMORY"] = "60M"
        broker.start()
        assert Client().ask(b"PUB t x") == b"ERR full"
        assert operator().ask_all([b"REMOVE " + job for job in jobs]) == [b"OK"] * 100_000

        # These names stay among the freed blocks, so their pages come back only at the next start.
        broker.stop()
        broker.start()
        assert Client().ask(b"PUB orders x") == b"OK 1"


def stuck_subscribers_do_not_fill_a_small_broker():
    with Broker("stuck", "--max-connections", "256", STET_MEMORY="512M"):
        publisher = operator()
        stuck = [Client() for _ in range(990)]
        for index, client in enumerate(stuck):
            client.socket.sendall(b"SUB t reader-%d\n" % index)
        assert all(client.line() == b"OK 0" for client in stuck[:255])
        assert publisher.publish(b"t", b"m" * 1_000, 20_000) == confirmations(1, 20_000)
        assert publisher.ask(b"PUB other x") == b"OK 1"
        assert publisher.ask(b"STATUS t") == b"OK 20000 20000 255"


def a_topic_for_each_job_does_not_fill_the_broker():
    with Broker("jobs", STET_MEMORY="128M"):
        client = Client()
        assert client.ask(b"PUB orders x") == b"OK 1"
        replies = client.ask_all([b"PUB job-%d x" % index for index in range(600_000)])
        assert client.ask(b"PUB orders y") == b"OK 2"
        assert replies == [b"OK 1"] * 99_999 + [b"ERR too_many_topics"] * 500_001


def removed_names_do_not_fill_the_broker():
    with Broker("removed", default_cap=10_000, STET_MEMORY="100M") as broker:
        olga = operator()
        assert olga.ask(b"PUB orders x") == b"OK 1"
        published, removed = [], []
        for first in range(0, 1_200_000, 20_000):
            jobs = [b"job-%d" % index for index in range(first, first + 20_000)]
            published += olga.ask_all([b"PUB %s x" % job for job in jobs])
            removed += olga.ask_all([b"REMOVE " + job for job in jobs])
        assert olga.ask(b"PUB orders x") == b"OK 2"
        assert published == [b"OK 1"] * 199_999 + [b"ERR too_many_topics"] * 1_000_001
        assert removed == ([b"OK"] * 100_000 + [b"ERR too_many_removed"] * 99_999
                           + [b"ERR unknown_topic"] * 1_000_001)
        broker.stop()
        broker.start()
        assert Client().ask(b"PUB orders x") == b"OK 3"


def publish_in_parts(message, first, last):
    client = Client()
    for number in range(first, last + 1, 100_000):
        count = min(100_000, last + 1 - number)
        assert client.publish(b"t", message, count)[-1] == b"OK %d" % (number + count - 1)


def a_backlog_fits_after_a_restart(megabytes, message, before, acknowledged, after):
    last = before + after
    for ending in [Broker.stop, Broker.kill]:
        with Broker(ending.__name__, default_cap=10_000, STET_MEMORY=f"{megabytes}M") as broker:
            assert operator().ask(b"CAP t ann 100000000") == b"OK 0"
            publish_in_parts(message, 1, before)
            ann = subscriber(b"t", b"ann")
            ann.socket.sendall(b"ACK %d\n" % acknowledged)
            while ann.line() != b"OK %d" % acknowledged:
                pass
            ann.socket.shutdown(socket.SHUT_RDWR)
            publish_in_parts(message, before + 1, last)
            assert Client().ask(b"PUB q x") == b"OK 1"
            assert broker.most_memory() <= megabytes << 20

            ending(broker)
            broker.start()
            replies = Client().ask_all([b"AS new", b"PUB q x", b"SUB q new"])
            assert replies == [b"OK 0", b"OK 2", b"OK 2"], replies
            assert status(b"t")[0] == b"OK %d %d 1" % (last, last - acknowledged)
            assert broker.most_memory() <= megabytes << 20


def a_backlog_that_fitted_in_128_mb_still_does():
    a_backlog_fits_after_a_restart(128, b"m" * 8, 1_200_000, 920_000, 1_870_000)


# slow/backlogs.py imports this file.
if __name__ == "__main__":
    run([
        a_full_broker_refuses_more_and_can_be_drained,
        a_broker_full_of_small_messages_has_room_once_most_are_acknowledged,
        topics_are_removed_while_memory_is_full,
        stuck_subscribers_do_not_fill_a_small_broker,
        a_topic_for_each_job_does_not_fill_the_broker,
        removed_names_do_not_fill_the_broker,
        a_backlog_that_fitted_in_128_mb_still_does,
    ])
