#!/usr/bin/env python3
"""Times the built broker under load. These are in one script so that they don't run at once."""
import time
from concurrent.futures import ThreadPoolExecutor

from harness import (Broker, Client, a_quiet_publisher_is_served, confirmations, named, operator,
                     run, sends, subscriber)


def add_publishers(count):
    """Returns their names, which are as long as names can be."""
    names = [b"%0128d" % index for index in range(count)]
    for first in range(0, count, 250):
        clients = [Client() for _ in names[first:first + 250]]
        for client, name in zip(clients, names[first:]):
            client.socket.sendall(b"AS %s\n" % name)
        assert all(client.line() == b"OK 0" for client in clients)
    return names


def add_subscribers(topic, count):
    caps = [b"CAP %s away-%d 1000000" % (topic, index) for index in range(count)]
    assert operator().ask_all(caps) == [b"OK 0"] * count


def flood(clients, requests, replies):
    """Each client sends the requests, with # for its own number, and has to get those replies."""
    with a_quiet_publisher_is_served():
        for index, client in enumerate(clients):
            client.socket.sendall(requests.replace(b"#", b"%d" % index))
        for client in clients:
            assert client.input.read(len(replies)) == replies, requests[:40]


def acknowledging_each_message_stalls_nobody():
    messages = [b"MSG %d m" % number for number in range(1, 1_001)]
    acknowledgments = b"".join(b"ACK %d\n" % number for number in range(1, 1_001))
    replies = confirmations(1, 1_000)
    for attached, away in [(900, 0), (500, 9_500)]:
        with Broker(f"acknowledging-{attached}"):
            add_subscribers(b"t", away)
            readers = [subscriber(b"t", b"reader-%d" % index) for index in range(attached)]
            with a_quiet_publisher_is_served():
                assert Client().publish(b"t", b"m", 1_000) == replies
                for reader in readers:
                    assert [reader.line() for _ in messages] == messages
                for reader in readers:
                    reader.socket.sendall(acknowledgments)
                for reader in readers:
                    assert [reader.line() for _ in replies] == replies


def no_kind_of_flood_holds_up_a_quiet_client():
    status = b"OK 0 0 10000\n" + b"".join(
        sorted(b"SUBSCRIBER away-%d 0 1000000 holding\n" % index for index in range(10_000)))
    numbers = b"".join(b"OK %d\n" % number for number in range(1, 1_001))

    # Each has its number of clients, what they send, and what they get.
    floods = {
        "publishes": (900, b"PUB own-# m\n" * 1_000, numbers),
        "caps": (300, b"CAP wide away-# 1000000\n" * 1_000, b"OK 0\n" * 1_000),
        "drops": (900, b"CAP t s# 1\nDROP t s#\n" * 300, b"OK 0\nOK\n" * 300),
        "removals": (900, b"PUB own-# m\nREMOVE own-#\nREMOVE wide\n" * 200,
                     b"".join(b"OK %d\nOK\nERR in_use\n" % number for number in range(1, 201))),
        "statuses": (300, b"STATUS wide\n", status),
        "mistakes": (900, b"ACK 0\n" * 1_000, b"ERR not_attached\n" * 1_000),
    }
    for kind, (count, requests, replies) in floods.items():
        with Broker(kind):
            add_subscribers(b"wide", 10_000)
            flood([operator() for _ in range(count)], requests, replies)


def no_flood_of_publishers_requests_holds_up_a_quiet_client():
    with Broker("publisher-floods"):
        names = add_publishers(10_000)
        clients = [operator() for _ in range(900)]
        listing = b"OK 10000\n" + b"".join(b"PUBLISHER %s 0\n" % name for name in names)
        flood(clients[:300], b"PUBLISHERS\n", listing)
        flood(clients, b"AS more-#\n" * 100, b"ERR too_many_publishers\n" * 100)
        flood(clients, b"FORGET nobody\n" * 300, b"ERR unknown_publisher\n" * 300)

        for client, name in zip(clients, names):
            assert client.ask(b"AS " + name) == b"OK 0"
        numbers = b"".join(line + b"\n" for line in confirmations(1, 1_000))
        flood(clients, sends(b"own-#", 1_000), numbers)
        flood(clients, sends(b"t", 300), b"ERR duplicate\n" * 300)

        # Each of these looks through all the named connections.
        with a_quiet_publisher_is_served():
            for index, client in enumerate(clients[:10]):
                forgets = [b"FORGET %s\n" % name for name in names[900 + index::10]]
                client.socket.sendall(b"".join(forgets))
            for client in clients[:10]:
                assert client.input.read(3 * 910) == b"OK\n" * 910


def a_flood_of_its_own_topic_does_not_hold_up_a_quiet_publisher():
    with Broker("shared"):
        clients = [operator() for _ in range(900)]
        with a_quiet_publisher_is_served(b"t"):
            for client in clients:
                client.socket.sendall(b"PUB t m\n" * 1_000)
            for client in clients:
                numbers = [int(client.line().removeprefix(b"OK ")) for _ in range(1_000)]
                assert numbers == sorted(set(numbers))


def a_topic_for_each_job_can_be_cleared_away():
    jobs = [b"job-%d" % index for index in range(1, 100_001)]
    with Broker("cleared") as broker:
        client = Client()
        assert client.ask_all([b"PUB %s x" % job for job in jobs]) == [b"OK 1"] * 100_000
        assert client.ask(b"PUB orders x") == b"ERR too_many_topics"
        assert operator().ask(b"CAP quiet ann 0") == b"OK 0"
        with a_quiet_publisher_is_served():
            began = time.monotonic()
            assert operator().ask_all([b"REMOVE " + job for job in jobs]) == [b"OK"] * 100_000
            assert time.monotonic() - began < 10
        broker.stop()
        broker.start()
        assert Client().ask_all([b"PUB orders x", b"PUB job-100000 x"]) == [b"OK 1", b"OK 2"]


def sends_take_at_most_half_as_long_again_as_publishes():
    count = 50_000
    replies = b"".join(line + b"\n" for line in confirmations(1, count))

    def time_stream(client, requests):
        with ThreadPoolExecutor(1) as pool:
            began = time.monotonic()
            pool.submit(client.socket.sendall, requests)
            assert client.input.read(len(replies)) == replies
            return time.monotonic() - began

    # Each pair runs back to back, and the middle ratio counts, since the disk's pace varies.
    with Broker("pace"):
        ratios = sorted(
            time_stream(named(b"%0128d" % index), sends(b"s%d" % index, count))
            / time_stream(Client(), b"PUB p%d m\n" % index * count)
            for index in range(11))
        assert ratios[5] <= 1.5, ratios


run([
    acknowledging_each_message_stalls_nobody,
    no_kind_of_flood_holds_up_a_quiet_client,
    no_flood_of_publishers_requests_holds_up_a_quiet_client,
    a_flood_of_its_own_topic_does_not_hold_up_a_quiet_publisher,
    a_topic_for_each_job_can_be_cleared_away,
    sends_take_at_most_half_as_long_again_as_publishes,
])
