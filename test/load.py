#!/usr/bin/env python3
"""Runs the built broker on real sockets, at its largest sizes and under load."""
import resource
import select
import socket
import subprocess
import time
from concurrent.futures import ThreadPoolExecutor
from contextlib import suppress

from harness import (LARGEST_MESSAGE, PORT, Broker, Client, a_quiet_publisher_is_served,
                     confirmations, named, operator, run, sends, subscriber)


def add_publishers(count):
    """Returns their names, which are as long as names can be."""
    names = [b"%0128d" % index for index in range(count)]
    for first in range(0, count, 250):
        clients = [Client() for _ in names[first:first + 250]]
        for client, name in zip(clients, names[first:]):
            client.socket.sendall(b"AS %s\n" % name)
        assert all(client.line() == b"OK 0" for client in clients)
    return names


def add_subscribers(topic, count):
    caps = [b"CAP %s away-%d 1000000" % (topic, index) for index in range(count)]
    assert operator().ask_all(caps) == [b"OK 0"] * count


def flood(clients, requests, replies):
    """Each client sends the requests, with # for its own number, and has to get those replies."""
    with a_quiet_publisher_is_served():
        for index, client in enumerate(clients):
            client.socket.sendall(requests.replace(b"#", b"%d" % index))
        for client in clients:
            assert client.input.read(len(replies)) == replies, requests[:40]


def a_large_backlog_outlasts_a_kill_and_a_shutdown():
    count = 500_000
    message = b"m" * 100
    with Broker("backlog") as broker:
        assert operator().ask(b"CAP t ann %d" % count) == b"OK 0"
        assert Client().publish(b"t", message, count) == confirmations(1, count)
        broker.kill()
        broker.start()
        broker.stop()
        broker.start()
        ann = subscriber(b"t", b"ann")
        for number in range(1, count + 1):
            assert ann.line() == b"MSG %d %s" % (number, message)
        assert ann.ask(b"ACK %d" % count) == b"OK %d" % count
        assert operator().ask(b"STATUS t") == b"OK %d 0 1" % count


def the_largest_message_reaches_the_most_connections():
    topic = b"t" * 128
    with Broker("connections"):
        readers = [subscriber(topic, b"reader-%d" % index) for index in range(999)]
        assert Client().publish(topic, LARGEST_MESSAGE, 3) == confirmations(1, 3)
        for reader in readers:
            for number in (1, 2, 3):
                assert reader.line() == b"MSG %d %s" % (number, LARGEST_MESSAGE)


def silent_connections_do_not_shut_out_a_new_client():
    with Broker("silent"):
        ann = subscriber(b"t", b"ann")
        publisher = Client()
        assert publisher.ask(b"PUB other x") == b"OK 1"
        silent = [Client() for _ in range(1_000)]
        silent[0].socket.sendall(b"PUB t unfinis")

        # Without an eviction, this would wait five minutes, and so time out.
        assert Client().ask(b"PUB t a") == b"OK 1"
        assert publisher.ask(b"PUB t b") == b"OK 2"
        assert [ann.line(), ann.line()] == [b"MSG 1 a", b"MSG 2 b"]

        # The oldest went first, and no more went than were needed.
        try:
            assert silent[0].line() == b""
        except ConnectionResetError:
            pass
        assert silent[4].ask(b"PUB t c") == b"OK 3"


def a_new_client_waits_while_every_connection_is_in_use():
    with Broker("in-use"):
        clients = [subscriber(b"t", b"reader-%d" % index) for index in range(1_000)]
        late = Client()
        late.socket.sendall(b"PUB t a\n")
        assert select.select([late.socket], [], [], 3)[0] == []
        clients.pop().socket.shutdown(socket.SHUT_RDWR)
        assert late.line() == b"OK 1"
        assert all(client.line() == b"MSG 1 a" for client in clients)


def silent_connections_make_room_when_files_are_few():
    with Broker("files", "--max-connections", "480") as broker:
        resource.prlimit(broker.process.pid, resource.RLIMIT_NOFILE, (512, 512))
        _silent = [Client() for _ in range(600)]
        assert Client().ask(b"PUB t a") == b"OK 1"


def a_topic_takes_the_most_subscribers():
    with Broker("subscribers"):
        olga = operator()
        olga.socket.sendall(b"".join(b"CAP t %0128d 5000\n" % index for index in range(10_001)))
        assert [olga.line() for _ in range(10_000)] == [b"OK 0"] * 10_000
        assert olga.line() == b"ERR too_many_subscribers"
        assert Client().publish(b"t", b"m", 5_000) == confirmations(1, 5_000)
        assert olga.ask(b"STATUS t") == b"OK 5000 5000 10000"
        for index in range(10_000):
            assert olga.line() == b"SUBSCRIBER %0128d 0 5000 holding" % index


def a_topic_for_each_job_can_be_cleared_away():
    jobs = [b"job-%d" % index for index in range(1, 100_001)]
    with Broker("cleared") as broker:
        client = Client()
        assert client.ask_all([b"PUB %s x" % job for job in jobs]) == [b"OK 1"] * 100_000
        assert client.ask(b"PUB orders x") == b"ERR too_many_topics"
        assert operator().ask(b"CAP quiet ann 0") == b"OK 0"
        with a_quiet_publisher_is_served():
            began = time.monotonic()
            assert operator().ask_all([b"REMOVE " + job for job in jobs]) == [b"OK"] * 100_000
            assert time.monotonic() - began < 10
        broker.stop()
        broker.start()
        assert Client().ask_all([b"PUB orders x", b"PUB job-100000 x"]) == [b"OK 1", b"OK 2"]


def acknowledging_each_message_stalls_nobody():
    messages = [b"MSG %d m" % number for number in range(1, 1_001)]
    acknowledgments = b"".join(b"ACK %d\n" % number for number in range(1, 1_001))
    replies = confirmations(1, 1_000)
    for attached, away in [(900, 0), (500, 9_500)]:
        with Broker(f"acknowledging-{attached}"):
            add_subscribers(b"t", away)
            readers = [subscriber(b"t", b"reader-%d" % index) for index in range(attached)]
            with a_quiet_publisher_is_served():
                assert Client().publish(b"t", b"m", 1_000) == replies
                for reader in readers:
                    assert [reader.line() for _ in messages] == messages
                for reader in readers:
                    reader.socket.sendall(acknowledgments)
                for reader in readers:
                    assert [reader.line() for _ in replies] == replies


def no_kind_of_flood_holds_up_a_quiet_client():
    status = b"OK 0 0 10000\n" + b"".join(
        sorted(b"SUBSCRIBER away-%d 0 1000000 holding\n" % index for index in range(10_000)))
    numbers = b"".join(b"OK %d\n" % number for number in range(1, 1_001))

    # Each has its number of clients, what they send, and what they get.
    floods = {
        "publishes": (900, b"PUB own-# m\n" * 1_000, numbers),
        "caps": (300, b"CAP wide away-# 1000000\n" * 1_000, b"OK 0\n" * 1_000),
        "drops": (900, b"CAP t s# 1\nDROP t s#\n" * 300, b"OK 0\nOK\n" * 300),
        "removals": (900, b"PUB own-# m\nREMOVE own-#\nREMOVE wide\n" * 200,
                     b"".join(b"OK %d\nOK\nERR in_use\n" % number for number in range(1, 201))),
        "statuses": (300, b"STATUS wide\n", status),
        "mistakes": (900, b"ACK 0\n" * 1_000, b"ERR not_attached\n" * 1_000),
    }
    for kind, (count, requests, replies) in floods.items():
        with Broker(kind):
            add_subscribers(b"wide", 10_000)
            flood([operator() for _ in range(count)], requests, replies)


def a_flood_of_its_own_topic_does_not_hold_up_a_quiet_publisher():
    with Broker("shared"):
        clients = [operator() for _ in range(900)]
        with a_quiet_publisher_is_served(b"t"):
            for client in clients:
                client.socket.sendall(b"PUB t m\n" * 1_000)
            for client in clients:
                numbers = [int(client.line().removeprefix(b"OK ")) for _ in range(1_000)]
                assert numbers == sorted(set(numbers))


def the_broker_takes_the_most_publishers():
    with Broker("publishers") as broker:
        for index in range(1, 10_001):
            named(b"p%d" % index)
        broker.stop()
        broker.start()
        assert Client().ask_all([b"AS more", b"AS p1"]) == [b"ERR too_many_publishers", b"OK 0"]
        assert operator().ask(b"FORGET p2") == b"OK"
        named(b"more")


def a_publisher_resumes_through_kills():
    count = 100_000
    with Broker("resuming") as broker:
        assert operator().ask(b"CAP orders billing 1000000") == b"OK 0"
        confirmed = 0
        for goal in [15_000, 30_001, 45_250, 60_499, 85_000, count]:
            shop = Client()
            sent = int(shop.ask(b"AS shop").removeprefix(b"OK "))
            assert sent >= confirmed
            confirmed = sent
            while confirmed < goal:
                while sent < min(confirmed + 500, count):
                    sent += 1
                    shop.socket.sendall(b"SEND %d orders event %d\n" % (sent, sent))
                confirmed += 1
                assert shop.line() == b"OK %d" % confirmed
            if goal < count:
                broker.kill()
                broker.start()

        billing = subscriber(b"orders", b"billing")
        for number in range(1, count + 1):
            assert billing.line() == b"MSG %d event %d" % (number, number)
        assert operator().ask(b"STATUS orders") == b"OK %d %d 1" % (count, count)


def a_stream_ends_where_its_successor_is_told():
    def stream():
        with suppress(ConnectionError):
            old.socket.sendall(sends(b"t", 100_000))

    with Broker("replaced"), ThreadPoolExecutor(1) as pool:
        old, new = named(b"shop"), Client()
        pool.submit(stream)
        assert old.line() == b"OK 1"
        told = int(new.ask(b"AS shop").removeprefix(b"OK "))
        assert new.ask(b"SEND %d t b" % (told + 1)) == b"OK %d" % (told + 1)
        assert old.input.read().splitlines() == confirmations(2, told) + [b"BYE replaced"]
        time.sleep(0.5)
        assert operator().ask(b"STATUS t") == b"OK %d 0 0" % (told + 1)


def sends_take_at_most_half_as_long_again_as_publishes():
    count = 50_000
    replies = b"".join(line + b"\n" for line in confirmations(1, count))

    def time_stream(client, requests):
        with ThreadPoolExecutor(1) as pool:
            began = time.monotonic()
            pool.submit(client.socket.sendall, requests)
            assert client.input.read(len(replies)) == replies
            return time.monotonic() - began

    # Each pair runs back to back, and the middle ratio counts, since the disk's pace varies.
    with Broker("pace"):
        ratios = sorted(
            time_stream(named(b"%0128d" % index), sends(b"s%d" % index, count))
            / time_stream(Client(), b"PUB p%d m\n" % index * count)
            for index in range(11))
        assert ratios[5] <= 1.5, ratios


def no_flood_of_publishers_requests_holds_up_a_quiet_client():
    with Broker("publisher-floods"):
        names = add_publishers(10_000)
        clients = [operator() for _ in range(900)]
        listing = b"OK 10000\n" + b"".join(b"PUBLISHER %s 0\n" % name for name in names)
        flood(clients[:300], b"PUBLISHERS\n", listing)
        flood(clients, b"AS more-#\n" * 100, b"ERR too_many_publishers\n" * 100)
        flood(clients, b"FORGET nobody\n" * 300, b"ERR unknown_publisher\n" * 300)

        for client, name in zip(clients, names):
            assert client.ask(b"AS " + name) == b"OK 0"
        numbers = b"".join(line + b"\n" for line in confirmations(1, 1_000))
        flood(clients, sends(b"own-#", 1_000), numbers)
        flood(clients, sends(b"t", 300), b"ERR duplicate\n" * 300)

        # Each of these looks through all the named connections.
        with a_quiet_publisher_is_served():
            for index, client in enumerate(clients[:10]):
                forgets = [b"FORGET %s\n" % name for name in names[900 + index::10]]
                client.socket.sendall(b"".join(forgets))
            for client in clients[:10]:
                assert client.input.read(3 * 910) == b"OK\n" * 910


def a_client_that_has_finished_sending_gets_its_replies():
    with Broker("half-closed"):
        client = Client()
        client.socket.sendall(b"SUB t ann\nPUB t whole\nPUB t unfinis")
        client.socket.shutdown(socket.SHUT_WR)
        assert client.input.read() == b"OK 0\nOK 1\nMSG 1 whole\n"


def a_second_broker_leaves_the_data_to_the_first():
    with Broker("taken"):
        client = Client()
        assert client.ask(b"PUB t x") == b"OK 1"
        second = Broker("taken", port=PORT + 1)
        assert subprocess.run(second.command, env=second.environment, timeout=60).returncode == 3
        assert client.ask(b"PUB t x") == b"OK 2"


run([
    a_large_backlog_outlasts_a_kill_and_a_shutdown,
    the_largest_message_reaches_the_most_connections,
    silent_connections_do_not_shut_out_a_new_client,
    a_new_client_waits_while_every_connection_is_in_use,
    silent_connections_make_room_when_files_are_few,
    a_topic_takes_the_most_subscribers,
    a_topic_for_each_job_can_be_cleared_away,
    acknowledging_each_message_stalls_nobody,
    no_kind_of_flood_holds_up_a_quiet_client,
    a_flood_of_its_own_topic_does_not_hold_up_a_quiet_publisher,
    the_broker_takes_the_most_publishers,
    a_publisher_resumes_through_kills,
    a_stream_ends_where_its_successor_is_told,
    sends_take_at_most_half_as_long_again_as_publishes,
    no_flood_of_publishers_requests_holds_up_a_quiet_client,
    a_client_that_has_finished_sending_gets_its_replies,
    a_second_broker_leaves_the_data_to_the_first,
])
