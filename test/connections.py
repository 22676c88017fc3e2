#!/usr/bin/env python3
"""Runs the built broker at its limit on connections, and as they end."""
import resource
import select
import socket

from harness import LARGEST_MESSAGE, Broker, Client, confirmations, run, subscriber


def the_largest_message_reaches_the_most_connections():
    topic = b"t" * 128
    with Broker("connections"):
        readers = [subscriber(topic, b"reader-%d" % index) for index in range(999)]
        assert Client().publish(topic, LARGEST_MESSAGE, 3) == confirmations(1, 3)
        for reader in readers:
            for number in (1, 2, 3):
                assert reader.line() == b"MSG %d %s" % (number, LARGEST_MESSAGE)


def a_new_client_waits_while_every_connection_is_in_use():
    with Broker("in-use"):
        clients = [subscriber(b"t", b"reader-%d" % index) for index in range(1_000)]
        late = Client()
        late.socket.sendall(b"PUB t a\n")
        assert select.select([late.socket], [], [], 3)[0] == []
        clients.pop().socket.shutdown(socket.SHUT_RDWR)
        assert late.line() == b"OK 1"
        assert all(client.line() == b"MSG 1 a" for client in clients)


def silent_connections_do_not_shut_out_a_new_client():
    with Broker("silent"):
        ann = subscriber(b"t", b"ann")
        publisher = Client()
        assert publisher.ask(b"PUB other x") == b"OK 1"
        silent = [Client() for _ in range(1_000)]
        silent[0].socket.sendall(b"PUB t unfinis")

        # Without an eviction, this would wait five minutes, and so time out.
        assert Client().ask(b"PUB t a") == b"OK 1"
        assert publisher.ask(b"PUB t b") == b"OK 2"
        assert [ann.line(), ann.line()] == [b"MSG 1 a", b"MSG 2 b"]

        # The oldest went first, and no more went than were needed.
        try:
            assert silent[0].line() == b""
        except ConnectionResetError:
            pass
        assert silent[4].ask(b"PUB t c") == b"OK 3"


def silent_connections_make_room_when_files_are_few():
    with Broker("files", "--max-connections", "480") as broker:
        resource.prlimit(broker.process.pid, resource.RLIMIT_NOFILE, (512, 512))
        _silent = [Client() for _ in range(600)]
        assert Client().ask(b"PUB t a") == b"OK 1"


def a_client_that_has_finished_sending_gets_its_replies():
    with Broker("half-closed"):
        client = Client()
        client.socket.sendall(b"SUB t ann\nPUB t whole\nPUB t unfinis")
        client.socket.shutdown(socket.SHUT_WR)
        assert client.input.read() == b"OK 0\nOK 1\nMSG 1 whole\n"


run([
    the_largest_message_reaches_the_most_connections,
    a_new_client_waits_while_every_connection_is_in_use,
    silent_connections_do_not_shut_out_a_new_client,
    silent_connections_make_room_when_files_are_few,
    a_client_that_has_finished_sending_gets_its_replies,
])
