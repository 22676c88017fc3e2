#!/usr/bin/env python3
"""Runs the built broker with large backlogs, and near its memory limit."""
from harness import Broker, Client, Worker, becomes_true, keep_for_ann, run, status


def acknowledgments_of_short_messages_take_effect():
    holding = b"SUBSCRIBER ann 27000 1000000 holding"
    with Broker("short", default_cap=10_000):
        keep_for_ann(1_000_000, b"x")
        ann = Worker(b"t")
        ann.work_with_pauses(27_000)
        assert becomes_true(2, lambda: status(b"t") == [b"OK 1000000 973000 1", holding])
        Client().publish(b"t", b"x", 25_000)
        assert status(b"t") == [b"OK 1025000 998000 1", holding]
        while ann.done < 1_025_000:
            ann.take_message()


run([
    acknowledgments_of_short_messages_take_effect,
])
