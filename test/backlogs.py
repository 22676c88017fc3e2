#!/usr/bin/env python3
"""Runs the built broker with large backlogs, and near its memory limit."""
from harness import (Broker, Client, Worker, a_backlog_fits_after_a_restart, becomes_true,
                     keep_for_ann, operator, run, status)


def acknowledgments_of_short_messages_take_effect():
    holding = b"SUBSCRIBER ann 27000 1000000 holding"
    with Broker("short", default_cap=10_000):
        keep_for_ann(1_000_000, b"x")
        ann = Worker(b"t")
        ann.work_with_pauses(27_000)
        assert becomes_true(2, lambda: status(b"t") == [b"OK 1000000 973000 1", holding])
        Client().publish(b"t", b"x", 25_000)
        assert status(b"t") == [b"OK 1025000 998000 1", holding]
        while ann.done < 1_025_000:
            ann.take_message()


def a_backlog_that_fitted_in_128_mb_still_does():
    a_backlog_fits_after_a_restart(128, b"m" * 8, 1_200_000, 920_000, 1_870_000)


def removed_names_do_not_fill_the_broker():
    with Broker("removed", default_cap=10_000, STET_MEMORY="100M") as broker:
        olga = operator()
        assert olga.ask(b"PUB orders x") == b"OK 1"
        published, removed = [], []
        for first in range(0, 1_200_000, 20_000):
            jobs = [b"job-%d" % index for index in range(first, first + 20_000)]
            published += olga.ask_all([b"PUB %s x" % job for job in jobs])
            removed += olga.ask_all([b"REMOVE " + job for job in jobs])
        assert olga.ask(b"PUB orders x") == b"OK 2"
        assert published == [b"OK 1"] * 199_999 + [b"ERR too_many_topics"] * 1_000_001
        assert removed == ([b"OK"] * 100_000 + [b"ERR too_many_removed"] * 99_999
                           + [b"ERR unknown_topic"] * 1_000_001)
        broker.stop()
        broker.start()
        assert Client().ask(b"PUB orders x") == b"OK 3"


run([
    acknowledgments_of_short_messages_take_effect,
    a_backlog_that_fitted_in_128_mb_still_does,
    removed_names_do_not_fill_the_broker,
])
