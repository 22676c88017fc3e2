#!/usr/bin/env python3
"""Runs the built broker with large backlogs. slow/ has the checks that take longer."""
from harness import (Broker, Client, Worker, a_backlog_fits_after_a_restart, becomes_true,
                     keep_for_ann, run, status)


def acknowledgments_of_short_messages_take_effect():
    holding = b"SUBSCRIBER ann 27000 1000000 holding"
    with Broker("short", default_cap=10_000):
        keep_for_ann(1_000_000, b"x")
        ann = Worker(b"t")
        ann.work_with_pauses(27_000)
        assert becomes_true(2, lambda: status(b"t") == [b"OK 1000000 973000 1", holding])
        Client().publish(b"t", b"x", 25_000)
        assert status(b"t") == [b"OK 1025000 998000 1", holding]
        while ann.done < 1_025_000:
            ann.take_message()


def a_backlog_that_fitted_in_128_mb_still_does():
    a_backlog_fits_after_a_restart(128, b"m" * 8, 1_200_000, 920_000, 1_870_000)


run([
    acknowledgments_of_short_messages_take_effect,
    a_backlog_that_fitted_in_128_mb_still_does,
])
