#!/usr/bin/env python3
"""Checks with large backlogs that take too long for the gate. README.md says how to run them."""
import os
import sys
import time

sys.path.insert(0, os.path.join(os.path.dirname(__file__), "..", "test"))
from harness import Broker, Worker, becomes_true, keep_for_ann, run, status
from memory import a_backlog_fits_after_a_restart


def a_subscriber_that_slows_down_stays_attached():
    with Broker("slowing", default_cap=10_000):
        keep_for_ann(1_000_000, b"x")
        ann = Worker(b"t")
        ann.work_with_pauses(22_500)
        while ann.done < 23_400:
            time.sleep(0.1)
            ann.work()
        assert becomes_true(2, lambda: status(b"t")[1] == b"SUBSCRIBER ann 23400 1000000 holding")
        while ann.done < 1_000_000:
            ann.take_message()


def a_backlog_that_fitted_in_512_mb_still_does():
    a_backlog_fits_after_a_restart(512, b"m" * 16, 4_400_000, 3_330_000, 7_400_000)


run([
    a_subscriber_that_slows_down_stays_attached,
    a_backlog_that_fitted_in_512_mb_still_does,
])
