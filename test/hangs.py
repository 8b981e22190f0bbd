#!/usr/bin/env python3
"""Freezes the C module's real process, and checks that no coordinator is left waiting."""
import os
import signal
import time
from concurrent.futures import ThreadPoolExecutor

from harness import SLOW_RATES, connect, crash_module, exchange, server, wait_for_module

REPORT = "Ana, grip, 07:00, 13:00\nBo, grip, 07:00, 12:00\nEND\n"
ANSWER = "CREW Ana, grip, 1, 7.50, 13:00 7.50\nCREW Bo, grip, 0, 0.00\nTOTAL 7.50\n"
REFUSAL = "REFUSED the pricing module keeps failing, so try again later\n"


def freeze_module(process):
    pid = wait_for_module(process)
    os.kill(pid, signal.SIGSTOP)
    return pid


# Each of these sends a report, and returns the frozen process and the answer to come.


def freeze_while_idle(process, pool):
    pid = freeze_module(process)
    return pid, pool.submit(exchange, connect(process), REPORT)


def freeze_while_reloading(process, pool):
    crash_module(process)
    asking = pool.submit(exchange, connect(process), REPORT)
    return freeze_module(process), asking


with ThreadPoolExecutor(1) as pool, server(SLOW_RATES) as process:
    for freeze in [freeze_while_idle, freeze_while_reloading]:
        # A module that's only slow changes no answer.
        pid, asking = freeze(process, pool)
        time.sleep(1)
        assert not asking.done(), freeze.__name__
        os.kill(pid, signal.SIGCONT)
        assert asking.result() == ANSWER, freeze.__name__

        # One that hangs costs a report ten seconds, however many people are on it.
        asked_at = time.monotonic()
        pid, asking = freeze(process, pool)
        assert asking.result() == REFUSAL, freeze.__name__
        assert 10 <= time.monotonic() - asked_at < 20, freeze.__name__
        assert exchange(connect(process), "END\n") == "TOTAL 0.00\n"

        # Its late answer isn't taken for a later question's.
        os.kill(pid, signal.SIGCONT)
        assert exchange(connect(process), "Cy, c1, 07:00, 13:00\nEND\n" + REPORT) == (
            "CREW Cy, c1, 1, 0.01, 13:00 0.01\nTOTAL 0.01\n" + ANSWER
        )
