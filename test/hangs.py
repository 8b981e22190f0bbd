#!/usr/bin/env python3
"""Freezes the C module's real process, and checks that no coordinator is left waiting."""
import os
import signal
import time

from harness import connect, exchange, module_processes, server

REPORT = "Ana, grip, 07:00, 13:00\nBo, grip, 07:00, 12:00\nEND\n"
ANSWER = "CREW Ana, grip, 1, 7.50, 13:00 7.50\nCREW Bo, grip, 0, 0.00\nTOTAL 7.50\n"
REFUSAL = "REFUSED the pricing module keeps failing, so try again later\n"

with server("minimum_meal 30\nclass grip: 750\n") as process:
    [pid] = module_processes(process)
    os.kill(pid, signal.SIGSTOP)
    asked_at = time.monotonic()
    assert exchange(connect(process), REPORT) == REFUSAL
    assert 10 <= time.monotonic() - asked_at < 20

    os.kill(pid, signal.SIGCONT)
    assert exchange(connect(process), REPORT) == ANSWER
