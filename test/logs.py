#!/usr/bin/env python3
"""Crashes the C module while the log can't be written, and checks that no answer changes."""
import contextlib
import os
import time
from concurrent.futures import ThreadPoolExecutor

from harness import SLOW_RATES, connect, crash_module, exchange, server, wait_for_module


def check_crash_during_report(log):
    with ThreadPoolExecutor(1) as pool, server(SLOW_RATES, log) as process:
        crash_module(process)
        asking = pool.submit(exchange, connect(process), "Ana, grip, 07:00, 13:00\nEND\n")

        # The runtime absorbs one crash during a reload. More fail the question, which is logged.
        for _ in range(3):
            wait_for_module(process)
            time.sleep(0.02)
            crash_module(process)
        assert asking.result() == "CREW Ana, grip, 1, 7.50, 13:00 7.50\nTOTAL 7.50\n"


# This shows that the server does have something to log.
with open("log.txt", "w+") as log:
    check_crash_during_report(log)
    log.seek(0)
    assert "the C module gave no usable quote" in log.read()

# A pipe that's full, because its reader has stopped reading.
reader, writer = os.pipe()
os.set_blocking(writer, False)
with contextlib.suppress(BlockingIOError):
    while True:
        os.write(writer, b"\n" * 4096)
os.set_blocking(writer, True)
check_crash_during_report(writer)

# One whose reader has gone.
os.close(reader)
check_crash_during_report(writer)
