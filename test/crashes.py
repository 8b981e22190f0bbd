#!/usr/bin/env python3
"""Crashes the C module's real process, and checks that no answer changes."""
import os
import resource
import signal
import subprocess
import threading
import time
from concurrent.futures import ThreadPoolExecutor

from harness import connect, exchange, server

REPORT = "".join(f"Crew {n}, grip, 07:00, 13:30\n" for n in range(200)) + "END\n"
ANSWER = "".join(f"CREW Crew {n}, grip, 2, 17.50, 13:00 7.50, 13:30 10.00\n" for n in range(200))
ANSWER += "TOTAL 3500.00\n"


def module_processes(process):
    """The server's child only starts the module, which runs as that child's child."""
    listing = subprocess.check_output(["ps", "-A", "-o", "pid=,ppid=,stat="], text=True)
    rows = [line.split() for line in listing.splitlines()]
    parents = {int(pid): int(parent) for pid, parent, state in rows if state[0] != "Z"}
    return [pid for pid, parent in parents.items() if parents.get(parent) == process.pid]


def wait_until(condition):
    deadline = time.monotonic() + 20
    while not condition():
        assert time.monotonic() < deadline, "gave up waiting"
        time.sleep(0.01)


def crash_module(process):
    wait_until(lambda: module_processes(process))
    [pid] = module_processes(process)
    os.kill(pid, signal.SIGSEGV)
    wait_until(lambda: pid not in module_processes(process))


def check_answers(process, count=1):
    assert exchange(connect(process), REPORT * count) == ANSWER * count


resource.setrlimit(resource.RLIMIT_CORE, (0, 0))  # Leave no core files.

with server("minimum_meal 30\nclass grip: 750 1000\n") as process:
    # Between reports, and while one is half sent.
    for _ in range(3):
        crash_module(process)
        check_answers(process)
    connection = connect(process)
    connection.sendall(REPORT[:1000].encode())
    crash_module(process)
    assert exchange(connection, REPORT[1000:]) == ANSWER

    # After the file has been edited, and after it has gone.
    with open("rates.txt", "w") as file:
        file.write("minimum_meal 30\nclass grip: 1\n")
    crash_module(process)
    check_answers(process)
    os.remove("rates.txt")
    crash_module(process)
    check_answers(process)

    # While several coordinators keep it busy.
    is_over = threading.Event()

    def coordinator():
        while not is_over.is_set():
            check_answers(process, 10)

    with ThreadPoolExecutor(4) as pool:
        coordinators = [pool.submit(coordinator) for _ in range(4)]
        try:
            for _ in range(40):
                time.sleep(0.05)
                crash_module(process)
        finally:
            is_over.set()
        for finished in coordinators:
            finished.result()
