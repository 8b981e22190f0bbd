#!/usr/bin/env python3
"""Crashes the C module's real process, and checks that no answer changes."""
import os
import signal
import threading
import time
from concurrent.futures import ThreadPoolExecutor

from harness import connect, crash_module, exchange, module_processes, server

RATES = """\
minimum_meal 45
class grip: 750 1000
class camera operator: 850 1100 1350 2500
class performer: 5
"""

# Each person's line and answer, after the name. Between them they reach every step of every
# classification, and their breaks of 44 and 45 minutes tell the minimum meal from any other.
CREW = [
    ("grip, 07:00, 12:00, 12:44, 14:00", "grip, 3, 27.50, 13:00 7.50, 13:30 10.00, 14:00 10.00"),
    ("grip, 07:00, 12:00, 12:45, 18:45", "grip, 1, 7.50, 18:45 7.50"),
    (
        "camera operator, 07:00, 15:00, 16:00, 22:00",
        "camera operator, 6, 91.50, "
        "13:00 8.50, 13:30 11.00, 14:00 13.50, 14:30 25.00, 15:00 25.00, 22:00 8.50",
    ),
    ("performer, 18:00, 24:30", "performer, 2, 0.10, 24:00 0.05, 24:30 0.05"),
] * 50

# The second report has a classification that's only in the edited file.
REPORTS = "".join(f"Crew {n}, {line}\n" for n, (line, _) in enumerate(CREW)) + "END\n"
REPORTS += "Ana, gaffer, 07:00, 13:00\nEND\n"
ANSWERS = "".join(f"CREW Crew {n}, {answer}\n" for n, (_, answer) in enumerate(CREW))
ANSWERS += """\
TOTAL 6330.00
ERROR line 1: the rate book has no classification "gaffer"
REFUSED 1 line has a mistake
"""


def check_answers(process, count=1):
    assert exchange(connect(process), REPORTS * count) == ANSWERS * count


with server(RATES) as process:
    check_answers(process)

    # Between reports, and while one is half sent.
    for _ in range(3):
        crash_module(process)
        check_answers(process)
    connection = connect(process)
    connection.sendall(REPORTS[:1000].encode())
    crash_module(process)
    assert exchange(connection, REPORTS[1000:]) == ANSWERS

    # With a question waiting for it. The runtime sends that again by itself, so it's logs.py
    # that's sure to reach the server's own retry.
    [pid] = module_processes(process)
    os.kill(pid, signal.SIGSTOP)
    with ThreadPoolExecutor(1) as pool:
        asking = pool.submit(check_answers, process)
        time.sleep(0.5)
        was_waiting = not asking.done()
        os.kill(pid, signal.SIGKILL)
        asking.result()
    assert was_waiting

    # After the file has been edited, and after it has gone.
    with open("rates.txt", "w") as file:
        file.write("minimum_meal 30\nclass grip: 1\nclass gaffer: 1\n")
    crash_module(process)
    check_answers(process)
    os.remove("rates.txt")
    crash_module(process)
    check_answers(process)

    # While several coordinators keep it busy.
    is_over = threading.Event()

    def coordinator():
        while not is_over.is_set():
            check_answers(process, 10)

    with ThreadPoolExecutor(4) as pool:
        coordinators = [pool.submit(coordinator) for _ in range(4)]
        try:
            for _ in range(40):
                time.sleep(0.05)
                crash_module(process)
        finally:
            is_over.set()
        for finished in coordinators:
            finished.result()
