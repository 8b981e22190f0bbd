#!/usr/bin/env python3
"""Sends the largest reports, and many at once, while one coordinator reads nothing."""
import socket
from concurrent.futures import ThreadPoolExecutor

from harness import connect, exchange, server

# The longest shift reaches 188 periods, here at the highest price.
PENALTIES = "".join(f", {at // 60:02}:{at % 60:02} 1000000.00" for at in range(360, 6000, 30))
NAMES = [f"{n:x>1004}" for n in range(5000)]  # Each makes a line of 1024 bytes.
LARGEST = "".join(f"{name}, star,00:00,99:59\r\n" for name in NAMES) + "END\n"
LARGEST_ANSWER = "".join(f"CREW {name}, star, 188, 188000000.00{PENALTIES}\n" for name in NAMES)
LARGEST_ANSWER += "TOTAL 940000000000.00\n"


def check_small_report(process, name):
    answer = exchange(connect(process), f"{name}, grip, 07:00, 13:00\nEND")
    assert answer == f"CREW {name}, grip, 1, 7.50, 13:00 7.50\nTOTAL 7.50\n", answer


with server("minimum_meal 30\nclass grip: 750\nclass star: 100000000\n") as process:
    assert exchange(connect(process), LARGEST * 2) == LARGEST_ANSWER * 2

    # The server stops reading from someone who isn't reading its answers.
    stalled = connect(process)
    stalled.settimeout(2)
    flood = (LARGEST * 20).encode()
    sent = 0
    try:
        while sent < len(flood):
            sent += stalled.send(flood[sent : sent + 65536])
    except socket.timeout:
        pass
    assert sent < len(flood)

    # Meanwhile it serves others, even more of them than it has places for.
    with ThreadPoolExecutor(200) as pool:
        list(pool.map(lambda n: check_small_report(process, f"Crew {n}"), range(400)))

    # The stalled coordinator has lost nothing, and the report that's cut off isn't priced.
    stalled.settimeout(60)
    whole_reports, extra_bytes = divmod(sent, len(LARGEST))
    rest = LARGEST[extra_bytes:] + "Ana, grip, 07:00, 13:00\n"
    expected = LARGEST_ANSWER * (whole_reports + 1) + "REFUSED the report has no END line\n"
    assert exchange(stalled, rest) == expected
